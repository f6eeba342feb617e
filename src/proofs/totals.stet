// Why counting set bits counts buckets.
part of queues

spec fn Queues.drawn_at(self, colour: Colour, byte: Int) -> Int {
  opaque
  @strips.sum_at(colour, byte, crossing => @drawn_by(crossing))
}

spec fn Queues.drawn_before(self, colour: Colour, end: Int) -> Int {
  range_list(0, end).sum(byte => @drawn_at(colour, byte))
}

spec fn tally(firsts: Row, seconds: Row, end: Int) -> Int {
  require 0 <= end <= row_size
  decreases end

  if end == 0 {
    0
  } else {
    tally(firsts, seconds, end - 1) + firsts[end - 1] + seconds[end - 1]
  }
}

proof fn row_is_tallied(
  start: Queues,
  colour: Colour,
  at: Length,
  draws: Draws,
  before: [Row; 2],
  after: [Row; 2],
  end: Int,
) {
  require 0 <= end <= row_size, start.are_draws(draws, colour, at)
  require every lane in 0..row_size {
    after[0][lane] == before[0][lane] + draws[0][lane].count_ones()
      and after[1][lane] == before[1][lane] + draws[1][lane].count_ones()
  }

  decreases end
  claim tally(after[0], after[1], end) - tally(before[0], before[1], end)
    == start.drawn_before(colour, at + end) - start.drawn_before(colour, at)

  if end > 0 {
    row_is_tallied(start, colour, at, draws, before, after, end - 1)
    lane_is_counted(start, colour, at, draws, end - 1)
  }
}

proof fn lane_is_counted(start: Queues, colour: Colour, at: Length, draws: Draws, lane: Lane) {
  require start.are_draws(draws, colour, at)
  claim draws[0][lane].count_ones() + draws[1][lane].count_ones()
    == start.drawn_at(colour, at + lane)
}

proof fn both_colours_draw(start: Queues) {
  claim start.total_drawn()
    == start.drawn_before(red, start.strips.length) + start.drawn_before(black, start.strips.length)

  bytes_cover_crossings(
    start.strips,
    crossing => start.drawn_by(crossing),
    byte => start.drawn_at(red, byte),
    byte => start.drawn_at(black, byte),
  )
}

spec fn Queues.held_at(self, colour: Colour, byte: Int) -> Int {
  opaque
  @strips.sum_at(colour, byte, crossing => @backlog_of(crossing))
}

// The set bits in the first `end` bytes of a plane.
spec fn Queues.ones_before(self, plane: Int, end: Int) -> Int {
  range_list(0, end).sum(byte => @strips.byte(@planes, plane, byte).count_ones())
}

spec fn Queues.weighed_ones(self, colour: Colour, end: Int) -> Int {
  first = backlog_planes(colour)
  @ones_before(first, end)
    + 2 * @ones_before(first + 1, end)
    + 4 * @ones_before(first + 2, end)
    + 8 * @ones_before(first + 3, end)
}

proof fn ones_are_buckets(queues: Queues) {
  spec length = queues.strips.length
  claim queues.total() == queues.weighed_ones(red, length) + queues.weighed_ones(black, length)

  bytes_cover_crossings(
    queues.strips,
    crossing => queues.backlog_of(crossing),
    byte => queues.held_at(red, byte),
    byte => queues.held_at(black, byte),
  )
  ones_are_held(queues, red, length)
}

proof fn ones_are_held(queues: Queues, colour: Colour, end: Int) {
  require 0 <= end <= queues.strips.length
  decreases end
  claim queues.weighed_ones(colour, end)
    == range_list(0, end).sum(byte => queues.held_at(colour, byte))

  if end > 0 {
    ones_are_held(queues, colour, end - 1)
    byte_is_held(queues, colour, end - 1)
  }
}

proof fn byte_is_held(queues: Queues, colour: Colour, byte: Int) {
  spec (layout, first) = (queues.strips, backlog_planes(colour))
  spec (b0, b1) =
    (layout.byte(queues.planes, first, byte), layout.byte(queues.planes, first + 1, byte))
  spec (b2, b3) =
    (layout.byte(queues.planes, first + 2, byte), layout.byte(queues.planes, first + 3, byte))

  require 0 <= byte < layout.length

  claim queues.held_at(colour, byte)
    == b0.count_ones() + 2 * b1.count_ones() + 4 * b2.count_ones() + 8 * b3.count_ones()

  prove every bit in 0..8 {
    queues.backlog_of(layout.crossing_at(colour, byte, bit))
      == circuits.backlog_at([b0, b1, b2, b3], bit)
  } by {
    input_bit_is_right(queues, :backlogs(colour), byte, bit)
  }
}

pub proof fn same_backlogs_same_total(a: Queues, b: Queues) {
  require a.strips == b.strips, a.has_backlogs_of(b)
  claim a.total() == b.total()
}

proof fn one_backlog_differs(a: Queues, b: Queues, at: Int) {
  require a.strips == b.strips, 0 <= at < a.strips.room()
  require every crossing in 0..a.strips.room() {
    crossing == at or a.backlog_of(crossing) == b.backlog_of(crossing)
  }

  claim a.total() - a.backlog_of(at) == b.total() - b.backlog_of(at)

  sum_differs_at(
    range_list(0, a.strips.room()),
    at,
    crossing => a.backlog_of(crossing),
    crossing => b.backlog_of(crossing),
  )
}
