// Why the throws of all the rows add up to each villager's.
part of queues

// Whether the earlier colours have thrown, and this one has as far as byte `at`.
spec fn Queues.has_thrown(self, start: Queues, fronts: [u8], colour: Int, at: Int) -> Bool {
  @has_layout_of(start)
    and @has_wells_of(start)
    and @has_capacities_of(start)
    and every crossing in 0..@strips.room() {
      @backlog_of(crossing) == start.left_after(fronts, colour, at, crossing)
    }
}

spec fn Queues.left_after(self, fronts: [u8], colour: Int, at: Int, crossing: Int) -> Int {
  require 0 <= crossing < @strips.room()

  is_done = colour_of(crossing) < colour
    or (colour_of(crossing) == colour and @strips.place_of(crossing).byte < at)
  @backlog_of(crossing) - if is_done { @thrown_by(fronts, crossing) } else { 0 }
}

spec fn Queues.are_throws(self, fronts: [u8], colour: Colour, at: Int, throws: Row) -> Bool {
  every lane in 0..row_size {
    every bit in 0..8 {
      circuits.digit(throws[lane], bit)
        == @thrown_by(fronts, @strips.crossing_at(colour, at + lane, bit))
    }
  }
}

spec fn Queues.thrown_at(self, fronts: [u8], colour: Colour, byte: Int) -> Int {
  opaque
  @strips.sum_at(colour, byte, crossing => @thrown_by(fronts, crossing))
}

spec fn Queues.thrown_before(self, fronts: [u8], colour: Colour, end: Int) -> Int {
  range_list(0, end).sum(byte => @thrown_at(fronts, colour, byte))
}

spec fn Queues.thrown_until(self, fronts: [u8], colour: Int, at: Int) -> Int {
  @thrown_before(fronts, red, if colour == red { at } else { @strips.length }) + @thrown_before(
    fronts,
    black,
    if colour == red { 0 } else if colour == black { at } else { @strips.length },
  )
}

proof fn row_is_marked(layout: Strips, fronts: [u8], colour: Colour, at: Length) {
  require at + row_size <= layout.length, fronts.size == 2 * layout.length
  claim every lane in 0..row_size {
    every bit in 0..8 {
      crossing = layout.crossing_at(colour, at + lane, bit)
      0 <= crossing < layout.room()
        and colour_of(crossing) == colour
        and layout.place_of(crossing).byte == at + lane
        and layout.is_marked(fronts, crossing)
          == (circuits.digit(fronts[colour * layout.length + at + lane], bit) == 1)
    }
  }
}

proof fn row_is_thrown(
  start: Queues,
  now: Queues,
  planes: [u8],
  fronts: [u8],
  colour: Colour,
  at: Length,
  after: [Row; 4],
) {
  spec layout = now.strips
  spec area = Area { first: backlog_planes(colour), count: 4, from: at, to: at + row_size }

  require now.has_thrown(start, fronts, colour, at), layout.differ_only(now.planes, planes, area)
  require every plane in area.first..area.first + 4 {
    every byte in at..at + row_size {
      layout.byte(planes, plane, byte) == after[plane - area.first][byte - at]
    }
  }

  require every lane in 0..row_size {
    every bit in 0..8 {
      crossing = layout.crossing_at(colour, at + lane, bit)
      number_in(after, lane, bit) == now.backlog_of(crossing) - start.thrown_by(fronts, crossing)
    }
  }

  claim every crossing in 0..layout.room() {
    layout.value(planes, backlog_planes(colour_of(crossing)), 4, crossing)
      == start.left_after(fronts, colour, at + row_size, crossing)
  } by {
    place = layout.place_of(crossing)
    if place.colour == colour and at <= place.byte < at + row_size {} else {
      value_outside_is_kept(
        layout,
        now.planes,
        planes,
        area,
        backlog_planes(colour_of(crossing)),
        4,
        crossing,
      )
    }
  }

  claim every crossing in 0..layout.room() {
    (layout.value(planes, well_plane(colour_of(crossing)), 1, crossing) == 1)
      == start.has_well(crossing)
  } by {
    value_outside_is_kept(
      layout,
      now.planes,
      planes,
      area,
      well_plane(colour_of(crossing)),
      1,
      crossing,
    )
  }

  claim every crossing in 0..layout.room() {
    every direction in 0..4 {
      colour_of(crossing) == black
        or layout.value(planes, capacity_planes(direction), 3, crossing)
          == capacity_number(start.capacity_of(crossing, direction))
    }
  } by {
    value_outside_is_kept(layout, now.planes, planes, area, capacity_planes(direction), 3, crossing)
    capacity_is_coded(now, crossing, direction)
  }

  claim backlogs_fit(layout, planes)
  claim capacities_fit(layout, now.half_width, planes)
}

proof fn lane_is_thrown(
  start: Queues,
  fronts: [u8],
  colour: Colour,
  at: Length,
  throws: Row,
  lane: Lane,
) {
  require start.are_throws(fronts, colour, at, throws)
  claim start.thrown_before(fronts, colour, at + lane + 1)
    == start.thrown_before(fronts, colour, at + lane) + throws[lane].count_ones()

  unfold start.thrown_at(fronts, colour, at + lane)
}

proof fn empty_lanes_add_nothing(
  start: Queues,
  fronts: [u8],
  colour: Colour,
  at: Length,
  throws: Row,
  from: Int,
  to: Int,
) {
  require start.are_throws(fronts, colour, at, throws), 0 <= from <= to <= row_size
  require every lane in from..to { throws[lane] == 0 }
  decreases to
  claim start.thrown_before(fronts, colour, at + to)
    == start.thrown_before(fronts, colour, at + from)

  if from < to {
    empty_lanes_add_nothing(start, fronts, colour, at, throws, from, to - 1)
    lane_is_thrown(start, fronts, colour, at, throws, to - 1)
  }
}

proof fn lowest_bit_is_one(all: u8, bits: u8) {
  require bits != 0, (bits & ~all) == 0
  claim bits.trailing_zeros() < 8 and circuits.digit(all, bits.trailing_zeros()) == 1 by bits
  claim (bits & (bits - 1) & ~all) == 0
    and (bits & (bits - 1)).count_ones() == bits.count_ones() - 1 by bits
}

proof fn throws_are_counted(start: Queues, now: Queues, fronts: [u8]) {
  require now.has_thrown(start, fronts, 2, 0)
  claim now.total() == start.total() - start.thrown_until(fronts, 2, 0)

  bytes_cover_crossings(
    start.strips,
    crossing => start.thrown_by(fronts, crossing),
    byte => start.thrown_at(fronts, red, byte),
    byte => start.thrown_at(fronts, black, byte),
  )
  all = range_list(0, start.strips.room())
  prove all.sum(crossing => now.backlog_of(crossing))
      + all.sum(crossing => start.thrown_by(fronts, crossing))
    == all.sum(crossing => start.backlog_of(crossing))
}
