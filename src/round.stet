// A round of handovers, 512 villagers at a time.
//
// Every street has one red end, so the red villagers weigh the streets for everyone. A round is
// three passes, and each reads what its neighbours wrote in the one before.
part of queues

// `start` is the queues as they were before the round, which only the proofs look at.
simd fn run_small_round(
  edit planes: [u8],
  length: Length,
  half_width: Length,
  order: Order,
  start: ProofOnly<Queues>,
) -> Int {
  require planes.size == plane_count * small_stride, half_width < row_size
  require row_size <= length <= small_stride - 2 * row_size, length % row_size == 0
  proved require start.strips == Strips { length, margin: row_size, stride: small_stride }
  proved require start.planes == planes and start.half_width == half_width and start.order == order
  claim never panics
  claim start.has_reached(planes, :hearing, length) and result == start.total_drawn()

  Round.new(Strips { length, margin: row_size, stride: small_stride }, half_width, order, start)
    .run(edit planes)
}

simd fn run_large_round(
  edit planes: [u8],
  strips: Strips,
  half_width: Length,
  order: Order,
  start: ProofOnly<Queues>,
) -> Int {
  require planes.size == plane_count * strips.stride, half_width < strips.margin
  proved require start.strips == strips
  proved require start.planes == planes and start.half_width == half_width and start.order == order
  claim never panics
  claim start.has_reached(planes, :hearing, strips.length) and result == start.total_drawn()

  Round.new(strips, half_width, order, start).run(edit planes)
}

// `steps` has the bytes from a red villager to the black one in each of `order`'s directions.
type Round { strips: Strips, order: Order, steps: [Int; 4], start: ProofOnly<Queues> }
  claim @strips == @start.strips and @order == @start.order
  claim every turn in 0..4 { @steps[turn] == step(@start.half_width, @order[turn]) }

inline fn Round.new(
  strips: Strips,
  half_width: Length,
  order: Order,
  start: ProofOnly<Queues>,
) -> Round {
  proved require start.strips == strips and start.half_width == half_width and start.order == order
  claim result.start == start

  steps = [0, -1, half_width, -half_width - 1]
  Round {
    strips,
    order,
    steps: [steps[order[0]], steps[order[1]], steps[order[2]], steps[order[3]]],
    start,
  }
}

inline fn Round.run(self, edit planes: [u8]) -> Int {
  proved require planes == @start.planes
  claim never panics
  claim @start.has_reached(planes, :hearing, @strips.length) and result == @start.total_drawn()

  proof start_is_right(@start)
  proof both_colours_draw(@start)
  @share_backlogs(edit planes)
  @make_all_offers(edit planes)
  @share_offers(edit planes)
  drawn = @settle_all(edit planes, black)
  @share_answers(edit planes)
  drawn + @settle_all(edit planes, red)
}

inline fn Round.share_backlogs(self, edit planes: [u8]) {
  proved require @start.fits(planes) and @start.has_reached(planes, :starting, 0)
  claim never panics
  claim @start.has_reached(planes, :offering, 0)

  @wrap_back<4>(edit planes, backlog_planes(black))
  @wrap_forward<4>(edit planes, backlog_planes(black))
}

// A black villager reads the offers and choices on every side, but each bid on only one.
inline fn Round.share_offers(self, edit planes: [u8]) {
  proved require @start.fits(planes) and @start.has_reached(planes, :offering, @strips.length)
  claim never panics
  claim @start.has_reached(planes, :answering, 0)

  @wrap_back<6>(edit planes, offer_planes)
  @wrap_forward<6>(edit planes, offer_planes)
  @wrap_forward<5>(edit planes, bid_planes(west))
  @wrap_back<5>(edit planes, bid_planes(south))
  @wrap_forward<5>(edit planes, bid_planes(north))
}

inline fn Round.share_answers(self, edit planes: [u8]) {
  proved require @start.fits(planes) and @start.has_reached(planes, :answering, @strips.length)
  claim never panics
  claim @start.has_reached(planes, :hearing, 0)

  @wrap_back<3>(edit planes, choice_planes(black))
  @wrap_forward<3>(edit planes, choice_planes(black))
}

inline fn Round.wrap_back<n>(self, edit planes: [u8], first: Size) {
  spec area = Area { first, count: n, from: -@strips.margin, to: 0 }
  proved require @start.fits(planes) and first + n <= plane_count
  claim never panics
  claim @start.fills(old planes, planes, area)

  @strips.wrap_back<n>(edit planes, first)
  proof wrap_is_right(@start, old planes, planes, area)
}

inline fn Round.wrap_forward<n>(self, edit planes: [u8], first: Size) {
  spec area = Area { first, count: n, from: @strips.length, to: @strips.length + @strips.margin }
  proved require @start.fits(planes) and first + n <= plane_count
  claim never panics
  claim @start.fills(old planes, planes, area)

  @strips.wrap_forward<n>(edit planes, first)
  proof wrap_is_right(@start, old planes, planes, area)
}

inline fn Round.load<n>(self, planes: [u8], first: Size, at: Int) -> [Row; n] {
  spec field = read_at(first)
  proved require @start.fits(planes) and field.first() == first and field.count() == n
  proved require @start.has_row(planes, field, at)
  claim never panics
  claim @start.are_right(result, field, at)

  rows = @strips.load<n>(planes, first, at)
  proof load_is_right(@start, planes, field, at, rows)
  rows
}

inline fn Round.store<n>(self, edit planes: [u8], first: Size, at: Length, rows: [Row; n]) {
  spec field = written_at(first)
  proved require @start.fits(planes) and field.first() == first and field.count() == n
  proved require at + row_size <= @strips.length and @start.are_right(rows, field, at)
  claim never panics
  claim @start.has_row(planes, field, at) and @start.keeps(old planes, planes, field, at)

  @strips.store(edit planes, first, at, rows)
  proof store_is_right(@start, old planes, planes, field, at, rows)
}

// The first pass. Red villagers weigh their streets, and each offers a handover on its best.
inline fn Round.make_all_offers(self, edit planes: [u8]) {
  proved require @start.fits(planes) and @start.has_reached(planes, :offering, 0)
  claim never panics
  claim @start.has_reached(planes, :offering, @strips.length)

  for row in 0..@strips.length / row_size {
    invariant @start.has_reached(planes, :offering, row * row_size)

    @make_offers(edit planes, row * row_size)
  }
}

inline fn Round.make_offers(self, edit planes: [u8], at: Length) {
  proved require @start.is_ready(planes, :offering, at)
  claim never panics
  claim @start.has_reached(planes, :offering, at + row_size)

  near = @load<4>(planes, backlog_planes(red), at)
  (second, earlier_best) = duel(@bid(edit planes, at, near, 0), @bid(edit planes, at, near, 1))
  (fourth, later_best) = duel(@bid(edit planes, at, near, 2), @bid(edit planes, at, near, 3))
  (later, best) = duel(earlier_best, later_best)
  (choice, offers) = (gates.choice(second, later, fourth), gates.offer(best, near))
  prove @start.are_right(choice, :choices(red), at) by {
    turn_follows_codes_in_row(@start, red, at)
  }

  prove @start.are_right(offers, :offers, at)
  @store(edit planes, choice_planes(red), at, choice)
  @store(edit planes, offer_planes, at, offers)
}

inline fn Round.bid(
  self,
  edit planes: [u8],
  at: Length,
  near: [Row; 4],
  turn: Direction,
) -> [Row; 7] {
  spec direction = @order[turn]
  proved require @start.is_ready(planes, :offering, at)
    and @start.are_right(near, :backlogs(red), at)
  claim never panics
  claim @start.has_reached(planes, :offering, at)
  claim @start.has_row(planes, :bids(direction), at)
    and @start.keeps(old planes, planes, :bids(direction), at)
  claim every lane in 0..row_size {
    every bit in 0..8 {
      (bid, crossing) = (number_in(result, lane, bit), @strips.crossing_at(red, at + lane, bit))
      bid % 32 == @start.code_toward(crossing, direction)
        and gates.flow_for(bid, number_in(near, lane, bit))
          == @start.offer_toward(crossing, direction)
    }
  }

  far = @load<4>(planes, backlog_planes(black), at + @steps[turn])
  capacities = @load<3>(planes, capacity_planes(@order[turn]), at)
  bids = gates.bid(near, far, capacities)
  prove every lane in 0..row_size {
    every bit in 0..8 {
      (bid, crossing) = (number_in(bids, lane, bit), @strips.crossing_at(red, at + lane, bit))
      bid % 32 == @start.code_toward(crossing, direction)
        and gates.flow_for(bid, number_in(near, lane, bit))
          == @start.offer_toward(crossing, direction)
    }
  } by {
    bid_is_right(
      @start,
      at + lane,
      bit,
      direction,
      number_in(bids, lane, bit),
      number_in(near, lane, bit),
      number_in(far, lane, bit),
      number_in(capacities, lane, bit),
    )
  }

  @store(edit planes, bid_planes(@order[turn]), at, gates.codes(bids))
  bids
}

// A lane draws at most 16 buckets in a row, so a byte can hold the total of this many rows.
const rows_per_tally = 15

// Runs the second pass for black or the third for red, and returns the buckets that were drawn.
inline fn Round.settle_all(self, edit planes: [u8], colour: Colour) -> Int {
  proved require @start.fits(planes) and @start.has_reached(planes, pass_of(colour), 0)
  claim never panics
  claim @start.has_reached(planes, pass_of(colour), @strips.length)
  claim result == @start.drawn_before(colour, @strips.length)
    and 0 <= result <= 256 * @strips.length

  var drawn = 0, start: Length = 0
  while start + row_size <= @strips.length {
    invariant start % row_size == 0 and start <= @strips.length and 0 <= drawn <= 256 * start
    invariant @start.has_reached(planes, pass_of(colour), start)
    invariant drawn == @start.drawn_before(colour, start)

    var firsts = [u8(0); row_size], seconds = [u8(0); row_size]
    rows = min(rows_per_tally, (@strips.length - start) / row_size)
    for row in 0..rows {
      invariant every lane in 0..row_size { firsts[lane] <= 8 * row and seconds[lane] <= 8 * row }
      invariant @start.has_reached(planes, pass_of(colour), start + row * row_size)
      invariant drawn + tally(firsts, seconds, row_size)
        == @start.drawn_before(colour, start + row * row_size)

      at = start + row * row_size
      [drew, drew_again] = if colour == black {
        @answer_offers(edit planes, at)
      } else {
        @hear_answers(edit planes, at)
      }

      spec before = [firsts, seconds]
      for lane in 0..row_size {
        firsts[lane] += u8(drew[lane].count_ones())
        seconds[lane] += u8(drew_again[lane].count_ones())
      }

      proof row_is_tallied(
        @start,
        colour,
        at,
        [drew, drew_again],
        before,
        [firsts, seconds],
        row_size,
      )
    }

    drawn += add_up(firsts, seconds)
    start += rows * row_size
  }

  drawn
}

inline fn add_up(firsts: Row, seconds: Row) -> Int {
  proved require every lane in 0..row_size { firsts[lane] + seconds[lane] <= 255 }
  claim never panics
  claim result == tally(firsts, seconds, row_size) and 0 <= result <= 255 * row_size

  var both = firsts, total = 0
  for lane in 0..row_size { both[lane] += seconds[lane] }
  for lane in 0..row_size { total += both[lane] }

  total
}

// The second pass. Each black villager picks its best street, and accepts if there's an offer on
// it.
inline fn Round.answer_offers(self, edit planes: [u8], at: Length) -> Draws {
  proved require @start.is_ready(planes, :answering, at)
  claim never panics
  claim @start.has_reached(planes, :answering, at + row_size)
    and @start.are_draws(result, black, at)

  (second, earlier_best) = duel(@bids_from(planes, at, 0), @bids_from(planes, at, 1))
  (fourth, later_best) = duel(@bids_from(planes, at, 2), @bids_from(planes, at, 3))
  (later, _) = duel(earlier_best, later_best)
  choice = gates.choice(second, later, fourth)
  prove @start.are_right(choice, :choices(black), at) by {
    turn_follows_codes_in_row(@start, black, at)
  }

  @store(edit planes, choice_planes(black), at, choice)

  offers = gates.chosen_offer(
    choice,
    @offers_from(planes, at, 0),
    @offers_from(planes, at, 1),
    @offers_from(planes, at, 2),
    @offers_from(planes, at, 3),
  )
  @settle(edit planes, black, at, choice, offers)
}

inline fn Round.bids_from(self, planes: [u8], at: Length, turn: Direction) -> [Row; 5] {
  proved require @start.is_ready(planes, :answering, at)
  claim never panics
  claim every lane in 0..row_size {
    every bit in 0..8 {
      number_in(result, lane, bit)
        == @start.code_toward(@strips.crossing_at(black, at + lane, bit), @order[turn])
    }
  } by {
    neighbour_is_a_step_away(@start, black, at + lane, bit, @order[turn])
  }

  @load<5>(planes, bid_planes(@order[turn]), at - @steps[turn])
}

inline fn Round.offers_from(self, planes: [u8], at: Length, turn: Direction) -> [Row; 3] {
  proved require @start.is_ready(planes, :answering, at)
  claim never panics
  claim every lane in 0..row_size {
    every bit in 0..8 {
      flow_in(number_in(result, lane, bit))
        == @start.offer_of(@start.partner(@strips.crossing_at(black, at + lane, bit), @order[turn]))
    }
  }

  @load<3>(planes, offer_planes, at - @steps[turn])
}

// The third pass. Each red villager makes its side of the handover, if that was accepted.
inline fn Round.hear_answers(self, edit planes: [u8], at: Length) -> Draws {
  proved require @start.is_ready(planes, :hearing, at)
  claim never panics
  claim @start.has_reached(planes, :hearing, at + row_size) and @start.are_draws(result, red, at)

  offers = gates.turn_around(@load<3>(planes, offer_planes, at))
  @settle(edit planes, red, at, @load<3>(planes, choice_planes(red), at), offers)
}

inline fn Round.settle(
  self,
  edit planes: [u8],
  colour: Colour,
  at: Length,
  choice: Choice,
  offers: [Row; 3],
) -> Draws {
  proved require @start.is_ready(planes, pass_of(colour), at)
    and @start.are_right(choice, :choices(colour), at)
  proved require every lane in 0..row_size {
    every bit in 0..8 {
      @start.is_gain(
        @strips.crossing_at(colour, at + lane, bit),
        flow_in(number_in(offers, lane, bit)),
      )
    }
  }

  claim never panics
  claim @start.has_row(planes, :outcomes(colour), at)
    and @start.keeps(old planes, planes, :outcomes(colour), at)
  claim @start.are_draws(result, colour, at)

  is_agreed = @agreement(planes, colour, at, choice)
  backlogs = @load<4>(planes, backlog_planes(colour), at)
  wells = @load<1>(planes, well_plane(colour), at)
  (after, draws) = gates.settle(backlogs, offers, is_agreed, wells)
  prove every lane in 0..row_size {
    every bit in 0..8 {
      crossing = @strips.crossing_at(colour, at + lane, bit)
      number_in(after, lane, bit) == @start.outcome_of(crossing)
        and circuits.digit(draws[0][lane], bit) + circuits.digit(draws[1][lane], bit)
          == @start.drawn_by(crossing)
    }
  } by {
    settling_is_right(
      @start,
      @strips.crossing_at(colour, at + lane, bit),
      flow_in(number_in(offers, lane, bit)),
    )
  }

  @store(edit planes, backlog_planes(colour), at, after)
  draws
}

// Returns who has been picked by the neighbour that they picked.
inline fn Round.agreement(
  self,
  planes: [u8],
  colour: Colour,
  at: Length,
  choice: Choice,
) -> [Row; 1] {
  proved require @start.is_ready(planes, pass_of(colour), at)
    and @start.are_right(choice, :choices(colour), at)
  claim never panics
  claim every lane in 0..row_size {
    every bit in 0..8 {
      number_in(result, lane, bit)
        == Int(@start.is_agreed(@strips.crossing_at(colour, at + lane, bit)))
    }
  }

  gates.agreement(
    choice,
    @choices_from(planes, colour, at, 0),
    @choices_from(planes, colour, at, 1),
    @choices_from(planes, colour, at, 2),
    @choices_from(planes, colour, at, 3),
  )
}

inline fn Round.choices_from(
  self,
  planes: [u8],
  colour: Colour,
  at: Length,
  turn: Direction,
) -> Choice {
  proved require @start.is_ready(planes, pass_of(colour), at)
  claim never panics
  claim every lane in 0..row_size {
    every bit in 0..8 {
      turn_in(number_in(result, lane, bit))
        == @start.turn_of(@start.partner(@strips.crossing_at(colour, at + lane, bit), @order[turn]))
    }
  }

  @load<3>(planes, choice_planes(1 - colour), at + (1 - 2 * colour) * @steps[turn])
}
