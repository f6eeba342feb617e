// A round of handovers, 512 villagers at a time.
//
// Every street has one red end, so the red villagers weigh the streets for everyone. A round is
// three passes, and each reads what its neighbours wrote in the one before.
part of queues

simd fn run_small_round(
  edit planes: [u8],
  length: Length,
  half_width: Length,
  order: Order,
) -> Int {
  require planes.size == plane_count * small_stride, half_width < row_size
  require row_size <= length <= small_stride - 2 * row_size, length % row_size == 0

  Round.new(Strips { length, margin: row_size, stride: small_stride }, half_width, order)
    .run(edit planes)
}

simd fn run_large_round(
  edit planes: [u8],
  strips: Strips,
  half_width: Length,
  order: Order,
) -> Int {
  require planes.size == plane_count * strips.stride, half_width < strips.margin

  Round.new(strips, half_width, order).run(edit planes)
}

// `steps` has the bytes from a red villager to the black one in each of `order`'s directions.
type Round { strips: Strips, order: Order, steps: [Int; 4] }

inline fn Round.new(strips: Strips, half_width: Length, order: Order) -> Round {
  steps = [0, -1, half_width, -half_width - 1]
  Round {
    strips,
    order,
    steps: [steps[order[0]], steps[order[1]], steps[order[2]], steps[order[3]]],
  }
}

inline fn Round.run(self, edit planes: [u8]) -> Int {
  @strips.wrap_back<4>(edit planes, backlog_planes(black))
  @strips.wrap_forward<4>(edit planes, backlog_planes(black))
  for at in 0..@strips.length - row_size + 1 by row_size { @make_offers(edit planes, at) }

  // A black villager reads the offers and choices on every side, but each bid on only one.
  @strips.wrap_back<6>(edit planes, offer_planes)
  @strips.wrap_forward<6>(edit planes, offer_planes)
  @strips.wrap_forward<5>(edit planes, bid_planes(west))
  @strips.wrap_back<5>(edit planes, bid_planes(south))
  @strips.wrap_forward<5>(edit planes, bid_planes(north))
  drawn = @count_draws(at => @answer_offers(edit planes, at))

  @strips.wrap_back<3>(edit planes, choice_planes(black))
  @strips.wrap_forward<3>(edit planes, choice_planes(black))
  drawn + @count_draws(at => @hear_answers(edit planes, at))
}

// A lane draws at most 16 buckets in a row, so a byte can hold the total of this many rows.
const rows_per_tally = 15

// Runs a pass on each row, and adds up the buckets that it says each lane drew.
inline fn Round.count_draws(self, pass: fn(Length) -> Draws) -> Int {
  var drawn = 0, start: Length = 0
  while start + row_size <= @strips.length {
    var firsts = [u8(0); row_size], seconds = [u8(0); row_size]
    rows = min(rows_per_tally, (@strips.length - start) / row_size)
    for row in 0..rows {
      invariant every lane in 0..row_size { firsts[lane] <= 8 * row and seconds[lane] <= 8 * row }

      [drew, drew_again] = pass(start + row * row_size)
      for lane in 0..row_size {
        firsts[lane] += u8(drew[lane].count_ones())
        seconds[lane] += u8(drew_again[lane].count_ones())
      }
    }

    for lane in 0..row_size { firsts[lane] += seconds[lane] }
    var total = 0
    for lane in 0..row_size { total += firsts[lane] }
    drawn += total
    start += rows * row_size
  }

  drawn
}

// The first pass. Red villagers weigh their streets, and each offers a handover on its best.
inline fn Round.make_offers(self, edit planes: [u8], at: Length) {
  near = @strips.load<4>(planes, backlog_planes(red), at)
  (second, earlier_best) = duel(@bid(edit planes, at, near, 0), @bid(edit planes, at, near, 1))
  (fourth, later_best) = duel(@bid(edit planes, at, near, 2), @bid(edit planes, at, near, 3))
  (later, best) = duel(earlier_best, later_best)
  @strips.store(edit planes, choice_planes(red), at, gates.choice(second, later, fourth))
  @strips.store(edit planes, offer_planes, at, gates.offer(best, near))
}

inline fn Round.bid(
  self,
  edit planes: [u8],
  at: Length,
  near: [Row; 4],
  turn: Direction,
) -> [Row; 7] {
  far = @strips.load<4>(planes, backlog_planes(black), at + @steps[turn])
  bids = gates.bid(near, far, @strips.load<3>(planes, capacity_planes(@order[turn]), at))
  @strips.store(edit planes, bid_planes(@order[turn]), at, gates.codes(bids))
  bids
}

// The second pass. Each black villager picks its best street, and accepts if there's an offer on
// it.
inline fn Round.answer_offers(self, edit planes: [u8], at: Length) -> Draws {
  (second, earlier_best) = duel(@bids_from(planes, at, 0), @bids_from(planes, at, 1))
  (fourth, later_best) = duel(@bids_from(planes, at, 2), @bids_from(planes, at, 3))
  (later, _) = duel(earlier_best, later_best)
  choice = gates.choice(second, later, fourth)
  @strips.store(edit planes, choice_planes(black), at, choice)

  offers = gates.chosen_offer(
    choice,
    @offers_from(planes, at, 0),
    @offers_from(planes, at, 1),
    @offers_from(planes, at, 2),
    @offers_from(planes, at, 3),
  )
  @settle(edit planes, black, at, choice, offers)
}

inline fn Round.bids_from(self, planes: [u8], at: Length, turn: Direction) -> [Row; 5] {
  @strips.load<5>(planes, bid_planes(@order[turn]), at - @steps[turn])
}

inline fn Round.offers_from(self, planes: [u8], at: Length, turn: Direction) -> [Row; 3] {
  @strips.load<3>(planes, offer_planes, at - @steps[turn])
}

// The third pass. Each red villager makes its side of the handover, if that was accepted.
inline fn Round.hear_answers(self, edit planes: [u8], at: Length) -> Draws {
  offers = gates.turn_around(@strips.load<3>(planes, offer_planes, at))
  @settle(edit planes, red, at, @strips.load<3>(planes, choice_planes(red), at), offers)
}

inline fn Round.settle(
  self,
  edit planes: [u8],
  colour: Colour,
  at: Length,
  choice: Choice,
  offers: [Row; 3],
) -> Draws {
  is_agreed = gates.agreement(
    choice,
    @choices_from(planes, colour, at, 0),
    @choices_from(planes, colour, at, 1),
    @choices_from(planes, colour, at, 2),
    @choices_from(planes, colour, at, 3),
  )
  backlogs = @strips.load<4>(planes, backlog_planes(colour), at)
  wells = @strips.load<1>(planes, well_plane(colour), at)
  (after, draws) = gates.settle(backlogs, offers, is_agreed, wells)
  @strips.store(edit planes, backlog_planes(colour), at, after)
  draws
}

// Returns the choices of this colour's neighbours.
inline fn Round.choices_from(
  self,
  planes: [u8],
  colour: Colour,
  at: Length,
  turn: Direction,
) -> Choice {
  @strips.load<3>(planes, choice_planes(1 - colour), at + (1 - 2 * colour) * @steps[turn])
}
