// A round of handovers, 512 villagers at a time.
//
// Every street has one red end, so the red villagers weigh the streets for everyone. A round is
// three passes, and each reads what its neighbours wrote in the one before.
part of queues

simd fn run_small_round(
  edit planes: [u8],
  length: Length,
  half_width: Length,
  order: Order,
) -> Int {
  require planes.size == plane_count * small_stride, half_width < row_size
  require row_size <= length <= small_stride - 2 * row_size, length % row_size == 0

  Round.new(Strips { length, margin: row_size, stride: small_stride }, half_width, order)
    .run(edit planes)
}

simd fn run_large_round(
  edit planes: [u8],
  strips: Strips,
  half_width: Length,
  order: Order,
) -> Int {
  require planes.size == plane_count * strips.stride, half_width < strips.margin

  Round.new(strips, half_width, order).run(edit planes)
}

// `steps` has the bytes from a red villager to the black one in each of `order`'s directions.
type Round { strips: Strips, order: Order, steps: [Int; 4] }

inline fn Round.new(strips: Strips, half_width: Length, order: Order) -> Round {
  steps = [0, -1, half_width, -half_width - 1]
  Round {
    strips,
    order,
    steps: [steps[order[0]], steps[order[1]], steps[order[2]], steps[order[3]]],
  }
}

inline fn Round.run(self, edit planes: [u8]) -> Int {
  @strips.wrap_back<4>(edit planes, backlog_planes(black))
  @strips.wrap_forward<4>(edit planes, backlog_planes(black))
  for at in 0..@strips.length - row_size + 1 by row_size { @make_offers(edit planes, at) }

  // A black villager reads the offers and choices on every side, but each bid on only one.
  @strips.wrap_back<6>(edit planes, offer_planes)
  @strips.wrap_forward<6>(edit planes, offer_planes)
  @strips.wrap_forward<5>(edit planes, bid_planes(west))
  @strips.wrap_back<5>(edit planes, bid_planes(south))
  @strips.wrap_forward<5>(edit planes, bid_planes(north))
  drawn = @count_draws(at => @answer_offers(edit planes, at))

  @strips.wrap_back<3>(edit planes, choice_planes(black))
  @strips.wrap_forward<3>(edit planes, choice_planes(black))
  drawn + @count_draws(at => @hear_answers(edit planes, at))
}

// A lane draws at most 16 buckets in a row, so a byte can hold the total of this many rows.
const rows_per_tally = 15

// Runs a pass on each row, and adds up the buckets that it says each lane drew.
inline fn Round.count_draws(self, pass: fn(Length) -> Draws) -> Int {
  var drawn = 0, start: Length = 0
  while start + row_size <= @strips.length {
    var firsts = [u8(0); row_size], seconds = [u8(0); row_size]
    rows = min(rows_per_tally, (@strips.length - start) / row_size)
    for row in 0..rows {
      invariant every lane in 0..row_size { firsts[lane] <= 8 * row and seconds[lane] <= 8 * row }

      [drew, drew_again] = pass(start + row * row_size)
      for lane in 0..row_size {
        firsts[lane] += u8(drew[lane].count_ones())
        seconds[lane] += u8(drew_again[lane].count_ones())
      }
    }

    for lane in 0..row_size { firsts[lane] += seconds[lane] }
    var total = 0
    for lane in 0..row_size { total += firsts[lane] }
    drawn += total
    start += rows * row_size
  }

  drawn
}

// Who drew a bucket from a well, and who drew a second.
type Draws = [Row; 2]

// The first pass. Red villagers weigh their streets, and each offers a handover on its best.
inline fn Round.make_offers(self, edit planes: [u8], at: Length) {
  near = @strips.load<4>(planes, backlog_planes(red), at)
  ([second, later, fourth], best) = knock_out<7>(turn => {
    far = @strips.load<4>(planes, backlog_planes(black), at + @steps[turn])
    capacities = @strips.load<3>(planes, capacity_planes(@order[turn]), at)
    bids = rows_by<7>(
      lane => circuits.bid(column(near, lane), column(far, lane), column(capacities, lane))
    )
    @strips.store(edit planes, bid_planes(@order[turn]), at, [
      bids[0],
      bids[1],
      bids[2],
      bids[3],
      bids[4],
    ])
    bids
  })

  @strips.store(edit planes, choice_planes(red), at, [second, later, fourth])
  @strips.store(
    edit planes,
    offer_planes,
    at,
    rows_by<3>(lane => circuits.offer(column(best, lane), column(near, lane))),
  )
}

// The second pass. Each black villager picks its best street, and accepts if there's an offer on
// it.
inline fn Round.answer_offers(self, edit planes: [u8], at: Length) -> Draws {
  (choice, _) =
    knock_out<5>(turn => @strips.load<5>(planes, bid_planes(@order[turn]), at - @steps[turn]))
  @strips.store(edit planes, choice_planes(black), at, choice)

  [second, later, fourth] = choice
  offers = pick(
    later,
    pick(fourth, @offers_from(planes, at, 3), @offers_from(planes, at, 2)),
    pick(second, @offers_from(planes, at, 1), @offers_from(planes, at, 0)),
  )

  @settle(edit planes, black, at, choice, offers)
}

inline fn Round.offers_from(self, planes: [u8], at: Length, turn: Direction) -> [Row; 3] {
  @strips.load<3>(planes, offer_planes, at - @steps[turn])
}

// The third pass. Each red villager makes its side of the handover, if that was accepted.
inline fn Round.hear_answers(self, edit planes: [u8], at: Length) -> Draws {
  offers = @strips.load<3>(planes, offer_planes, at)
  turned = rows_by<3>(lane => [offers[0][lane], offers[1][lane], ~offers[2][lane]])
  @settle(edit planes, red, at, @strips.load<3>(planes, choice_planes(red), at), turned)
}

inline fn Round.settle(
  self,
  edit planes: [u8],
  colour: Colour,
  at: Length,
  choice: Choice,
  offers: [Row; 3],
) -> Draws {
  // Each neighbour's choice is told by its final and one of its other two planes.
  (theirs, sign) = (choice_planes(1 - colour), 1 - 2 * colour)
  [second0, later0] = @strips.load<2>(planes, theirs, at + sign * @steps[0])
  [second1, later1] = @strips.load<2>(planes, theirs, at + sign * @steps[1])
  [later2, fourth2] = @strips.load<2>(planes, theirs + 1, at + sign * @steps[2])
  [later3, fourth3] = @strips.load<2>(planes, theirs + 1, at + sign * @steps[3])
  backlogs = @strips.load<4>(planes, backlog_planes(colour), at)
  [wells] = @strips.load<1>(planes, well_plane(colour), at)

  [b0, b1, b2, b3, drew, drew_again] = rows_by<6>(lane => {
    [second, later, fourth] = column(choice, lane)
    is_agreed = select(
      later,
      select(fourth, later3[lane] & fourth3[lane], later2[lane] & ~fourth2[lane]),
      select(second, ~later1[lane] & second1[lane], ~later0[lane] & ~second0[lane]),
    )

    circuits.settle(column(backlogs, lane), column(offers, lane), is_agreed, wells[lane])
  })

  @strips.store(edit planes, backlog_planes(colour), at, [b0, b1, b2, b3])
  [drew, drew_again]
}

// Returns which of four bids is the highest, and that bid. The earlier one wins a tie.
inline fn knock_out<n>(bid_in: fn(Direction) -> [Row; n]) -> (Choice, [Row; n]) {
  (second, earlier_best) = duel(bid_in(0), bid_in(1))
  (fourth, later_best) = duel(bid_in(2), bid_in(3))
  (later, best) = duel(earlier_best, later_best)
  ([second, later, fourth], best)
}

inline fn duel<n>(first: [Row; n], second: [Row; n]) -> (Row, [Row; n]) {
  [is_outbid] = rows_by<1>(lane => [circuits.is_outbid(column(first, lane), column(second, lane))])
  (is_outbid, pick(is_outbid, second, first))
}

inline fn pick<n>(mask: Row, chosen: [Row; n], other: [Row; n]) -> [Row; n] {
  var rows = [[u8(0); row_size]; n]
  for plane in 0..n {
    for lane in 0..row_size {
      rows[plane][lane] = select(mask[lane], chosen[plane][lane], other[plane][lane])
    }
  }

  rows
}
