// The circuits, run on whole rows. Their claims are about the number that each of a row's 512
// villagers has (`number_in`), so the proofs that use them never look at a bit.
part proofs/gates

import ./circuits { Bit, digit, select }
import ./handover { flow_by_rule, queue_size, weight_by_rule }
import ./strips { Lane, Row, column, number_in, row_size, rows_by }

// A villager picks the best of its streets by a knockout, in the round's order. These say whether
// the second beat the first, whether the later pair won the final, and whether the fourth beat the
// third.
pub type Choice = [Row; 3]

// Which of the four won a knockout.
pub spec fn turn_in(choice: Int) -> Int {
  if choice == 0 or choice == 4 {
    0
  } else if choice == 1 or choice == 5 {
    1
  } else if choice < 4 {
    2
  } else {
    3
  }
}

// The number that stands for a capacity, and the capacity that it stands for.
pub spec fn capacity_number(capacity: Int) -> Int {
  if capacity == 1 { 6 } else if capacity == 2 { 7 } else if capacity == 3 { 5 } else { 0 }
}

pub spec fn capacity_in(number: Int) -> Int {
  if number == 6 { 1 } else if number == 7 { 2 } else if number == 5 { 3 } else { 0 }
}

// The buckets in an offer, which are negative if its third bit is set.
pub spec fn flow_in(offer: Int) -> Int {
  if offer < 4 { offer } else { 4 - offer }
}

// The code of the weight of a street between two backlogs.
pub spec fn code_for(a: Int, b: Int, capacity: Int) -> Int {
  opaque

  claim 0 <= result < 32 and (capacity != 0 or result == 0)

  if 0 <= a <= queue_size and 0 <= b <= queue_size and 0 <= capacity <= 3 {
    circuits.weight_code(handover.weight(u8(a), u8(b), u8(capacity)))
  } else {
    0
  }
}

// The buckets that a bid is for.
pub spec fn flow_for(bid: u8, near: u8) -> Int {
  opaque
  bids = [bid, bid >> 1, bid >> 2, bid >> 3, bid >> 4, bid >> 5, bid >> 6]
  circuits.flow_at(circuits.offer(bids, [near, near >> 1, near >> 2, near >> 3]), 0)
}

pub spec fn is_bid(bid: u8, near: u8, far: u8, capacities: u8) -> Bool {
  capacity = capacity_in(capacities)
  if near <= queue_size and far <= queue_size and capacities == capacity_number(capacity) {
    bid % 32 == code_for(near, far, capacity)
      and flow_for(bid, near) == flow_by_rule(near, far, capacity)
  } else {
    true
  }
}

pub inline fn bid(near: [Row; 4], far: [Row; 4], capacities: [Row; 3]) -> [Row; 7] {
  claim every lane in 0..row_size {
    every bit in 0..8 {
      is_bid(
        number_in(result, lane, bit),
        number_in(near, lane, bit),
        number_in(far, lane, bit),
        number_in(capacities, lane, bit),
      )
    }
  } by {
    bid_in_lane(near, far, capacities, result, lane, bit)
  }

  rows_by<7>(lane => circuits.bid(column(near, lane), column(far, lane), column(capacities, lane)))
}

// Returns the weights' codes, which are all of a bid that the other end needs.
pub inline fn codes(bids: [Row; 7]) -> [Row; 5] {
  claim every lane in 0..row_size {
    every bit in 0..8 {
      number_in(result, lane, bit) == number_in(bids, lane, bit) % 32
    }
  }

  [bids[0], bids[1], bids[2], bids[3], bids[4]]
}

pub inline fn offer(bids: [Row; 7], near: [Row; 4]) -> [Row; 3] {
  claim every lane in 0..row_size {
    every bit in 0..8 {
      flow_in(number_in(result, lane, bit))
        == flow_for(number_in(bids, lane, bit), number_in(near, lane, bit))
    }
  } by {
    offer_in_lane(bids, near, result, lane, bit)
  }

  rows_by<3>(lane => circuits.offer(column(bids, lane), column(near, lane)))
}

// Returns the same offers, as the other end sees them.
pub inline fn turn_around(offers: [Row; 3]) -> [Row; 3] {
  claim every lane in 0..row_size {
    every bit in 0..8 {
      flow_in(number_in(result, lane, bit)) == -flow_in(number_in(offers, lane, bit))
    }
  } by {
    prove digit(~offers[2][lane], bit) == 1 - digit(offers[2][lane], bit) by bits
  }

  rows_by<3>(lane => [offers[0][lane], offers[1][lane], ~offers[2][lane]])
}

// Returns where the second bid is the heavier, and the winning bids. The first wins a tie.
pub inline fn duel<n>(first: [Row; n], second: [Row; n]) -> (Row, [Row; n]) {
  claim every lane in 0..row_size {
    every bit in 0..8 {
      (a, b) = (number_in(first, lane, bit), number_in(second, lane, bit))
      digit(result.0[lane], bit) == Int(b % 32 > a % 32)
        and number_in(result.1, lane, bit) == if b % 32 > a % 32 { b } else { a }
    }
  } by {
    outbid_in_lane(first, second, result.0, lane, bit)
  }

  [is_outbid] = rows_by<1>(lane => [circuits.is_outbid(column(first, lane), column(second, lane))])
  (is_outbid, pick(is_outbid, second, first))
}

pub inline fn pick<n>(mask: Row, chosen: [Row; n], other: [Row; n]) -> [Row; n] {
  claim every lane in 0..row_size {
    every bit in 0..8 {
      number_in(result, lane, bit)
        == if digit(mask[lane], bit) == 1 {
          number_in(chosen, lane, bit)
        } else {
          number_in(other, lane, bit)
        }
    }
  } by {
    pick_in_lane(mask, chosen, other, result, lane, bit)
  }

  var rows = [[u8(0); row_size]; n]
  for plane in 0..n {
    for lane in 0..row_size {
      rows[plane][lane] = select(mask[lane], chosen[plane][lane], other[plane][lane])
    }
  }

  rows
}

// Puts the results of a knockout's three duels together.
pub inline fn choice(second: Row, later: Row, fourth: Row) -> Choice {
  claim every lane in 0..row_size {
    every bit in 0..8 {
      turn_in(number_in(result, lane, bit))
        == if digit(later[lane], bit) == 1 {
          2 + digit(fourth[lane], bit)
        } else {
          digit(second[lane], bit)
        }
    }
  }

  [second, later, fourth]
}

// Returns the one of four offers that each villager chose.
pub inline fn chosen_offer(
  choices: Choice,
  a: [Row; 3],
  b: [Row; 3],
  c: [Row; 3],
  d: [Row; 3],
) -> [Row; 3] {
  claim every lane in 0..row_size {
    every bit in 0..8 {
      number_in(result, lane, bit) == by_turn(
        turn_in(number_in(choices, lane, bit)),
        number_in(a, lane, bit),
        number_in(b, lane, bit),
        number_in(c, lane, bit),
        number_in(d, lane, bit),
      )
    }
  }

  [second, later, fourth] = choices
  pick(later, pick(fourth, d, c), pick(second, b, a))
}

pub spec fn by_turn(turn: Int, a: Int, b: Int, c: Int, d: Int) -> Int {
  if turn == 0 { a } else if turn == 1 { b } else if turn == 2 { c } else { d }
}

// Returns whether the neighbour whom each villager chose has chosen the same street.
pub inline fn agreement(choices: Choice, a: Choice, b: Choice, c: Choice, d: Choice) -> [Row; 1] {
  claim every lane in 0..row_size {
    every bit in 0..8 {
      turn = turn_in(number_in(choices, lane, bit))
      theirs = by_turn(
        turn,
        number_in(a, lane, bit),
        number_in(b, lane, bit),
        number_in(c, lane, bit),
        number_in(d, lane, bit),
      )
      number_in(result, lane, bit) == Int(turn_in(theirs) == turn)
    }
  } by {
    agreement_in_lane(choices, a, b, c, d, result, lane, bit)
  }

  rows_by<1>(lane => [
    agree(
      column(choices, lane),
      column(a, lane),
      column(b, lane),
      column(c, lane),
      column(d, lane),
    ),
  ])
}

// Each neighbour's choice is told by its final and one of its other two planes.
inline fn agree(choices: [u8; 3], a: [u8; 3], b: [u8; 3], c: [u8; 3], d: [u8; 3]) -> u8 {
  [second, later, fourth] = choices
  select(
    later,
    select(fourth, d[1] & d[2], c[1] & ~c[2]),
    select(second, ~b[1] & b[0], ~a[1] & ~a[0]),
  )
}

// What a well gives to someone who holds this many buckets.
pub spec fn draw_for(held: Int) -> Int { min(queue_size - held, 2) }

pub spec fn is_settled(before: Int, gain: Int, has_well: Bool, after: Int, drawn: Int) -> Bool {
  if before <= queue_size and -before - 1 <= 2 * gain <= queue_size + 1 - before {
    after == before + gain + drawn and drawn == if has_well { draw_for(before + gain) } else { 0 }
  } else {
    true
  }
}

// Who drew a bucket from a well, and who drew a second.
pub type Draws = [Row; 2]

// Returns the backlogs after the agreed handovers and the wells, and who drew.
pub inline fn settle(
  backlogs: [Row; 4],
  offers: [Row; 3],
  is_agreed: [Row; 1],
  wells: [Row; 1],
) -> ([Row; 4], Draws) {
  claim every lane in 0..row_size {
    every bit in 0..8 {
      is_settled(
        number_in(backlogs, lane, bit),
        if number_in(is_agreed, lane, bit) == 1 {
          flow_in(number_in(offers, lane, bit))
        } else {
          0
        },
        number_in(wells, lane, bit) == 1,
        number_in(result.0, lane, bit),
        digit(result.1[0][lane], bit) + digit(result.1[1][lane], bit),
      )
    }
  } by {
    settle_in_lane(backlogs, offers, is_agreed, wells, result.0, result.1, lane, bit)
  }

  [b0, b1, b2, b3, drew, drew_again] = rows_by<6>(
    lane => circuits.settle(
      column(backlogs, lane),
      column(offers, lane),
      is_agreed[0][lane],
      wells[0][lane],
    )
  )
  ([b0, b1, b2, b3], [drew, drew_again])
}

// Returns the backlogs after a throw, and who threw.
pub inline fn throw(backlogs: [Row; 4], beside_fire: Row) -> ([Row; 4], Row) {
  claim every lane in 0..row_size {
    every bit in 0..8 {
      before = number_in(backlogs, lane, bit)
      digit(result.1[lane], bit) == Int(digit(beside_fire[lane], bit) == 1 and before > 0)
        and number_in(result.0, lane, bit) + digit(result.1[lane], bit) == before
    }
  }

  [b0, b1, b2, b3, throws] =
    rows_by<5>(lane => circuits.throw(column(backlogs, lane), beside_fire[lane]))
  ([b0, b1, b2, b3], throws)
}
