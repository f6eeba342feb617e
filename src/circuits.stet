// The rules of handover.stet again, as logic gates that work on many villagers at once.
//
// Each bit of a byte belongs to a different villager, so a number of n bits is n bytes, with its
// lowest bit first. Every line has at most three inputs, which makes it one AVX-512 instruction.
// The lines with numbered names came from a search for the fewest gates, and have no meaning of
// their own. Read the claims instead.
import ./handover { Backlog, Capacity, queue_size }

// The buckets that a well gives in a tick.
const well_rate = 2

pub type Bit = Int where 0 <= it < 8

pub type Backlogs = [u8; 4]

// These say whether a street's capacity is at least 2, is 1 or 2, and is at least 1.
pub type Capacities = [u8; 3]

// The first five are a weight's code. The sixth helps to size the load, and the seventh is the top
// bit of the backlogs' difference.
pub type Bids = [u8; 7]

// The first two are how many buckets would cross. The third is set if they'd come to the bidder.
pub type Offers = [u8; 3]

pub inline fn backlog_code(backlog: Backlog) -> [Bool; 4] {
  [is_set(backlog, 0), is_set(backlog, 1), is_set(backlog, 2), is_set(backlog, 3)]
}

pub inline fn capacity_code(capacity: Capacity) -> [Bool; 3] {
  [capacity >= 2, (capacity == 1) | (capacity == 2), capacity >= 1]
}

pub inline fn is_set(byte: u8, bit: Bit) -> Bool { ((byte >> bit) & 1) != 0 }

pub inline fn digit(byte: u8, bit: Bit) -> u8 { (byte >> bit) & 1 }

pub inline fn backlog_at(backlogs: Backlogs, bit: Bit) -> u8 {
  digit(backlogs[0], bit)
    + 2 * digit(backlogs[1], bit)
    + 4 * digit(backlogs[2], bit)
    + 8 * digit(backlogs[3], bit)
}

// The buckets that the bidder would give, which is negative if they'd come the other way.
pub inline fn flow_at(offers: Offers, bit: Bit) -> i8 {
  load = i8(digit(offers[0], bit) + 2 * digit(offers[1], bit))
  if is_set(offers[2], bit) { -load } else { load }
}

pub spec fn code_at<n>(bids: [u8; n], bit: Bit) -> u8 {
  backlog_at([bids[0], bids[1], bids[2], bids[3]], bit) + 16 * digit(bids[4], bit)
}

// Codes are in the order of their weights, which is all that matters about them.
pub table weight_code(weight: u8) -> u8 {
  0       => 0
  1       => 2
  2       => 3
  3       => 8
  4       => 11
  5       => 13
  6       => 16
  7       => 17
  8       => 19
  9       => 20
  10      => 21
  11..=12 => 24
  13..=14 => 25
  15      => 26
  16      => 27
  17..=18 => 28
  19..=21 => 29
  else    => 31
}

// Takes each bit from `chosen` where `mask` has a 1, and otherwise from `other`.
pub inline fn select(mask: u8, chosen: u8, other: u8) -> u8 { (mask & chosen) | (~mask & other) }

inline fn majority(a: u8, b: u8, c: u8) -> u8 { (a & b) | (a & c) | (b & c) }

// Weighs the streets from bidders with the `near` backlogs to neighbours with the `far` ones.
pub inline fn bid(near: Backlogs, far: Backlogs, capacities: Capacities) -> Bids {
  [is_wide, is_middling, is_open] = capacities

  // This is near - far, modulo 16.
  d0 = near[0] ^ far[0]
  borrow0 = ~near[0] & far[0]
  d1 = near[1] ^ far[1] ^ borrow0
  borrow1 = majority(~near[1], far[1], borrow0)
  d2 = near[2] ^ far[2] ^ borrow1
  borrow2 = majority(~near[2], far[2], borrow1)
  d3 = near[3] ^ far[3] ^ borrow2

  g0 = ~(is_open & (d3 ^ d2))
  g1 = d2 ^ (~d1 | (d2 & ~d0))
  g2 = g1 ^ (~d0 & d1)
  g3 = g2 ^ (g0 & (g2 | d0))
  code0 = g1 ^ (~g3 & (is_middling | g1))
  g4 = (is_open ^ g3) & (d0 ^ g3)
  code1 = (g4 ^ code0) & (code0 ^ d0)
  g5 = code0 | (is_open & g3)
  code2 = g5 & (~is_middling | g4)
  code3 = g5 ^ is_wide ^ (g2 & (g5 | is_wide))
  g6 = g2 & (g1 | is_middling)
  code4 = is_wide ^ (g6 & (g3 ^ is_wide))
  [code0, code1, code2, code3, code4, g2, d3]
}

// Returns where the second bid is heavier than the first.
pub inline fn is_outbid<n>(first: [u8; n], second: [u8; n]) -> u8 {
  claim every bit in 0..8 {
    is_set(result, bit) == (code_at(second, bit) > code_at(first, bit))
  }

  var borrow = ~first[0] & second[0]
  for place in 1..5 { borrow = majority(~first[place], second[place], borrow) }
  borrow
}

// Returns the handovers that these bids are for. `near` has the bidders' backlogs.
pub inline fn offer(bids: Bids, near: Backlogs) -> Offers {
  [_, code1, code2, code3, code4, helper, d3] = bids
  g0 = ~(code2 | (helper ^ code3))
  g1 = code4 ^ g0 ^ (helper | (g0 & code4))
  [~g1 | (~g0 & code1), majority(code4, g1, code2), d3 & ~near[3]]
}

// A bid has the code of its street's weight, and its offer is the street's flow.
pub proof fn bids_follow_the_rules(
  near: Backlogs,
  far: Backlogs,
  capacities: Capacities,
  capacity: Capacity,
  bit: Bit,
) {
  require backlog_at(near, bit) <= queue_size, backlog_at(far, bit) <= queue_size
  require is_set(capacities[0], bit) == capacity_code(capacity)[0]
  require is_set(capacities[1], bit) == capacity_code(capacity)[1]
  require is_set(capacities[2], bit) == capacity_code(capacity)[2]

  claim code_at(bid(near, far, capacities), bit)
    == weight_code(handover.weight(backlog_at(near, bit), backlog_at(far, bit), capacity)) by bits
  claim flow_at(offer(bid(near, far, capacities), near), bit)
    == handover.flow(backlog_at(near, bit), backlog_at(far, bit), capacity) by bits
}

// A heavier weight has a larger code.
pub proof fn codes_keep_their_order(
  a: Backlog,
  b: Backlog,
  ab: Capacity,
  c: Backlog,
  d: Backlog,
  cd: Capacity,
) {
  claim (handover.weight(a, b, ab) < handover.weight(c, d, cd))
    == (weight_code(handover.weight(a, b, ab)) < weight_code(handover.weight(c, d, cd))) by bits
}

// Carries out each offer that's agreed, and then has each villager at a well draw. Here an offer's
// third bit is set if this villager gives. Returns the new backlogs, then who drew a bucket, and
// then who drew a second.
pub inline fn settle(backlogs: Backlogs, offers: Offers, is_agreed: u8, has_well: u8) -> [u8; 6] {
  claim every bit in 0..8 {
    before = Int(backlog_at(backlogs, bit))
    gain = Int(flow_at(offers, bit) * i8(digit(is_agreed, bit)))
    drawn = if is_set(has_well, bit) { min(queue_size - before - gain, well_rate) } else { 0 }

    // A handover takes at most half of the difference, rounded up.
    if before <= queue_size and -before - 1 <= 2 * gain <= queue_size + 1 - before {
      backlog_at([result[0], result[1], result[2], result[3]], bit) == before + gain + drawn
        and digit(result[4], bit) + digit(result[5], bit) == drawn
    }
  } by bits

  [b0, b1, b2, b3] = backlogs
  [load0, load1, gives] = offers
  g0 = b0 ^ (is_agreed & load0)
  g1 = (g0 ^ b0) & (gives ^ b0)
  g2 = g1 ^ (load1 & (g1 | is_agreed))
  g3 = ~(g2 & (b1 ^ gives))
  g4 = g2 ^ (g3 & (g1 | g2))
  g5 = b2 ^ g4
  g6 = gives ^ (b2 | (b3 ^ gives))
  draws = has_well & (~g6 | g5)
  after1 = g2 ^ b1 ^ draws
  after2 = g5 ^ (~after1 & draws)
  after0 = g0 & (~g5 | after2)
  after3 = after2 ^ (g5 | (after2 ^ g6))
  [after0, after1, after2, after3, draws, draws ^ (g0 & after3)]
}

// Has each villager beside a fire throw a bucket, if they have one. Returns the new backlogs, and
// then who threw.
pub inline fn throw(backlogs: Backlogs, is_beside_fire: u8) -> [u8; 5] {
  claim every bit in 0..8 {
    is_set(result[4], bit) == (is_set(is_beside_fire, bit) and backlog_at(backlogs, bit) > 0)
      and backlog_at([result[0], result[1], result[2], result[3]], bit) + digit(result[4], bit)
        == backlog_at(backlogs, bit)
  } by bits

  [b0, b1, b2, b3] = backlogs
  throws = is_beside_fire & (b3 | (b0 | b1 | b2))
  borrow = throws & ~b0 & ~b1
  [b0 ^ throws, b1 ^ (throws & ~b0), b2 ^ borrow, b3 ^ (borrow & ~b2), throws]
}
