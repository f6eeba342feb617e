// Each of these takes what a circuit does to one lane's bytes, and says it of the lane's numbers.
part of gates

proof fn bid_in_lane(
  near: [Row; 4],
  far: [Row; 4],
  capacities: [Row; 3],
  bids: [Row; 7],
  lane: Lane,
  bit: Bit,
) {
  require every plane in 0..7 {
    bids[plane][lane]
      == circuits.bid(column(near, lane), column(far, lane), column(capacities, lane))[plane]
  }

  claim is_bid(
    number_in(bids, lane, bit),
    number_in(near, lane, bit),
    number_in(far, lane, bit),
    number_in(capacities, lane, bit),
  )

  bid_in_bytes(column(near, lane), column(far, lane), column(capacities, lane), bit)
}

spec fn number_at(bytes: [u8; 7], bit: Bit) -> u8 {
  circuits.code_at(bytes, bit) + 32 * digit(bytes[5], bit) + 64 * digit(bytes[6], bit)
}

proof fn bid_in_bytes(near: [u8; 4], far: [u8; 4], capacities: [u8; 3], bit: Bit) {
  spec number =
    digit(capacities[0], bit) + 2 * digit(capacities[1], bit) + 4 * digit(capacities[2], bit)
  spec bids = circuits.bid(near, far, capacities)
  claim is_bid(
    number_at(bids, bit),
    circuits.backlog_at(near, bit),
    circuits.backlog_at(far, bit),
    number,
  )

  (a, b, capacity) =
    (circuits.backlog_at(near, bit), circuits.backlog_at(far, bit), capacity_in(number))
  if a <= queue_size and b <= queue_size and number == capacity_number(capacity) {
    circuits.bids_follow_the_rules(near, far, capacities, u8(capacity), bit)
    offer_in_bytes(bids, near, bit)
  }
}

proof fn offer_in_bytes(bids: [u8; 7], near: [u8; 4], bit: Bit) {
  claim circuits.flow_at(circuits.offer(bids, near), bit)
    == flow_for(number_at(bids, bit), circuits.backlog_at(near, bit)) by bits
}

proof fn offer_in_lane(bids: [Row; 7], near: [Row; 4], offers: [Row; 3], lane: Lane, bit: Bit) {
  require every plane in 0..3 {
    offers[plane][lane] == circuits.offer(column(bids, lane), column(near, lane))[plane]
  }

  claim flow_in(number_in(offers, lane, bit))
    == flow_for(number_in(bids, lane, bit), number_in(near, lane, bit))

  offer_in_bytes(column(bids, lane), column(near, lane), bit)
}

proof fn outbid_in_lane<n>(
  first: [Row; n],
  second: [Row; n],
  is_outbid: Row,
  lane: Lane,
  bit: Bit,
) {
  require n >= 5, is_outbid[lane] == circuits.is_outbid(column(first, lane), column(second, lane))
  claim digit(is_outbid[lane], bit)
    == Int(number_in(second, lane, bit) % 32 > number_in(first, lane, bit) % 32)
}

proof fn pick_in_lane<n>(
  mask: Row,
  chosen: [Row; n],
  other: [Row; n],
  rows: [Row; n],
  lane: Lane,
  bit: Bit,
) {
  require every plane in 0..n {
    rows[plane][lane] == select(mask[lane], chosen[plane][lane], other[plane][lane])
  }

  claim number_in(rows, lane, bit)
    == if digit(mask[lane], bit) == 1 {
      number_in(chosen, lane, bit)
    } else {
      number_in(other, lane, bit)
    }
}

proof fn agreement_in_lane(
  choices: Choice,
  a: Choice,
  b: Choice,
  c: Choice,
  d: Choice,
  is_agreed: [Row; 1],
  lane: Lane,
  bit: Bit,
) {
  spec turn = turn_in(number_in(choices, lane, bit))
  spec theirs = by_turn(
    turn,
    number_in(a, lane, bit),
    number_in(b, lane, bit),
    number_in(c, lane, bit),
    number_in(d, lane, bit),
  )

  require is_agreed[0][lane] == agree(
    column(choices, lane),
    column(a, lane),
    column(b, lane),
    column(c, lane),
    column(d, lane),
  )

  claim number_in(is_agreed, lane, bit) == Int(turn_in(theirs) == turn)
}

proof fn settle_in_lane(
  backlogs: [Row; 4],
  offers: [Row; 3],
  is_agreed: [Row; 1],
  wells: [Row; 1],
  after: [Row; 4],
  draws: Draws,
  lane: Lane,
  bit: Bit,
) {
  spec bytes = circuits.settle(
    column(backlogs, lane),
    column(offers, lane),
    is_agreed[0][lane],
    wells[0][lane],
  )

  require after[0][lane] == bytes[0], after[1][lane] == bytes[1], after[2][lane] == bytes[2]
  require after[3][lane] == bytes[3], draws[0][lane] == bytes[4], draws[1][lane] == bytes[5]

  claim is_settled(
    number_in(backlogs, lane, bit),
    if number_in(is_agreed, lane, bit) == 1 { flow_in(number_in(offers, lane, bit)) } else { 0 },
    number_in(wells, lane, bit) == 1,
    number_in(after, lane, bit),
    digit(draws[0][lane], bit) + digit(draws[1][lane], bit),
  )
}

// Comparing two codes is comparing their weights.
pub proof fn codes_follow_weights(a: Int, b: Int, ab: Int, c: Int, d: Int, cd: Int) {
  require 0 <= a <= queue_size, 0 <= b <= queue_size, 0 <= ab <= 3
  require 0 <= c <= queue_size, 0 <= d <= queue_size, 0 <= cd <= 3
  claim (code_for(a, b, ab) < code_for(c, d, cd))
    == (weight_by_rule(a, b, ab) < weight_by_rule(c, d, cd))
}
