fn bits_of(backlog: u8) -> Backlogs {
  [digit(backlog, 0), digit(backlog, 1), digit(backlog, 2), digit(backlog, 3)]
}

fn bid_for(near: Backlog, far: Backlog, capacity: Capacity) -> Bids {
  [is_wide, is_middling, is_open] = capacity_code(capacity)
  bid(bits_of(near), bits_of(far), [u8(is_wide), u8(is_middling), u8(is_open)])
}

test "every handover moves the buckets that its rule says, and a well tops them up" {
  (near, far, capacity) = (u8(each(0..=8)), u8(each(0..=8)), u8(each(0..=3)))
  offers = offer(bid_for(near, far, capacity), bits_of(near))
  for is_agreed in 0..2 {
    for has_well in 0..2 {
      [b0, b1, b2, b3, draws, draws_again] =
        settle(bits_of(far), offers, u8(is_agreed), u8(has_well))
      held = far + is_agreed * handover.flow(near, far, capacity)
      after = min(held + 2 * has_well, 8)
      expect backlog_at([b0, b1, b2, b3], 0) == after
      expect digit(draws, 0) + digit(draws_again, 0) == after - held
    }
  }
}

test "of any two streets at a crossing, the heavier one has the higher bid" {
  (near, far, capacity) = (u8(each(0..=8)), u8(each(0..=8)), u8(each(0..=3)))
  for other in 0..36 {
    (other_far, other_capacity) = (u8(other / 4), u8(other % 4))
    outbid = is_outbid(bid_for(near, far, capacity), bid_for(near, other_far, other_capacity))
    expect is_set(outbid, 0)
      == (handover.weight(near, other_far, other_capacity) > handover.weight(near, far, capacity))
  }
}

test "a throw takes one bucket from anyone who has one" {
  backlog = u8(each(0..=8))
  [b0, b1, b2, b3, throws] = throw(bits_of(backlog), 1)
  expect backlog_at([b0, b1, b2, b3], 0) == backlog.saturating_sub(1) and throws == u8(backlog > 0)
}
