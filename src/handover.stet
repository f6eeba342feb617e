// The rules for one handover, between two villagers who know only each other's backlogs.
//
// The game never runs `weight` or `flow`. It runs the gates in circuits.stet, and these two are
// what the proofs and the tests check those gates against, so they have to stay apart from them.

pub const queue_size = 8
pub const max_capacity = 3

// The buckets that one villager holds.
pub type Backlog = u8 where it <= queue_size

// The buckets that a street can carry in a tick. It's 0 if the street has fallen or was never
// built.
pub type Capacity = u8 where it <= max_capacity

pub type Weight = u8 where it <= queue_size * max_capacity

inline fn difference(a: Backlog, b: Backlog) -> Backlog { max(a, b) - min(a, b) }

// The two rules as README.md words them, which is how the claims about a village name them.
pub spec fn weight_by_rule(a: Int, b: Int, capacity: Int) -> Int {
  opaque

  claim if capacity >= 0 { result >= 0 and (result == 0) == (a == b or capacity == 0) }

  if (a - b).abs() == 1 { min(capacity, 1) } else { (a - b).abs() * capacity }
}

pub spec fn flow_by_rule(a: Int, b: Int, capacity: Int) -> Int {
  if a > b { min((a - b + 1) / 2, capacity) } else { -min((b - a + 1) / 2, capacity) }
}

// How much a handover is wanted. One that weighs 0 doesn't take place.
//
// A difference of one only swaps the two backlogs. If that weighed more on a wide street, the odd
// bucket would go back and forth there for ever, and an alley beside it would never get a turn.
pub inline fn weight(a: Backlog, b: Backlog, capacity: Capacity) -> Weight {
  claim result == weight_by_rule(a, b, capacity)
  claim (result == 0) == (a == b or capacity == 0)
  claim if (Int(a) - b).abs() > 1 { result == (Int(a) - b).abs() * capacity }
  claim if (Int(a) - b).abs() == 1 { result <= 1 }

  gap = difference(a, b)
  if gap > 1 { gap * capacity } else { min(gap, capacity) }
}

// The buckets that a handover takes from `a` to `b`, which is negative if they go the other way.
// It's half of the difference, rounded up so that even the last bucket travels, if the street can
// carry that many.
pub inline fn flow(a: Backlog, b: Backlog, capacity: Capacity) -> i8 {
  claim result == flow_by_rule(a, b, capacity)

  // Nobody is overfilled or gives what they don't have, and water never runs uphill.
  claim min(a, b) <= Int(a) - result <= max(a, b)
  claim min(a, b) <= Int(b) + result <= max(a, b)

  // The gates that carry a handover out rely on this (circuits.settle).
  claim 2 * Int(result).abs() <= (Int(a) - b).abs() + 1

  // A street carries no more than it can, so a fallen one carries nothing.
  claim Int(result).abs() <= capacity

  // Any open street carries something while the backlogs differ.
  claim (result == 0) == (a == b or capacity == 0)

  load = i8(min((difference(a, b) + 1) >> 1, capacity))
  if a > b { load } else { -load }
}

test "a wide street and a large difference both add weight" {
  expect weight(6, 2, 1) == 4 and weight(2, 6, 3) == 12 and weight(8, 0, 3) == 24
  expect weight(5, 4, 3) == weight(5, 4, 1)
}

test "a handover evens out two backlogs, as far as the street allows" {
  expect flow(6, 2, 3) == 2 and flow(2, 6, 3) == -2
  expect flow(8, 0, 1) == 1 and flow(8, 0, 3) == 3
  expect flow(1, 0, 2) == 1
}
