// What a round has to do, for one villager at a time. These are asked of the queues before the
// round, and round.stet is proved to do just what they say.
part of queues

// What the street in this direction can carry, from either of its ends.
pub spec fn Queues.room_toward(self, crossing: Int, direction: Direction) -> Int {
  @capacity_of(
    if colour_of(crossing) == red { crossing } else { @partner(crossing, direction) },
    direction,
  )
}

pub spec fn Queues.weight_toward(self, crossing: Int, direction: Direction) -> Int {
  opaque

  claim result >= 0 and (0 <= crossing < @strips.room() or result == 0)

  weight_by_rule(
    @backlog_of(crossing),
    @backlog_of(@partner(crossing, direction)),
    @room_toward(crossing, direction),
  )
}

// The buckets that a villager would give if the street won, which are negative if they'd take them.
pub spec fn Queues.offer_toward(self, crossing: Int, direction: Direction) -> Int {
  opaque

  claim result.abs() <= @room_toward(crossing, direction)

  flow_by_rule(
    @backlog_of(crossing),
    @backlog_of(@partner(crossing, direction)),
    @room_toward(crossing, direction),
  )
}

spec fn first_highest(a: Int, b: Int, c: Int, d: Int) -> Direction {
  if a >= b and a >= c and a >= d {
    0
  } else if b >= c and b >= d {
    1
  } else if c >= d {
    2
  } else {
    3
  }
}

// A villager picks their heaviest street. This is where it comes in the round's order.
pub spec fn Queues.turn_of(self, crossing: Int) -> Direction {
  opaque

  claim 0 <= crossing < @strips.room() or result == 0

  first_highest(
    @weight_toward(crossing, @order[0]),
    @weight_toward(crossing, @order[1]),
    @weight_toward(crossing, @order[2]),
    @weight_toward(crossing, @order[3]),
  )
}

pub spec fn Queues.pick_of(self, crossing: Int) -> Direction { @order[@turn_of(crossing)] }

// A street carries buckets only if the villagers at both of its ends pick it.
pub spec fn Queues.gift_toward(self, crossing: Int, direction: Direction) -> Int {
  opaque

  claim result == 0 or result == @offer_toward(crossing, direction)

  is_agreed =
    @pick_of(crossing) == direction and @pick_of(@partner(crossing, direction)) == direction
  if is_agreed { @offer_toward(crossing, direction) } else { 0 }
}

// The buckets that a villager gives on all four streets.
pub spec fn Queues.given_by(self, crossing: Int) -> Int {
  @gift_toward(crossing, east)
    + @gift_toward(crossing, west)
    + @gift_toward(crossing, south)
    + @gift_toward(crossing, north)
}

pub spec fn Queues.drawn_by(self, crossing: Int) -> Int {
  opaque
  if @has_well(crossing) { draw_for(@backlog_of(crossing) - @given_by(crossing)) } else { 0 }
}

// A villager's backlog after the round.
pub spec fn Queues.outcome_of(self, crossing: Int) -> Int {
  opaque

  claim 0 <= result <= queue_size and (0 <= crossing < @strips.room() or result == 0) by {
    one_street_gives(self, crossing)
    unfold @drawn_by(crossing)
    unfold @has_well(crossing)
  }

  @backlog_of(crossing) - @given_by(crossing) + @drawn_by(crossing)
}

// Only the street that a villager picks carries anything, and at most half of what could move.
pub proof fn one_street_gives(queues: Queues, crossing: Int) {
  spec pick = queues.pick_of(crossing)
  spec backlog = queues.backlog_of(crossing)
  claim every direction in 0..4 {
    direction == pick or queues.gift_toward(crossing, direction) == 0
  }

  claim queues.given_by(crossing) == queues.gift_toward(crossing, pick)
  claim backlog - queue_size - 1 <= 2 * queues.given_by(crossing) <= backlog + 1
}

// A street looks the same from both ends, so what one villager gives is what the other gets.
pub proof fn both_ends_agree(queues: Queues, crossing: Int, direction: Direction) {
  spec partner = queues.partner(crossing, direction)
  claim queues.partner(partner, direction) == crossing
    and colour_of(partner) == 1 - colour_of(crossing)
  claim queues.weight_toward(partner, direction) == queues.weight_toward(crossing, direction)
  claim queues.offer_toward(partner, direction) == -queues.offer_toward(crossing, direction)
  claim queues.gift_toward(partner, direction) == -queues.gift_toward(crossing, direction)
}

pub spec fn Queues.total(self) -> Int {
  opaque
  range_list(0, @strips.room()).sum(crossing => @backlog_of(crossing))
}

pub spec fn Queues.total_drawn(self) -> Int {
  opaque
  range_list(0, @strips.room()).sum(crossing => @drawn_by(crossing))
}

// Handovers neither make buckets nor lose them.
proof fn round_keeps_buckets(before: Queues, after: Queues) {
  require after.strips == before.strips
  require every crossing in 0..before.strips.room() {
    after.backlog_of(crossing) == before.outcome_of(crossing)
  }

  claim after.total() == before.total() + before.total_drawn()

  room = before.strips.room()
  totals_differ_by_gifts(before, after, room)
  gifts_cancel(before, east)
  gifts_cancel(before, west)
  gifts_cancel(before, south)
  gifts_cancel(before, north)
}

// What the crossings before `end` give in one direction.
spec fn Queues.gifts_before(self, direction: Direction, end: Int) -> Int {
  decreases max(end, 0)

  if end <= 0 {
    0
  } else {
    @gifts_before(direction, end - 1) + @gift_toward(end - 1, direction)
  }
}

spec fn Queues.red_gift(self, crossing: Int, direction: Direction) -> Int {
  if colour_of(crossing) == red { @gift_toward(crossing, direction) } else { 0 }
}

spec fn Queues.red_gifts_before(self, direction: Direction, end: Int) -> Int {
  decreases max(end, 0)

  if end <= 0 {
    0
  } else {
    @red_gifts_before(direction, end - 1) + @red_gift(end - 1, direction)
  }
}

proof fn totals_differ_by_gifts(before: Queues, after: Queues, end: Int) {
  require 0 <= end <= before.strips.room()
  require every crossing in 0..before.strips.room() {
    after.backlog_of(crossing) == before.outcome_of(crossing)
  }

  decreases end
  claim range_list(0, end).sum(crossing => after.backlog_of(crossing))
    == range_list(0, end).sum(crossing => before.backlog_of(crossing))
      + range_list(0, end).sum(crossing => before.drawn_by(crossing))
      - before.gifts_before(east, end)
      - before.gifts_before(west, end)
      - before.gifts_before(south, end)
      - before.gifts_before(north, end)

  if end > 0 {
    totals_differ_by_gifts(before, after, end - 1)
    unfold before.outcome_of(end - 1)
  }
}

proof fn gifts_cancel(queues: Queues, direction: Direction) {
  claim queues.gifts_before(direction, queues.strips.room()) == 0

  room = queues.strips.room()
  distance = queues.partner(0, direction)
  black_gifts_trail(queues, direction, room)
  no_red_gifts(queues, direction, 0, max(-distance, 0))
  no_red_gifts(queues, direction, min(room, room - distance), max(room, room - distance))
}

// A black villager gets what the red one at a fixed distance gives.
proof fn black_gifts_trail(queues: Queues, direction: Direction, end: Int) {
  spec distance = queues.partner(0, direction)

  require end >= 0
  decreases end

  claim queues.gifts_before(direction, end)
    == queues.red_gifts_before(direction, end)
      - queues.red_gifts_before(direction, end - distance)
      + queues.red_gifts_before(direction, -distance)

  if end > 0 {
    black_gifts_trail(queues, direction, end - 1)

    // This is why the gifts cancel: each is counted once from each end, with opposite signs.
    both_ends_agree(queues, end - 1, direction)
  }
}

// Nothing is given from or to beyond the crossings.
proof fn no_red_gifts(queues: Queues, direction: Direction, start: Int, end: Int) {
  spec distance = queues.partner(0, direction)

  require start <= end
  require end <= max(-distance, 0)
    or start >= min(queues.strips.room(), queues.strips.room() - distance)
  decreases end - start

  claim queues.red_gifts_before(direction, end) == queues.red_gifts_before(direction, start)

  if start < end { no_red_gifts(queues, direction, start, end - 1) }
}
