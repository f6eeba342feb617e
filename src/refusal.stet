// Every reason for which a move can be refused, in the words that the player sees.

pub table Refusal  | message: Str {
  // Any move
  unreadable       | "a move is like vc4, wc4, mc4f6 or a period"
  game_over        | "the game is over"
  outside          | "that's outside the village"
  // Placing a villager, or sending one
  occupied         | "a villager is already there"
  // Placing a villager
  no_villager_left | "no villager is free this turn"
  // Digging a well
  no_well_left     | "no well can be dug this turn"
  no_spring        | "a well can only be dug at a spring"
  already_dug      | "a well is already there"
  // Sending a villager
  no_walk_left     | "no walk is left this turn"
  nobody           | "no villager is there to send"
  just_arrived     | "that villager has only just arrived"
  has_buckets      | "buckets can't be carried over rubble"
  no_way           | "no street leads there"
  too_far          | "that's too far to walk"
}

test "a player can tell each refusal from every other by its message" {
  refusal = each(Refusal.all)
  expect Refusal.all.filter(other => other.message == refusal.message) == [refusal]
}
