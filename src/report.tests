import random
import ./fire { House }
import ./grid { Grid, Spot }
import ./helpers { game_after, square_named }
import ./plan { Plan }

fn line_for(village: Village, name: Str) -> Text { crossing(village, square_named(name)) }

test "a crossing's line gives the shortest unbroken line of villagers to a manned well" {
  (moves, expected) = each(
    ("wk7", "k7: nobody."),
    ("vk7", "k7: 0 buckets, cut off."),
    ("wk7 vk7 .", "k7: 8 buckets, at a well."),
    ("wk7 vl7", "l7: 0 buckets, cut off."),
    ("wk7 vk7 vm7", "m7: 0 buckets, cut off."),
    ("wk7 vk7 vl7", "l7: 0 buckets, 1 street from a well."),
    ("we3 ve3 vf3 vg3", "g3: 0 buckets, 2 streets from a well."),
    ("we3 ve3 vf3 vg3 vh3 wi3 vi3", "h3: 0 buckets, 1 street from a well."),
    ("we3 ve3 ve4 vf4 vg4 vg3", "g3: 0 buckets, 4 streets from a well."),
    // The street from c3 to d3 has fallen by then.
    ("we3 ve3 vd3 vc3 . . . . . .", "c3: 0 buckets, cut off."),
  )
  expect line_for(game_after(moves).village, expected[..2]) == expected
}

test "a crossing's line gives the hottest fire beside it, or the first of two that are as hot" {
  grid = Grid { width: 5, height: 2 }
  var layout = Plan.empty(grid)
  for i, (fuel, heat) in [(1, 20), (90, 35), (70, 35)] {
    layout.fire.build(grid.first() + i, House { fuel: u8(fuel), damp: 0, heat: u8(heat) })
  }

  var village = Village.new(layout, random.new(1))
  village.place_villager(Spot { column: 1, row: 0 })
  expect ["a1", "b1", "c2", "d2", "e1"].map(name => line_for(village, name)) == [
    "a1: nobody. Fire: heat 20, 1 tick left.",
    "b1: 0 buckets, cut off. Fire: heat 35, 90 ticks left.",
    "c2: nobody. Fire: heat 35, 90 ticks left.",
    "d2: nobody. Fire: heat 35, 70 ticks left.",
    "e1: nobody.",
  ]
}
