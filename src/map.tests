import random
import ./fire { House }
import ./grid { Grid }
import ./plan { Event, Plan }

fn drawn(village: Village) -> List<Text> {
  var lines = List<Text>()
  each_labeled_line(village, (_, marks) => lines.push(plain_text(marks)))
  lines
}

test "each kind of street, crossing and house has its own mark" {
  grid = Grid { width: 7, height: 2 }
  first = grid.first()
  var layout = Plan.empty(grid)
  layout.east[first..first + 6].copy_from([3, 2, 1, 0, 2, 2])
  layout.south[first..first + 3].copy_from([3, 2, 1])
  layout.has_spring[first] = true
  layout.has_spring[first + 9] = true
  houses = [
    House { fuel: 90, damp: 90 },
    House { fuel: 90, damp: 90, heat: 5 },
    House { fuel: 90, damp: 90 },
    House { fuel: 90, damp: 90, heat: 40 },
    House { fuel: 9, damp: 90, heat: 40 },
    House { fuel: 1, damp: 90, heat: 5 },
  ]

  for column, house in houses { layout.fire.build(first + column, house) }
  layout.events = [
    Event { tick: 1, hazard: :cave_in(Street { cell: first + 5, heading: :east }) },
    Event { tick: 22, hazard: :cave_in(Street { cell: first + 2, heading: :south }) },
    Event { tick: 23, hazard: :cave_in(Street { cell: first + 1, heading: :south }) },
  ]

  var village = Village.new(layout, random.new(1))
  village.dig_well(Spot { column: 0, row: 0 })
  for column in 0..3 { village.place_villager(Spot { column, row: 0 }) }
  for _ in 0..2 { village.tick() }
  expect drawn(village) == [
    `   a   b   c   d   e   f   g`,
    `1 [3]>═1───0╌╌╌·   ·───· x ·`,
    `   ║/_\│/*\!/~\ *** *!* ...`,
    `2  ·   ·  (·)  ·   ·   ·   ·`,
  ]

  (column, row) = position(Spot { column: 2, row: 0 })
  expect drawn(village)[row].char_list()[column] == '0'
}
