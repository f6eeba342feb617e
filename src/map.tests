import random
import ./deck { Deck }
import ./fire { House }
import ./grid { Grid }
import ./plan { Plan }
import ./schedule { Schedule }

fn drawn(village: Village) -> List<Text> {
  var lines = List<Text>()
  each_labeled_line(village, (_, marks) => lines.push(plain_text(marks)))
  lines
}

test "each kind of street, crossing and house has its own mark" {
  grid = Grid { width: 7, height: 2 }
  first = grid.first()
  var layout = Plan.empty(grid)
  for i, capacity in [3, 2, 1, 0, 2, 2] {
    layout.streets.lay(Street { cell: first + i, heading: :east }, u8(capacity))
  }

  for i in 0..3 {
    layout.streets.lay(Street { cell: first + i, heading: :south }, u8(3 - i))
  }

  layout.springs.add(first)
  layout.springs.add(first + 9)
  houses = [
    House { fuel: 90, damp: 90 },
    House { fuel: 90, damp: 90, heat: 5 },
    House { fuel: 90, damp: 90 },
    House { fuel: 90, damp: 90, heat: 40 },
    House { fuel: 9, damp: 90, heat: 40 },
    House { fuel: 1, damp: 90, heat: 5 },
  ]

  for column, house in houses { layout.fire.build(first + column, house) }

  // The first caves in at tick 1, and the others at ticks 22 and 23.
  falls = List.filled(21, Street { cell: first + 5, heading: :east })
    + [Street { cell: first + 2, heading: :south }, Street { cell: first + 1, heading: :south }]
  layout.cave_ins = Schedule.new(Deck.of(falls.map(street => street.number())), 1, 23)

  var village = Village.new(layout, random.new(1))
  village.dig_well(Spot { column: 0, row: 0 })
  for column in 0..3 { village.place_villager(Spot { column, row: 0 }) }
  for _ in 0..2 { village.tick() }
  expect drawn(village) == [
    `   a   b   c   d   e   f   g`,
    `1 [3]>═1───0╌╌╌·   ·───· x ·`,
    `   ║/_\│/*\!/~\ *** *!* ...`,
    `2  ·   ·  (·)  ·   ·   ·   ·`,
  ]

  (column, row) = position(Spot { column: 2, row: 0 })
  expect drawn(village)[row].char_list()[column] == '0'
}
