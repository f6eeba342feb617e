import random
import ./deck { Deck }
import ./fire { House }
import ./game { Game }
import ./grid { Grid }
import ./helpers { game_after, square_named }
import ./plan { Plan }
import ./schedule { Schedule }

fn drawn(village: Village) -> List<Text> {
  var lines = List<Text>()
  each_labeled_line(village, (_, marks) => lines.push(plain_text(marks)))
  lines
}

test "each kind of street, crossing and house has its own mark" {
  grid = Grid { width: 7, height: 2 }
  first = grid.first()
  var layout = Plan.empty(grid)
  for i, capacity in [3, 2, 1, 0, 2, 2] {
    layout.streets.lay(Street { cell: first + i, heading: :east }, u8(capacity))
  }

  for i in 0..3 {
    layout.streets.lay(Street { cell: first + i, heading: :south }, u8(3 - i))
  }

  layout.springs.add(first)
  layout.springs.add(first + 9)
  houses = [
    House { fuel: 90, damp: 90 },
    House { fuel: 90, damp: 90, heat: 5 },
    House { fuel: 90, damp: 90 },
    House { fuel: 90, damp: 90, heat: 40 },
    House { fuel: 9, damp: 90, heat: 40 },
    House { fuel: 1, damp: 90, heat: 5 },
  ]

  for column, house in houses { layout.fire.build(first + column, house) }

  // The first caves in at tick 1, and the others at ticks 22 and 23.
  falls = List.filled(21, Street { cell: first + 5, heading: :east })
    + [Street { cell: first + 2, heading: :south }, Street { cell: first + 1, heading: :south }]
  layout.cave_ins = Schedule.new(Deck.of(falls.map(street => street.number())), 1, 23)

  var village = Village.new(layout, random.new(1))
  village.dig_well(Spot { column: 0, row: 0 })
  for column in 0..3 { village.place_villager(Spot { column, row: 0 }) }
  for _ in 0..2 { village.tick() }
  expect drawn(village) == [
    `   a   b   c   d   e   f   g`,
    `1 [3]>═1───0╌╌╌·   ·───· x ·`,
    `   ║/_\│/*\!/~\ *** *!* ...`,
    `2  ·   ·  (·)  ·   ·   ·   ·`,
  ]

  (column, row) = position(Spot { column: 2, row: 0 })
  expect drawn(village)[row].char_list()[column] == '0'
}

// The three characters to the south-east of a crossing.
fn house_on(lines: [Text], spot: Spot) -> Text {
  (column, line) = position(spot)
  lines[line + 1].pad_end(80).char_list()[column + 1..column + 4].map(char => "{char}").join("")
}

test "a house that was put out with little left to burn is marked before it catches again" {
  moves = """
    wh7 vh7 . . vg7 . . vg6 vf6 ve6 . vd6 . . vc6 . vd7 . wc8 vc8 wp6 vp6 vo6 . . vd5 . vh6 .
    vb8 vb7 vb6 .
    """
  var played = game_after(moves, seed: 188)
  d6 = square_named("d6")
  before = house_on(drawn(played.village), d6)
  played.play(:end_turn)
  expect house_on(drawn(played.village), d6) == "..."
  expect before == "~!~"
}

test "whatever state a house is in, it's marked two turns before it falls" (seed: u32) {
  var rng = random.new(seed)
  grid = Grid { width: 5, height: 3 }
  spots = List.filled_by(8, i => Spot { column: i % 4, row: i / 4 })
  var layout = Plan.empty(grid)
  for spot in spots {
    (fuel, damp) = (u8(rng.between(1, 30)), u8(rng.between(1, 40)))
    heat = if rng.chance(0.3) { u8(rng.between(1, 60)) } else { 0 }
    layout.fire.build(grid.cell(spot), House { fuel, damp, heat })
  }

  sparked: List<Size> = rng.sample(spots, 3).map(spot => grid.cell(spot))
  layout.sparks = Schedule.new(Deck.of(sparked), 1, 10)
  var village = Village.new(layout, rng)
  before = drawn(village)
  for _ in 0..2 * game.ticks_per_turn { village.tick() }
  after = drawn(village)
  for spot in spots {
    if house_on(after, spot) == "..." { expect house_on(before, spot).contains("!") }
  }
}

test "a house that the rain will save isn't marked" {
  var played = game_after(". ".repeat(game.turns - 1))
  b4 = square_named("b4")
  before = house_on(drawn(played.village), b4)
  played.play(:end_turn)
  expect (before, house_on(drawn(played.village), b4)) == ("***", "***")
}

// With no water, nothing that's marked can be saved.
test "in an idle game, every ! comes true in two turns, and every ruin had one" (seed: u64) {
  set_time_limit(120s)
  var played = Game.new(seed), maps = List<List<List<Char>>>()
  loop {
    maps.push(drawn(played.village).map(line => line.pad_end(80).char_list()))
    if played.is_over() { break }
    played.play(:end_turn)
  }

  for turn, lines in maps {
    later = maps[min(turn + 2, game.turns)]
    for row, line in lines {
      for column, mark in line {
        becomes = later[row][column]
        is_middle_of_ruin = column % 4 == 1 and becomes == '.'
        if mark == '!' { expect becomes is 'x' | '.' }
        if is_middle_of_ruin { expect mark is '!' | '.' }
      }
    }
  }
}
