import ./deck { Deck }
import ./fire { House }
import ./grid { Heading }

// A ring of lanes around a 7 by 4 village. The well is at the top left. The fire is at the top
// right, and water reaches it in 5 streets along the top, or in 11 the long way around.
const ring = Grid { width: 7, height: 4 }
const house_spot = Spot { column: 5, row: 0 }
const short_cut = Street { cell: ring.first() + 2, heading: :east }
const long_way = Street { cell: ring.first() + ring.width, heading: :south }

fn ring_plan(falls: [Street], tick: u32) -> Plan {
  cave_ins = Schedule.new(Deck.of(falls.map(street => street.number())), tick, 0)
  var layout = Plan { ..Plan.empty(ring), cave_ins }
  for cell in ring.first()..ring.end() {
    spot = ring.spot(cell)
    (is_on_row, is_on_column) = (spot.row is 0 | 3, spot.column is 0 | 6)
    if is_on_row and spot.column < 6 { layout.streets.lay(Street { cell, heading: :east }, 2) }
    if is_on_column and spot.row < 3 { layout.streets.lay(Street { cell, heading: :south }, 2) }
  }

  layout.springs.add(ring.first())
  layout.fire.build(ring.cell(house_spot), House { fuel: 250, damp: 1, heat: 60 })
  layout
}

fn ring_village(falls: [Street], tick: u32 = 1) -> Village {
  var village = Village.new(ring_plan(falls, tick), random.new(1))
  for spot in ring.cells().map(cell => ring.spot(cell)) {
    if spot.row is 0 | 3 or spot.column is 0 | 6 { village.place_villager(spot) }
  }

  village.dig_well(Spot { column: 0, row: 0 })
  village
}

fn ticks_to_douse(fallen: [Street]) -> Int? {
  var village = ring_village(fallen)
  for tick in 1..=240 {
    village.tick()
    if village.fire.doused > 0 { return tick }
  }

  none
}

test "water goes the long way around a fallen street, more slowly, and stops if there's no way" {
  direct = ticks_to_douse([]) else panic("the short cut didn't deliver")
  detour = ticks_to_douse([short_cut]) else panic("the detour didn't deliver")
  expect direct < detour
  expect ticks_to_douse([short_cut, long_way]) is none
}

test "a cave-in is seen coming, and falls in its tick" {
  var village = ring_village([short_cut], tick: 3)
  expect village.cave_ins_within(3) == Set.of([short_cut]) and village.cave_ins_within(2).is_empty()
  for expected in [false, false, true] {
    village.tick()
    expect village.has_fallen(short_cut) == expected
  }

  expect village.damage() == Damage { houses: 1, ruins: 0, burning: 1, fallen_streets: 1 }
}

test "a house that burns down takes one of its streets with it" {
  grid = Grid { width: 3, height: 2 }
  var layout = Plan.empty(grid)
  layout.fire.build(grid.first(), House { fuel: 1, damp: 0, heat: 1 })
  for street in grid.streets_around(grid.first()) { layout.streets.lay(street, 1) }
  var village = Village.new(layout, random.new(1))
  village.tick()
  expect village.damage() == Damage { houses: 1, ruins: 1, burning: 0, fallen_streets: 1 }
}

test "a placement that can't be made is refused" {
  var village = ring_village([])
  expect village.place_villager(Spot { column: 7, row: 0 }) fails :outside
  expect village.dig_well(Spot { column: 0, row: -1 }) fails :outside
  expect village.place_villager(Spot { column: 1, row: 0 }) fails :occupied
  expect village.dig_well(Spot { column: 1, row: 0 }) fails :no_spring
  expect village.dig_well(Spot { column: 0, row: 0 }) fails :already_dug
}

test "a walk that can't be made is refused" {
  var village = ring_village([])
  (corner, green) = (Spot { column: 0, row: 0 }, Spot { column: 1, row: 1 })
  expect village.send_villager(corner, Spot { column: 7, row: 0 }) fails :outside
  expect village.send_villager(Spot { column: 0, row: -1 }, green) fails :outside
  expect village.send_villager(green, corner) fails :nobody
  expect village.send_villager(corner, corner) fails :occupied
  expect village.send_villager(corner, Spot { column: 6, row: 3 }) fails :occupied
  expect village.send_villager(corner, green) fails :no_way
}

test "a walk may pass other villagers, and goes 6 streets at most" {
  grid = Grid { width: 9, height: 2 }
  var layout = Plan.empty(grid)
  for i in 0..8 {
    layout.streets.lay(Street { cell: grid.first() + i, heading: :east }, u8(1 + i % 3))
  }

  var village = Village.new(layout, random.new(1))
  spots = List.filled_by(9, column => Spot { column, row: 0 })
  for spot in spots[..2] { village.place_villager(spot) }

  expect village.send_villager(spots[0], spots[7]) fails :too_far
  village.send_villager(spots[0], spots[6])
  expect spots.filter(spot => village.has_villager(spot)) == [spots[1], spots[6]]
}

// The ring with just one villager, who has stood at the well for `ticks`.
fn lone_villager(fallen: [Street], ticks: Int) -> Village {
  var village = Village.new(ring_plan(fallen, tick: 0), random.new(1))
  village.place_villager(Spot { column: 0, row: 0 })
  village.dig_well(Spot { column: 0, row: 0 })
  for _ in 0..ticks { village.tick() }
  village
}

test "a villager with buckets doesn't climb, but may go as far as the rubble" {
  (well, near, beyond) =
    (Spot { column: 0, row: 0 }, Spot { column: 2, row: 0 }, Spot { column: 3, row: 0 })
  out_of_reach = Spot { column: 5, row: 0 }  // With the climb, this counts 7.
  var empty_handed = lone_villager([short_cut, long_way], ticks: 0)
  empty_handed.send_villager(well, beyond)

  var with_detour = lone_villager([short_cut], ticks: 1)
  expect with_detour.send_villager(well, beyond) fails :has_buckets
  expect with_detour.send_villager(well, out_of_reach) fails :too_far

  var walled_in = lone_villager([short_cut, long_way], ticks: 1)
  expect walled_in.send_villager(well, beyond) fails :has_buckets
  expect walled_in.send_villager(well, out_of_reach) fails :no_way
  walled_in.send_villager(well, near)
  expect walled_in.brigade.backlog(ring.cell(near)) == 2
}

test "a bucket isn't handed over or thrown in the tick in which it arrives" {
  grid = Grid { width: 3, height: 2 }
  var layout = Plan.empty(grid)
  layout.streets.lay(Street { cell: grid.first(), heading: :east }, 3)
  layout.springs.add(grid.first())
  layout.fire.build(grid.first() + 1, House { fuel: 99, damp: 0, heat: 60 })
  var village = Village.new(layout, random.new(1))
  village.dig_well(Spot { column: 0, row: 0 })
  for column in 0..2 { village.place_villager(Spot { column, row: 0 }) }

  // These are the two backlogs and the buckets thrown, after each tick.
  for expected in [(2, 0, 0), (3, 1, 0), (3, 2, 1)] {
    village.tick()
    (crew, first) = (village.brigade, grid.first())
    expect (Int(crew.backlog(first)), Int(crew.backlog(first + 1)), crew.ledger.thrown) == expected
  }
}

// Checks a tick against the spec's rules, by looking only at the village before and after it.
fn expect_rules_kept(before: Village, after: Village) {
  grid = after.grid
  ledger = after.brigade.ledger
  expect ledger.drawn == after.brigade.held() + ledger.thrown + ledger.lost
  if ledger.lost > before.brigade.ledger.lost {
    expect after.damage().fallen_streets > before.damage().fallen_streets
  }

  expect ledger.thrown - before.brigade.ledger.thrown == after.brigade.hits().size
  for block in after.brigade.hits() { expect before.fire.house(block).heat > 0 }

  var given = List.filled(grid.size(), 0), handovers = List.filled(grid.size(), 0)
  for cell in grid.first()..grid.end() {
    for heading in Heading.all {
      street = Street { cell, heading }
      flow = after.brigade.flow(street)
      is_down = after.has_fallen(street)
      expect after.brigade.capacity(street)
        == if is_down { 0 } else { before.brigade.capacity(street) }
      expect is_down or not before.has_fallen(street)
      expect flow.abs() <= after.brigade.capacity(street)
      if flow == 0 { continue }
      given[if flow > 0 { cell } else { grid.far_end(street) }] += flow.abs()
      for end in [cell, grid.far_end(street)] { handovers[end] += 1 }
    }
  }

  var thrown = 0, lost = 0
  for cell in grid.first()..grid.end() {
    blocks = [cell - grid.width - 1, cell - grid.width, cell - 1, cell]
    held = Int(before.brigade.backlog(cell))
    throws = Int(held > 0 and blocks.any(block => before.fire.house(block).heat > 0))
    thrown += throws
    if grid.streets_at(cell)
        .any(street => after.has_fallen(street) and not before.has_fallen(street)) {
      lost += held - throws
      expect given[cell] == 0
    }

    expect after.brigade.backlog(cell) <= if after.brigade.villagers.has(cell) { 8 } else { 0 }
    expect handovers[cell] <= 1 and given[cell] + throws <= held
  }

  expect ledger.thrown == before.brigade.ledger.thrown + thrown
  expect ledger.lost == before.brigade.ledger.lost + lost
}

test "every tick of a burning village keeps the rules" (seed: u32) {
  set_time_limit(120s)
  var rng = random.new(seed)
  grid = Grid { width: 3 + 2 * rng.below(3), height: 2 + rng.below(5) }
  layout = Plan.generate(grid, 100, edit rng)
  var village = Village.new(layout, random.stream(seed, 1))
  density = 0.5 + rng.float()
  for cell in grid.first()..grid.end() {
    if rng.chance(density) { village.place_villager(grid.spot(cell)) }
    if layout.springs.has(cell) { village.dig_well(grid.spot(cell)) }
  }

  for _ in 0..100 {
    before = copy village
    village.tick()
    expect_rules_kept(before, village)
  }
}

// A line runs from a well to two fires, and a branch leaves it at the first crossing.
test "a branch goes dry beside a busy line that's wider, and not beside any other" {
  (line, branch) = (u8(each(1..4)), u8(each(1..4)))
  grid = Grid { width: 5, height: 2 }
  (well, fork) = (grid.first(), grid.first() + 1)
  var layout = Plan.empty(grid)
  for cell in well..well + 3 { layout.streets.lay(Street { cell, heading: :east }, line) }
  layout.streets.lay(Street { cell: fork, heading: :south }, branch)
  layout.springs.add(well)
  for block in [fork + 1, fork + 2] {
    layout.fire.build(block, House { fuel: 99, damp: 0, heat: 60 })
  }

  var village = Village.new(layout, random.new(1))
  village.dig_well(grid.spot(well))
  for cell in [well, fork, fork + 1, fork + 2, fork + grid.width] {
    village.place_villager(grid.spot(cell))
  }

  for _ in 0..30 { village.tick() }
  expect (village.brigade.backlog(fork + grid.width) == 0) == (branch < line)
}
