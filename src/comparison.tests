// Compares whole villages with the plain version (plain.tests), after every tick and walk.
import random
import ./grid { Grid, Heading, Street }
import ./plain { Model, ModelCell }
import ./plan { Plan }
import ./refusal { Refusal }
import ./village { Village }

fn plain_cell(village: Village, cell: Int) -> ModelCell {
  (crew, house) = (village.brigade, village.fire.house(cell))
  var plain = ModelCell {
    has_spring: village.springs.has(cell),
    has_well: crew.wells.has(cell),
    has_villager: crew.villagers.has(cell),
    backlog: crew.backlog(cell),
    was_built: house.fuel > 0 or village.fire.is_ruin(cell),
    fuel: house.fuel,
    damp: house.damp,
    heat: house.heat,
  }

  for heading in Heading.all {
    street = Street { cell, heading }
    plain.has_fallen[Int(heading)] = village.has_fallen(street)
    plain.capacity[Int(heading)] = crew.capacity(street)
    plain.flow[Int(heading)] = crew.flow(street)
  }

  plain
}

pub fn expect_same(village: Village, plain: Model) {
  grid = village.grid
  for cell in grid.first()..grid.end() { expect plain_cell(village, cell) == plain.cells[cell] }
  ledger = village.brigade.ledger
  expect (ledger.drawn, ledger.thrown, ledger.lost) == (plain.drawn, plain.thrown, plain.lost)
  expect village.fire.doused == plain.doused
}

// Every spring has a well, so that there's water all over.
fn compare_each_tick(grid: Grid, seed: u32, ticks: u32, walks_per_tick: Int = 0) {
  var rng = random.new(seed), placing = random.stream(seed, 1)
  var plain = Model.generate(grid, ticks, rng)
  layout = Plan.generate(grid, ticks, edit rng)
  var village = Village.new(layout, rng)
  for cell in grid.first()..grid.end() {
    edit site = plain.cells[cell]
    (site.has_villager, site.has_well) = (placing.chance(0.9), site.has_spring)
    if site.has_villager { village.place_villager(grid.spot(cell)) }
    if site.has_well { village.dig_well(grid.spot(cell)) }
  }

  for _ in 0..ticks {
    village.tick()
    plain.tick()
    for _ in 0..walks_per_tick {
      from = placing.between(grid.first(), grid.end() - 1)
      to = placing.between(grid.first(), grid.end() - 1)
      var refusal: Refusal? = none
      village.send_villager(grid.spot(from), grid.spot(to)) catch e { refusal = e }
      expect (refusal is some(:has_buckets)) == plain.is_stopped_by_buckets(from, to)
      expect (refusal is none) == plain.send(from, to)
    }

    expect_same(village, plain)
  }
}

test "every tick of a village of any shape is the plain version's" (seed: u32) {
  set_time_limit(120s)
  var rng = random.new(seed)
  compare_each_tick(Grid { width: 3 + 2 * rng.below(8), height: 2 + rng.below(12) }, seed, 120)
}

test "every tick of a very wide or a very tall village is the plain version's" {
  set_time_limit(120s)
  (width, height) = each((3, 400), (127, 9), (129, 9), (301, 3), (1031, 2))
  compare_each_tick(Grid { width, height }, 1, 30)
}

test "every tick and walk of a village whose villagers are sent about is the plain version's" (
  seed: u32,
) {
  set_time_limit(120s)
  compare_each_tick(Grid { width: 9, height: 6 }, seed, 80, walks_per_tick: 5)
}
