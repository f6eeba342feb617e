// The unattended mode: a large village, whose villagers and wells are scattered at random.
import random { Rng }
import ./deck { Deck }
import ./flags { Flags }
import ./grid { Grid }
import ./plan { Plan }
import ./village { Village }

// Only one spring in this many is dug, so that water has some way to go.
const springs_per_well = 10

// Returns a village with exactly this many villagers, and bad luck to last for `ticks`.
pub fn populate(seed: u64, villagers: u32, ticks: u32) -> Village {
  var rng = random.new(seed)
  grid = grid_for(villagers)
  layout = Plan.generate(grid, ticks, edit rng)
  wells = choose_wells(layout, edit rng)

  // The wells are manned first.
  var is_well = Flags.new(grid.size())
  for index in 0..wells.size { is_well.add(wells.card(index)) }
  var others = Deck.of_those_in(grid.first(), grid.end(), cell => not is_well.has(cell))
  at_wells = min(wells.size, villagers)
  others.shuffle_from(villagers - at_wells, edit rng)

  var village = Village.new(layout, rng)
  for index in 0..wells.size {
    village.dig_well(grid.spot(wells.card(index))) catch _ { panic("each spring is sampled once") }
  }

  for index in 0..Int(villagers) {
    cell = if index < at_wells { wells.card(index) } else { others.card(index - at_wells) }
    village.place_villager(grid.spot(cell)) catch _ { panic("each crossing is listed once") }
  }

  village
}

fn choose_wells(layout: Plan, edit rng: Rng) -> Deck {
  grid = layout.grid
  springs = Deck.of_those_in(grid.first(), grid.end(), cell => layout.springs.has(cell))
  count = springs.size.ceil_div(springs_per_well)
  springs.sample(count, edit rng)
}

// Returns a nearly square grid, on which about nine crossings in ten will have a villager.
fn grid_for(villagers: u32) -> Grid {
  crossings = (Int(villagers) * 10).ceil_div(9)
  width = max(crossings.isqrt(), 3) | 1
  Grid { width, height: max(crossings.ceil_div(width), 2) }
}

test "there's room for any number of villagers" (villagers: u32) {
  grid = grid_for(villagers)
  expect grid.width * grid.height >= villagers
}

expect grid_for(u32.max_value()).width == 69_081

test "it has the villagers that were asked for, and the wells are manned" (seed: u64, count: u8) {
  crew = populate(seed, count, 100).brigade
  expect crew.has_villager.count(is_there => is_there) == count
  expect crew.has_well.has(true)
  for cell, has_well in crew.has_well {
    expect count == 0 or not has_well or crew.has_villager[cell]
  }
}
