// The unattended mode: a large village, whose villagers and wells are scattered at random.
import random { Rng }
import ./grid { Grid }
import ./plan { Plan }
import ./village { Village }

// Only one spring in this many is dug, so that water has some way to go.
const springs_per_well = 10

// Returns a village with exactly this many villagers, and bad luck to last for `ticks`.
pub fn populate(seed: u64, villagers: u32, ticks: u32) -> Village {
  var rng = random.new(seed)
  grid = grid_for(villagers)
  layout = Plan.generate(grid, ticks, edit rng)
  cells = List.filled_by(grid.width * grid.height, i => grid.first() + i)
  springs = cells.filter(cell => layout.has_spring[cell])
  wells = rng.sample(springs, springs.size.ceil_div(springs_per_well))

  // The wells are manned first.
  is_well = Set.of(wells)
  var others = cells.filter(cell => not is_well.has(cell))
  rng.shuffle(edit others)
  posts = wells + others

  var village = Village.new(layout, rng)
  for cell in wells {
    village.dig_well(grid.spot(cell)) catch _ { panic("each spring is sampled once") }
  }

  for cell in posts[..villagers] {
    village.place_villager(grid.spot(cell)) catch _ { panic("each crossing is listed once") }
  }

  village
}

// Returns a nearly square grid, on which about nine crossings in ten will have a villager.
fn grid_for(villagers: u32) -> Grid {
  crossings = (Int(villagers) * 10).ceil_div(9)
  width = max(crossings.isqrt(), 3) | 1
  Grid { width, height: max(crossings.ceil_div(width), 2) }
}

test "there's room for any number of villagers" (villagers: u32) {
  grid = grid_for(villagers)
  expect grid.width * grid.height >= villagers
}

expect grid_for(u32.max_value()).width == 69_081

test "it has the villagers that were asked for, and the wells are manned" (seed: u64, count: u8) {
  crew = populate(seed, count, 100).brigade
  expect crew.has_villager.count(is_there => is_there) == count
  expect crew.has_well.has(true)
  for cell, has_well in crew.has_well {
    expect count == 0 or not has_well or crew.has_villager[cell]
  }
}
