// The unattended mode: a large village, whose villagers and wells are scattered at random.
import random { Rng }
import ./flags { Flags }
import ./grid { Grid }
import ./plan { Plan }
import ./roll { Roll }
import ./village { Village }

// Only one spring in this many is dug, so that water has some way to go.
const springs_per_well = 10

// Returns a village with exactly this many villagers, and bad luck to last for `ticks`.
pub fn populate(seed: u64, villagers: u32, ticks: u32) -> Village uses nothing {
  var rng = random.new(seed)
  grid = grid_for(villagers)
  layout = Plan.generate(grid, ticks, edit rng)
  springs = Roll.new(layout.springs)
  wells = springs.sample(springs.size.ceil_div(springs_per_well), edit rng).list()
  posts = choose_posts(grid, wells, villagers, edit rng)
  var village = Village.with_villagers(layout, posts, rng)
  for cell in wells {
    village.dig_well(grid.spot(cell)) catch _ { panic("each spring is sampled once") }
  }

  village
}

// Returns the cells that get a villager. The wells are manned first.
fn choose_posts(grid: Grid, wells: [Size], villagers: Size, edit rng: Rng) -> Flags {
  var others = Flags.new(grid.size())
  others.add_range(grid.first(), grid.end())
  for cell in wells { others.set(cell, false) }

  var posts = Roll.new(others).first_after_shuffle(max(villagers - wells.size, 0), edit rng)
  for cell in wells.first_items(villagers) { posts.add(cell) }
  posts
}

// Returns a nearly square grid, on which about nine crossings in ten will have a villager.
fn grid_for(villagers: u32) -> Grid {
  crossings = (Int(villagers) * 10).ceil_div(9)
  width = max(crossings.isqrt(), 3) | 1
  Grid { width, height: max(crossings.ceil_div(width), 2) }
}

test "there's room for any number of villagers" (villagers: u32) {
  grid = grid_for(villagers)
  expect grid.width * grid.height >= villagers
}

expect grid_for(u32.max_value()).width == 69_081

test "a run has the villagers that were asked for, and its wells are manned" (
  seed: u64,
  count: u8,
) {
  crew = populate(seed, count, 100).brigade
  expect crew.villagers.count() == count
  expect crew.wells.count() > 0
  for cell in 0..grid_for(count).size() {
    expect count == 0 or not crew.wells.has(cell) or crew.villagers.has(cell)
  }
}
