import ./comparison { expect_same }
import ./plain { Model }

// `ticks` is how long the bad luck is spread over.
fn compare_unattended(seed: u64, villagers: u32, ticks: u32, ticks_to_run: Int) {
  var village = populate(seed, villagers, ticks)
  var plain = Model.generate(grid_for(villagers), ticks, random.new(seed))
  plain.populate(villagers)
  for _ in 0..ticks_to_run {
    village.tick()
    plain.tick()
  }

  expect_same(village, plain)
}

test "an unattended run ends as the plain version's does" (seed: u64, villagers: u8, ticks: u8) {
  set_time_limit(120s)
  compare_unattended(seed, villagers, ticks, ticks)
}

test "a large or a long unattended run starts as the plain version's does" {
  set_time_limit(120s)
  compare_unattended(1, 2030, each(0, 10_000, u32.max_value()), 20)
}
