fn generated(seed: u32, half_width: u8, height: u8, ticks: u32) -> Plan {
  var rng = random.new(seed)
  Plan.generate(Grid { width: 3 + 2 * (half_width % 8), height: 2 + height % 12 }, ticks, edit rng)
}

// A row's last cell is next to the first of the row below, so anything there would wrap around.
test "no street or house is outside the village" (seed: u32, half_width: u8, height: u8) {
  plan = generated(seed, half_width, height, 100)
  grid = plan.grid
  for cell in 0..grid.size() {
    is_inside = grid.first() <= cell < grid.end()
    has_east = is_inside and grid.spot(cell).column < grid.width - 1
    has_south = is_inside and grid.spot(cell).row < grid.height - 1
    expect has_east or plan.streets.capacity(Street { cell, heading: :east }) == 0
    expect has_south or plan.streets.capacity(Street { cell, heading: :south }) == 0
    expect (has_east and has_south) or plan.fire.house(cell).fuel == 0
    expect is_inside or not plan.springs.has(cell)
  }

  expect plan.springs.count() > 0
}

test "a fire starts at once, and each event hits something in time" (
  seed: u32,
  half_width: u8,
  height: u8,
  ticks: u32,
) {
  plan = generated(seed, half_width, height, ticks)
  expect plan.sparks.due_by(0).size > 0 and plan.cave_ins.due_by(0).is_empty()
  for events in [plan.sparks, plan.cave_ins] {
    expect List.filled_by(events.targets.size(), index => events.tick_of(index)).is_sorted()
    expect events.due_by(max(ticks, 1)).size == events.targets.size()
  }

  for block in plan.sparks.due_by(max(ticks, 1)) { expect plan.fire.house(block).fuel > 0 }
  for number in plan.cave_ins.due_by(max(ticks, 1)) {
    expect plan.streets.capacity(Street.numbered(number)) > 0
  }
}

test "the seed decides the village" {
  expect generated(1, 4, 4, 100) == generated(1, 4, 4, 100)
  expect generated(1, 4, 4, 100) != generated(2, 4, 4, 100)
}
