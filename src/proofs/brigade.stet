// How the queues, which know crossings and directions, stand for the village's cells and streets.
part of brigade

spec fn is_laid_out(grid: Grid, queues: Queues) -> Bool {
  queues.strips == Strips.of(grid)
    and queues.half_width == grid.width / 2
    and grid.end() - grid.first() <= queues.strips.room()
}

spec fn class_of(street: Street) -> Direction { 2 * Int(street.heading) + colour_of(street.cell) }

spec fn red_end_of(grid: Grid, street: Street) -> Int {
  length = if street.heading is :east { 1 } else { grid.width }
  street.cell - grid.first() + if colour_of(street.cell) == red { 0 } else { length }
}

type Crossing = Int where 0 <= it <= 1 << 40

// The street that leaves a red crossing in a direction.
spec fn street_toward(grid: Grid, crossing: Crossing, direction: Direction) -> Street {
  back = if direction == 1 { 1 } else if direction == 3 { grid.width } else { 0 }
  Street {
    cell: grid.first() + crossing - back,
    heading: if direction < 2 { :east } else { :south },
  }
}

spec fn usable_toward(
  grid: Grid,
  streets: Streets,
  villagers: Flags,
  crossing: Crossing,
  direction: Direction,
) -> Int {
  if colour_of(crossing) == red {
    usable(grid, streets, villagers, street_toward(grid, crossing, direction))
  } else {
    0
  }
}

spec fn is_connected_before(
  grid: Grid,
  streets: Streets,
  villagers: Flags,
  queues: Queues,
  end: Int,
) -> Bool {
  every crossing in 0..queues.strips.room() {
    every direction in 0..4 {
      queues.capacity_of(crossing, direction)
        == if crossing < end {
          usable_toward(grid, streets, villagers, crossing, direction)
        } else {
          0
        }
    }
  }
}

spec fn knows_streets(grid: Grid, streets: Streets, villagers: Flags, queues: Queues) -> Bool {
  is_connected_before(grid, streets, villagers, queues, queues.strips.room())
}

spec fn is_post(grid: Grid, villagers: Flags, crossing: Int) -> Bool {
  0 <= crossing < grid.end() - grid.first() and villagers.holds(grid.first() + crossing)
}

spec fn knows_wells(grid: Grid, wells: Flags, villagers: Flags, queues: Queues) -> Bool {
  every crossing in 0..queues.strips.room() {
    queues.has_well(crossing)
      == (is_post(grid, villagers, crossing) and wells.holds(grid.first() + crossing))
  }
}

spec fn is_held_by(grid: Grid, villagers: Flags, queues: Queues) -> Bool {
  every crossing in 0..queues.strips.room() {
    queues.backlog_of(crossing) == 0 or is_post(grid, villagers, crossing)
  }
}

spec fn is_empty(grid: Grid, queues: Queues) -> Bool {
  is_laid_out(grid, queues) and every crossing in 0..queues.strips.room() {
    queues.backlog_of(crossing) == 0 and not queues.has_well(crossing)
  }
}

// Whether the first `count` streets of one cell have been copied, and nothing else has changed.
spec fn connects(
  grid: Grid,
  streets: Streets,
  villagers: Flags,
  before: Queues,
  after: Queues,
  cell: Int,
  count: Int,
) -> Bool {
  after.has_layout_of(before)
    and after.has_backlogs_of(before)
    and after.has_wells_of(before)
    and every crossing in 0..after.strips.room() {
      every direction in 0..4 {
        after.capacity_of(crossing, direction)
          == if grid.first() + crossing == cell and direction < count {
            usable_toward(grid, streets, villagers, crossing, direction)
          } else {
            before.capacity_of(crossing, direction)
          }
      }
    }
}

spec fn is_among(cells: [Int; 5], count: Int, cell: Int) -> Bool {
  (count > 0 and cells[0] == cell)
    or (count > 1 and cells[1] == cell)
    or (count > 2 and cells[2] == cell)
    or (count > 3 and cells[3] == cell)
    or (count > 4 and cells[4] == cell)
}

proof fn only_nearby_streets_change(
  grid: Grid,
  streets: Streets,
  before: Flags,
  after: Flags,
  cell: Int,
) {
  require streets.grid == grid
  require every other: Int { other == cell or after.holds(other) == before.holds(other) }
  claim every crossing in 0..1 << 36 {
    every direction in 0..4 {
      near = grid.first() + crossing
      (((near - cell).abs() <= 1 or (near - cell).abs() == grid.width) and near < grid.end())
        or usable_toward(grid, streets, after, crossing, direction)
          == usable_toward(grid, streets, before, crossing, direction)
    }
  }
}

proof fn only_its_capacity_falls(
  grid: Grid,
  before: Streets,
  after: Streets,
  villagers: Flags,
  street: Street,
) {
  require before.grid == grid, after.grid == grid
  require every other: Street {
    after.carries(other) == if other == street { 0 } else { before.carries(other) }
  }

  claim every crossing in 0..1 << 36 {
    every direction in 0..4 {
      usable_toward(grid, after, villagers, crossing, direction)
        == if crossing == red_end_of(grid, street) and direction == class_of(street) {
          0
        } else {
          usable_toward(grid, before, villagers, crossing, direction)
        }
    }
  }
}

proof fn street_has_one_name(grid: Grid, street: Street, crossing: Crossing, direction: Direction) {
  claim (colour_of(crossing) == red and street_toward(grid, crossing, direction) == street)
    == (crossing == red_end_of(grid, street) and direction == class_of(street))
}

// Every bucket drawn is held at one of the village's crossings, was thrown or was lost.
pub proof fn ledger_balances(crew: Brigade) {
  claim crew.held_in_all() == crew.queues.total()
  claim crew.ledger.drawn == crew.held_in_all() + crew.ledger.thrown + crew.ledger.lost

  cells_hold_the_total(crew, crew.queues.strips.room())
}

proof fn cells_hold_the_total(crew: Brigade, end: Int) {
  spec first = crew.grid.first()

  require 0 <= end <= crew.queues.strips.room()
  decreases end

  claim range_list(0, end).sum(crossing => crew.queues.backlog_of(crossing))
    == range_list(first, min(first + end, crew.grid.end())).sum(cell => crew.holds(cell))

  if end > 0 { cells_hold_the_total(crew, end - 1) }
}

proof fn buckets_stay_with_villagers(crew: Brigade, order: Order, crossing: Crossing) {
  spec start = crew.queues.in_order(order)

  require is_order(order), crossing < crew.queues.strips.room()

  claim start.outcome_of(crossing) == 0 or is_post(crew.grid, crew.villagers, crossing)

  order_changes_nothing(crew.queues, order)
  if not is_post(crew.grid, crew.villagers, crossing) {
    prove every direction in 0..4 { start.room_toward(crossing, direction) == 0 }
  }
}
