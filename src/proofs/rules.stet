// Why a round of the queues follows rules.stet.
part of brigade

// `start` has the queues as a round found them, and `crew` is the brigade after it.
spec fn is_after(crew: Brigade, start: Queues, ready: [Int]) -> Bool {
  is_laid_out(crew.grid, start)
    and start.order == crew.queues.order
    and knows_streets(crew.grid, crew.streets, crew.villagers, start)
    and knows_wells(crew.grid, crew.wells, crew.villagers, start)
    and (every cell in crew.grid.first()..crew.grid.end() {
      at(ready, cell) == start.backlog_of(cell - crew.grid.first())
    })
    and (every crossing in 0..start.strips.room() {
      crew.queues.backlog_of(crossing) == start.outcome_of(crossing)
    })
    and every crossing in 0..start.strips.room() {
      every direction in 0..4 {
        colour_of(crossing) == black
          or crew.queues.flow_of(crossing, direction) == start.gift_toward(crossing, direction)
      }
    }
}

// A street is as heavy, and carries as much, as its red end finds it.
proof fn street_is_seen_from_red(crew: Brigade, start: Queues, ready: [Int], street: Street) {
  spec (red_end, class) = (red_end_of(crew.grid, street), class_of(street))
  spec sign = if colour_of(street.cell) == red { 1 } else { -1 }

  require is_after(crew, start, ready)

  claim start.room_toward(red_end, class) == usable(crew.grid, crew.streets, crew.villagers, street)
  claim crew.weight(ready, street) == start.weight_toward(red_end, class)
  claim crew.load(ready, street) == sign * start.offer_toward(red_end, class)
  claim crew.carried(street) == sign * start.gift_toward(red_end, class)

  prove colour_of(red_end) == red
  if 0 <= red_end < start.strips.room() { street_has_one_name(crew.grid, street, red_end, class) }
  prove start.room_toward(red_end, class) == usable(crew.grid, crew.streets, crew.villagers, street)
  unfold crew.weight(ready, street)
  unfold start.weight_toward(red_end, class)
}

// The same, from either of its ends.
proof fn street_is_seen_from(
  crew: Brigade,
  start: Queues,
  ready: [Int],
  street: Street,
  cell: Int,
) {
  spec (crossing, class) = (cell - crew.grid.first(), class_of(street))
  spec sign = if cell == street.cell { 1 } else { -1 }

  require is_after(crew, start, ready)
  require cell == street.cell
    or cell == street.cell + if street.heading is :east { 1 } else { crew.grid.width }

  claim crew.weight(ready, street) == start.weight_toward(crossing, class)
  claim crew.load(ready, street) == sign * start.offer_toward(crossing, class)
  claim crew.carried(street) == sign * start.gift_toward(crossing, class)

  street_is_seen_from_red(crew, start, ready, street)
  both_ends_agree(start, red_end_of(crew.grid, street), class)
  prove crossing
    == if colour_of(cell) == red {
      red_end_of(crew.grid, street)
    } else {
      start.partner(red_end_of(crew.grid, street), class)
    }
}

proof fn streets_differ_in_class(grid: Grid, cell: Int) {
  spec sides = grid.streets_at(cell)

  require 0 <= cell <= grid.size()

  claim class_of(sides[0]) == colour_of(cell) and class_of(sides[1]) == 1 - colour_of(cell)
  claim class_of(sides[2]) == 2 + colour_of(cell) and class_of(sides[3]) == 3 - colour_of(cell)
}

proof fn pick_is_first_heaviest(crew: Brigade, start: Queues, crossing: Int, class: Direction) {
  require start.order == crew.queues.order
  claim (start.pick_of(crossing) == class) == every other in 0..4 {
    other == class
      or 4 * start.weight_toward(crossing, other) + crew.rank(other)
        < 4 * start.weight_toward(crossing, class) + crew.rank(class)
  }

  unfold start.turn_of(crossing)
}

proof fn best_is_picked(crew: Brigade, start: Queues, ready: [Int], street: Street, cell: Int) {
  require is_after(crew, start, ready), crew.grid.is_inside(street)
  require cell == street.cell or cell == crew.grid.far_end(street)
  claim crew.is_best_at(ready, street, cell)
    == (start.pick_of(cell - crew.grid.first()) == class_of(street))

  [east, west, south, north] = crew.grid.streets_at(cell)
  streets_differ_in_class(crew.grid, cell)
  street_is_seen_from(crew, start, ready, east, cell)
  street_is_seen_from(crew, start, ready, west, cell)
  street_is_seen_from(crew, start, ready, south, cell)
  street_is_seen_from(crew, start, ready, north, cell)
  prove street == east or street == west or street == south or street == north
  pick_is_first_heaviest(crew, start, cell - crew.grid.first(), class_of(street))
}

proof fn street_follows(crew: Brigade, start: Queues, ready: [Int], street: Street) {
  require is_after(crew, start, ready)
  claim crew.street_follows_round(ready, street)

  street_is_seen_from(crew, start, ready, street, street.cell)
  if crew.streets.carries(street) > 0 {
    crossing = street.cell - crew.grid.first()
    best_is_picked(crew, start, ready, street, street.cell)
    prove start.partner(crossing, class_of(street)) == crew.grid.far_end(street) - crew.grid.first()
  }
}

proof fn cell_follows(crew: Brigade, start: Queues, ready: [Int], cell: Int) {
  require is_after(crew, start, ready), crew.grid.first() <= cell < crew.grid.end()
  claim crew.cell_follows_round(ready, cell)

  crossing = cell - crew.grid.first()
  [east, west, south, north] = crew.grid.streets_at(cell)
  street_is_seen_from(crew, start, ready, east, cell)
  street_is_seen_from(crew, start, ready, west, cell)
  street_is_seen_from(crew, start, ready, south, cell)
  street_is_seen_from(crew, start, ready, north, cell)
  one_street_gives(start, crossing)
  prove crew.sent(cell) == start.given_by(crossing)
  unfold start.outcome_of(crossing)
}

proof fn round_is_followed(crew: Brigade, start: Queues, ready: [Int]) {
  require is_after(crew, start, ready)
  claim crew.follows_round(ready)

  prove every street: Street { crew.street_follows_round(ready, street) } by {
    street_follows(crew, start, ready, street)
  }

  prove every cell in crew.grid.first()..crew.grid.end() {
    crew.cell_follows_round(ready, cell)
  } by {
    cell_follows(crew, start, ready, cell)
  }
}

proof fn wanted_means_loaded(crew: Brigade, ready: [Int], street: Street) {
  claim if crew.weight(ready, street) > 0 {
    crew.streets.carries(street) > 0 and crew.load(ready, street) != 0
  }

  claim if every buckets in ready { 0 <= buckets <= queue_size } {
    crew.weight(ready, street) <= 24
  }
}

spec fn rival_at(crew: Brigade, ready: [Int], street: Street, cell: Int) -> Street {
  require 0 <= cell <= crew.grid.size()

  [east, west, south, north] = crew.grid.streets_at(cell)
  priority = crew.priority(ready, street)
  if crew.priority(ready, east) > priority { return east }
  if crew.priority(ready, west) > priority { return west }
  if crew.priority(ready, south) > priority { south } else { north }
}

proof fn rival_is_better(crew: Brigade, ready: [Int], street: Street, cell: Int) {
  require crew.grid.is_inside(street), cell == street.cell or cell == crew.grid.far_end(street)
  require not crew.is_best_at(ready, street, cell)
  claim crew.priority(ready, rival_at(crew, ready, street, cell)) > crew.priority(ready, street)

  streets_differ_in_class(crew.grid, cell)
  prove every a in 0..4 {
    every b in 0..4 { a == b or crew.rank(a) != crew.rank(b) }
  }
}

// These are the brigade before a tick, and then after its throws, its collapses and its round.
pub proof fn steps_make_a_tick(
  before: Brigade,
  thrown: Brigade,
  fallen: Brigade,
  after: Brigade,
  fire: Fire,
) {
  spec grid = before.grid

  require thrown.follows_throws(before, fire), fallen.follows_collapses(thrown)
  require after.follows_round(fallen.backlogs()),
    after.has_people_of(fallen),
    after.streets == fallen.streets
  require after.ledger.thrown == fallen.ledger.thrown, after.ledger.lost == fallen.ledger.lost

  claim after.follows_round(after.ready_since(before, fire))
  claim after.only_lost_streets(before) and after.has_people_of(before)
  claim after.books_tick(before, fire)
  claim every cell in grid.first()..grid.end() { after.moves_once(before, fire, cell) } by {
    unfold after.follows_round(fallen.backlogs())
    prove after.cell_follows_round(fallen.backlogs(), cell)
  }

  prove every cell in 0..grid.size() { fallen.holds(cell) == after.kept(before, fire, cell) }
  prove fallen.backlogs() == after.ready_since(before, fire)
  ledger_balances(before)
  ledger_balances(thrown)
  ledger_balances(fallen)
  cells = range_list(grid.first(), grid.end())
  prove thrown.held_in_all() + cells.sum(cell => before.throws(fire, cell)) == before.held_in_all()
  prove fallen.held_in_all() + cells.sum(cell => after.dropped(before, fire, cell))
    == thrown.held_in_all()
}
