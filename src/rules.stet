// The rules for a round of handovers, for collapses and for walks, in terms of a village's cells
// and streets. A round's rules are asked of the brigade after it, and `ready` has each cell's
// buckets before it.
part of brigade

pub spec fn Brigade.backlogs(self) -> [Int] {
  opaque

  claim result.size == @grid.size()
    and every cell in 0..@grid.size() { result[cell] == @holds(cell) }

  range_list(0, @grid.size()).map(cell => @holds(cell))
}

spec fn at(ready: [Int], cell: Int) -> Int { ready.get(cell) else 0 }

// How much a handover on this street is wanted. It's 0 if the street has fallen or lacks a
// villager.
pub spec fn Brigade.weight(self, ready: [Int], street: Street) -> Int {
  opaque
  capacity = usable(@grid, @streets, @villagers, street)
  if capacity == 0 { return 0 }
  weight_by_rule(at(ready, street.cell), at(ready, @grid.far_end(street)), capacity)
}

// The buckets that it would carry east or south.
pub spec fn Brigade.load(self, ready: [Int], street: Street) -> Int {
  opaque
  capacity = usable(@grid, @streets, @villagers, street)
  if capacity == 0 { return 0 }
  flow_by_rule(at(ready, street.cell), at(ready, @grid.far_end(street)), capacity)
}

// The rank that a class of streets had in the last round.
pub spec fn Brigade.rank(self, class: Direction) -> Int {
  order = @queues.order
  if order[0] == class {
    3
  } else if order[1] == class {
    2
  } else if order[2] == class {
    1
  } else {
    0
  }
}

// Weight comes first, and rank only breaks a tie.
spec fn Brigade.priority(self, ready: [Int], street: Street) -> Int {
  4 * @weight(ready, street) + @rank(class_of(street))
}

spec fn Brigade.is_best_at(self, ready: [Int], street: Street, cell: Int) -> Bool {
  require 0 <= cell <= @grid.size()

  every other in @grid.streets_at(cell) {
    other == street or @priority(ready, other) < @priority(ready, street)
  }
}

spec fn Brigade.wins(self, ready: [Int], street: Street) -> Bool {
  @streets.carries(street) > 0
    and @is_best_at(ready, street, street.cell)
    and @is_best_at(ready, street, @grid.far_end(street))
}

// What a cell sent away along its streets, which is negative if it received.
pub spec fn Brigade.sent(self, cell: Int) -> Int {
  require 0 <= cell <= @grid.size()

  [east, west, south, north] = @grid.streets_at(cell)
  @carried(east) - @carried(west) + @carried(south) - @carried(north)
}

pub spec fn Brigade.handovers_at(self, cell: Int) -> Int {
  require 0 <= cell <= @grid.size()

  [east, west, south, north] = @grid.streets_at(cell)
  Int(@carried(east) != 0)
    + Int(@carried(west) != 0)
    + Int(@carried(south) != 0)
    + Int(@carried(north) != 0)
}

// A street carries its load if it's the best at both of its ends, and otherwise nothing.
spec fn Brigade.street_follows_round(self, ready: [Int], street: Street) -> Bool {
  @carried(street) == if @wins(ready, street) { @load(ready, street) } else { 0 }
}

// Buckets only move along streets or come from wells, and no villager uses two streets or gives
// what they weren't holding.
pub spec fn Brigade.cell_follows_round(self, ready: [Int], cell: Int) -> Bool {
  require 0 <= cell <= @grid.size()

  passed = at(ready, cell) - @sent(cell)
  is_drawing = @wells.holds(cell) and @villagers.holds(cell)
  0 <= passed <= queue_size
    and @handovers_at(cell) <= 1
    and @holds(cell) == if is_drawing { min(passed + 2, queue_size) } else { passed }
}

pub spec fn Brigade.follows_round(self, ready: [Int]) -> Bool {
  opaque
  (every street: Street { @street_follows_round(ready, street) })
    and every cell in @grid.first()..@grid.end() { @cell_follows_round(ready, cell) }
}

// No street carries more than it can, so nothing crosses a fallen one or the village's edge.
pub proof fn flows_keep_to_streets(crew: Brigade, ready: [Int]) {
  require crew.follows_round(ready)
  claim every street: Street { crew.carried(street).abs() <= crew.streets.carries(street) }

  claim every street: Street {
    crew.carried(street) == 0 or (crew.grid.is_inside(street) and not crew.streets.is_down(street))
  }
}

// A lighter handover never wins, and one that's heavier than all the others at both of its ends is
// always made.
pub proof fn heaviest_wins(crew: Brigade, ready: [Int], street: Street) {
  spec weight = crew.weight(ready, street)

  require crew.follows_round(ready), crew.grid.is_inside(street)

  claim if crew.carried(street) != 0 {
    every other in crew.grid.streets_at(street.cell)
        + crew.grid.streets_at(crew.grid.far_end(street)) {
      crew.weight(ready, other) <= weight
    }
  }

  claim if weight > 0
      and (every other in crew.grid.streets_at(street.cell) {
        other == street or crew.weight(ready, other) < weight
      })
      and (every other in crew.grid.streets_at(crew.grid.far_end(street)) {
        other == street or crew.weight(ready, other) < weight
      }) {
    crew.carried(street) == crew.load(ready, street) and crew.carried(street) != 0
  }

  prove crew.street_follows_round(ready, street) by { unfold crew.follows_round(ready) }
  wanted_means_loaded(crew, ready, street)
}

// Ties never jam the brigade. While any handover is wanted, at least one is made.
pub proof fn something_moves(crew: Brigade, ready: [Int], street: Street) {
  require crew.follows_round(ready), crew.weight(ready, street) > 0
  require every buckets in ready { 0 <= buckets <= queue_size }
  decreases max(100 - crew.priority(ready, street), 0)
  claim any moving: Street { crew.carried(moving) != 0 }

  wanted_means_loaded(crew, ready, street)
  if not crew.wins(ready, street) {
    cell = if crew.is_best_at(ready, street, street.cell) {
      crew.grid.far_end(street)
    } else {
      street.cell
    }

    rival = rival_at(crew, ready, street, cell)
    rival_is_better(crew, ready, street, cell)
    something_moves(crew, ready, rival)
  }
}

// Whether a street at this cell has fallen since `before`.
pub spec fn Brigade.is_struck(self, before: Brigade, cell: Int) -> Bool {
  require 0 <= cell <= @grid.size()

  [east, west, south, north] = @grid.streets_at(cell)
  @has_lost(before, east)
    or @has_lost(before, west)
    or @has_lost(before, south)
    or @has_lost(before, north)
}

spec fn Brigade.has_lost(self, before: Brigade, street: Street) -> Bool {
  before.streets.carries(street) > 0 and @streets.is_down(street)
}

// A fallen street stays fallen, and one that's standing keeps its capacity.
pub spec fn Brigade.only_lost_streets(self, before: Brigade) -> Bool {
  every street: Street {
    if @has_lost(before, street) {
      true
    } else {
      @streets.carries(street) == before.streets.carries(street)
        and @streets.is_down(street) == before.streets.is_down(street)
    }
  }
}

// Whether all that has happened since `before` is that some streets fell, and that the villagers at
// their ends lost their buckets.
pub spec fn Brigade.follows_collapses(self, before: Brigade) -> Bool {
  @has_people_of(before)
    and @only_lost_streets(before)
    and @ledger.drawn == before.ledger.drawn
    and @ledger.thrown == before.ledger.thrown
    and every cell in 0..@grid.size() {
      @holds(cell) == if @is_struck(before, cell) { 0 } else { before.holds(cell) }
    }
}

// What a cell had to hand over in a tick, given the brigade and the fire before it. That's what it
// held, less a throw, or nothing if one of its streets fell.
pub spec fn Brigade.ready_since(self, before: Brigade, fire: Fire) -> [Int] {
  opaque

  claim result.size == @grid.size()
    and every cell in 0..@grid.size() { result[cell] == @kept(before, fire, cell) }

  range_list(0, @grid.size()).map(cell => @kept(before, fire, cell))
}

spec fn Brigade.kept(self, before: Brigade, fire: Fire, cell: Int) -> Int {
  if 0 <= cell <= @grid.size() and @is_struck(before, cell) {
    0
  } else {
    before.holds(cell) - before.throws(fire, cell)
  }
}

// The ledger gains a thrown bucket for each villager who threw, and a lost one for each that was
// left at the end of a street that fell. Buckets are lost in no other way.
pub spec fn Brigade.books_tick(self, before: Brigade, fire: Fire) -> Bool {
  cells = range_list(@grid.first(), @grid.end())
  @ledger.thrown - before.ledger.thrown == cells.sum(cell => before.throws(fire, cell))
    and @ledger.lost - before.ledger.lost == cells.sum(cell => @dropped(before, fire, cell))
}

spec fn Brigade.dropped(self, before: Brigade, fire: Fire, cell: Int) -> Int {
  if 0 <= cell <= @grid.size() and @is_struck(before, cell) {
    before.holds(cell) - before.throws(fire, cell)
  } else {
    0
  }
}

// All that a villager throws or hands over was theirs before the tick, and goes one street at most.
pub spec fn Brigade.moves_once(self, before: Brigade, fire: Fire, cell: Int) -> Bool {
  require 0 <= cell <= @grid.size()

  @handovers_at(cell) <= 1 and before.throws(fire, cell) + max(@sent(cell), 0) <= before.holds(cell)
}

// Whether all that has happened since `before` is that one villager went to an empty crossing, with
// all their buckets.
pub spec fn Brigade.follows_walk(self, before: Brigade, from: Int, to: Int) -> Bool {
  @grid == before.grid
    and @streets == before.streets
    and @wells == before.wells
    and @ledger == before.ledger
    and before.villagers.holds(from)
    and not before.villagers.holds(to)
    and @villagers.holds(to)
    and not @villagers.holds(from)
    and @holds(to) == before.holds(from)
    and @holds(from) == 0
    and every other: Int {
      other == from
        or other == to
        or (@villagers.holds(other) == before.villagers.holds(other)
          and @holds(other) == before.holds(other))
    }
}
