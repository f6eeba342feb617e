// The villagers, their buckets and the streets that they pass them along.
part rules, proofs/brigade, proofs/rules

import ./fire { Fire, fronts_are_beside_fires }
import ./flags { Flags }
import ./grid { Grid, Street }
import ./handover { Backlog, Capacity, flow_by_rule, queue_size, weight_by_rule }
import ./queues {
  Direction, Order, Queues, both_ends_agree, is_order, one_street_gives, order_changes_nothing,
  same_backlogs_same_total,
}
import ./streets { Streets }
import ./strips { Place, Strips, black, colour_of, red }

// Streets are in four classes, by their heading and whether their cell is odd, so the four that
// meet at a crossing are all in different classes. This has each class's rank, which breaks ties.
// A class is also the Direction of its streets.
pub type Ranks = [Rank; 4]
pub type Rank = u8 where it < 4

pub data Ledger { drawn: Int = 0, thrown: Int = 0, lost: Int = 0 }

pub type Brigade {
  pub readonly grid: Grid,
  pub readonly streets: Streets,
  pub readonly villagers: Flags,
  pub readonly wells: Flags,
  pub readonly ledger: Ledger = Ledger {},
  queues: Queues,
  // The first `hit_count` of these are the blocks that the last tick's buckets landed on. There's
  // room for one from every crossing, but a page takes no memory until it's used.
  targets: List<Size>,
  hit_count: Size = 0,
}
  // No bucket goes missing.
  claim @ledger.drawn == @queues.total() + @ledger.thrown + @ledger.lost
  claim @streets.grid == @grid and is_laid_out(@grid, @queues)
  // The queues' copies of the streets and the wells are never out of date.
  claim knows_streets(@grid, @streets, @villagers, @queues)
  claim knows_wells(@grid, @wells, @villagers, @queues)
  // Only villagers hold buckets.
  claim is_held_by(@grid, @villagers, @queues)

// The buckets at any cell, for claims.
pub spec fn Brigade.holds(self, cell: Int) -> Int { @queues.backlog_of(cell - @grid.first()) }

// What a street can carry between the villagers at its ends, which is 0 if either is missing.
spec fn usable(grid: Grid, streets: Streets, villagers: Flags, street: Street) -> Int {
  if streets.carries(street) > 0
      and villagers.holds(street.cell)
      and villagers.holds(grid.far_end(street)) {
    streets.carries(street)
  } else {
    0
  }
}

pub spec fn Brigade.has_people_of(self, other: Brigade) -> Bool {
  @grid == other.grid and @villagers == other.villagers and @wells == other.wells
}

// `villagers` has the cells of those who are there from the start.
pub fn Brigade.new(grid: Grid, take streets: Streets, take villagers: Flags) -> Brigade {
  proved require streets.grid == grid
  claim result.grid == grid and result.streets == streets and result.ledger == Ledger {}

  var queues = Queues.new(grid)
  layout = queues.strips
  for bit in 0..8 {
    for byte in 0..layout.length {
      invariant is_empty(grid, queues)
        and is_connected_before(grid, streets, villagers, queues, 2 * (bit * layout.length + byte))

      place = Place { colour: red, byte, bit }
      cell = grid.first() + layout.crossing(place)
      if cell < grid.end() { connect(grid, streets, villagers, edit queues, cell, place) }
    }
  }

  wells = Flags.new(grid.size())
  Brigade { grid, streets, villagers, wells, queues, targets: List.filled(grid.size(), 0) }
}

inline fn Brigade.place(self, cell: Int) -> Place { @queues.strips.place(cell - @grid.first()) }

// Tells the queues what a red crossing's streets can carry. One with an empty end carries nothing.
inline fn connect(
  grid: Grid,
  streets: Streets,
  villagers: Flags,
  edit queues: Queues,
  cell: Int,
  place: Place,
) {
  proved require streets.grid == grid
    and is_laid_out(grid, queues)
    and place.byte < queues.strips.length
  proved require place.colour == red and cell == grid.first() + queues.strips.crossing(place)
  claim connects(grid, streets, villagers, old queues, queues, cell, 4)

  for direction, street in grid.streets_at(cell) {
    invariant connects(grid, streets, villagers, old queues, queues, cell, direction)

    // The & and the product avoid branches, which the processor can't predict among villagers who
    // are scattered at random. With an `if`, a large village takes longer to set up.
    is_manned = villagers.has(street.cell) & villagers.has(grid.far_end(street))
    queues.set_capacity(place, direction, streets.capacity(street) * u8(is_manned))
  }
}

// Returns a street's red end, its black end and its direction. The red cells are the even ones.
inline fn Brigade.ends(self, street: Street) -> (Place, Place, Direction) {
  spec layout = @queues.strips
  claim result.0.byte < layout.length and result.1.byte < layout.length and result.0.colour == red
  claim result.2 == class_of(street) and layout.crossing(result.0) == red_end_of(@grid, street)
  claim layout.crossing(result.1) == @queues.partner(red_end_of(@grid, street), result.2)

  (near, far, is_odd) = (street.cell, @grid.far_end(street), street.cell & 1)
  (red_end, black_end) = if is_odd == 1 { (far, near) } else { (near, far) }
  (@place(red_end), @place(black_end), 2 * Int(street.heading) + is_odd)
}

pub fn Brigade.capacity(self, street: Street) -> Capacity {
  claim result == @streets.carries(street)

  @streets.capacity(street)
}

pub fn Brigade.backlog(self, cell: Int) -> Backlog {
  claim result == @holds(cell)

  @queues.backlog(@place(cell))
}

// The buckets that crossed in the last round, which is negative if they went west or north. The
// queues are asked even if the street has fallen, so that a check of this can fail.
pub fn Brigade.flow(self, street: Street) -> Int {
  claim result == @carried(street)

  if street.cell < @grid.first() or @grid.far_end(street) >= @grid.end() { return 0 }
  (red_end, black_end, direction) = @ends(street)
  flow = @queues.flow(red_end, black_end, direction)
  if street.cell % 2 == 0 { flow } else { -flow }
}

// This is `flow` for claims.
pub spec fn Brigade.carried(self, street: Street) -> Int {
  opaque
  if not @grid.first() <= street.cell < @grid.end() or @grid.far_end(street) >= @grid.end() {
    return 0
  }

  flow = @queues.flow_of(red_end_of(@grid, street), class_of(street))
  if street.cell % 2 == 0 { flow } else { -flow }
}

// This counts the queues, and isn't worked out from the ledger.
pub fn Brigade.held(self) -> Int {
  claim result == @held_in_all()
  claim @ledger.drawn == result + @ledger.thrown + @ledger.lost

  proof ledger_balances(self)
  @queues.held()
}

pub spec fn Brigade.held_in_all(self) -> Int {
  range_list(@grid.first(), @grid.end()).sum(cell => @holds(cell))
}

pub spec fn Brigade.has_buckets_of(self, other: Brigade) -> Bool {
  @ledger == other.ledger and @queues.has_backlogs_of(other.queues)
}

pub fn Brigade.add_villager(edit self, cell: Int) {
  proved require @grid.first() <= cell < @grid.end()
  claim @has_buckets_of(old self) and @streets == old @streets and @villagers.holds(cell)

  set_villager(@grid, @streets, @wells, edit @villagers, edit @queues, cell, true)
}

// Takes a villager and all their buckets to an empty crossing. The last round's flows are kept.
pub fn Brigade.move_villager(edit self, from: Int, to: Int) {
  proved require @grid.first() <= from < @grid.end() and @grid.first() <= to < @grid.end()
  proved require @villagers.holds(from) and not @villagers.holds(to)
  claim @follows_walk(old self, from, to)

  (old_place, new_place) = (@place(from), @place(to))
  buckets = @queues.replace(old_place, 0)
  _ = @queues.replace(new_place, buckets)
  spec moved = @queues
  set_villager(@grid, @streets, @wells, edit @villagers, edit @queues, from, false)
  set_villager(@grid, @streets, @wells, edit @villagers, edit @queues, to, true)
  proof same_backlogs_same_total(@queues, moved)
}

// Mans a crossing or leaves it empty, and tells the queues what that does to its well and streets.
fn set_villager(
  grid: Grid,
  streets: Streets,
  wells: Flags,
  edit villagers: Flags,
  edit queues: Queues,
  cell: Int,
  is_manned: Bool,
) {
  proved require streets.grid == grid
    and is_laid_out(grid, queues)
    and grid.first() <= cell < grid.end()
  proved require knows_streets(grid, streets, villagers, queues)
    and knows_wells(grid, wells, villagers, queues)
  claim knows_streets(grid, streets, villagers, queues)
    and knows_wells(grid, wells, villagers, queues)
  claim queues.has_layout_of(old queues) and queues.has_backlogs_of(old queues)
  claim every other: Int {
    villagers.holds(other) == if other == cell { is_manned } else { (old villagers).holds(other) }
  }

  villagers.set(cell, is_manned)
  if wells.has(cell) {
    queues.set_well(queues.strips.place(cell - grid.first()), is_manned)
  }

  spec start = queues
  nearby = [cell, cell - grid.width, cell - 1, cell + 1, cell + grid.width]
  for done, near in nearby {
    invariant every crossing in 0..queues.strips.room() {
      every direction in 0..4 {
        is_done =
          is_among(nearby, done, grid.first() + crossing) and grid.first() + crossing < grid.end()
        queues.capacity_of(crossing, direction)
          == if is_done {
            usable_toward(grid, streets, villagers, crossing, direction)
          } else {
            start.capacity_of(crossing, direction)
          }
      }
    }

    if near % 2 == 0 and grid.first() <= near < grid.end() {
      connect(grid, streets, villagers, edit queues, near, queues.strips.place(near - grid.first()))
    }
  }

  prove knows_streets(grid, streets, villagers, queues) by {
    only_nearby_streets_change(grid, streets, old villagers, villagers, cell)
  }
}

pub fn Brigade.add_well(edit self, cell: Int) {
  proved require @grid.first() <= cell < @grid.end()
  claim @has_buckets_of(old self) and @streets == old @streets and @wells.holds(cell)

  place = @place(cell)
  @wells.add(cell)
  if @villagers.has(cell) { @queues.set_well(place, true) }
}

// Brings a street down. The villagers at its ends jump clear, and lose their buckets.
pub fn Brigade.collapse(edit self, street: Street) {
  spec was_standing = (old @streets).carries(street) > 0
  claim every other: Street {
    @streets.is_down(other) == ((old @streets).is_down(other) or (was_standing and other == street))
  }

  claim @streets.carries(street) == 0 and @follows_collapses(old self)

  if @capacity(street) == 0 { return }

  (red_end, black_end, direction) = @ends(street)
  _ = @streets.collapse(street)
  @queues.set_capacity(red_end, direction, 0)
  proof same_backlogs_same_total(@queues, old @queues)
  @ledger.lost += Int(@queues.replace(red_end, 0)) + @queues.replace(black_end, 0)
  prove knows_streets(@grid, @streets, @villagers, @queues) by {
    only_its_capacity_falls(@grid, old @streets, @streets, @villagers, street)
  }
}

// Each villager who has a bucket and a fire beside them throws one, at the hottest.
pub simd fn Brigade.throw(edit self, fire: Fire) {
  proved require fire.grid == @grid and fire.is_sound()
  claim @follows_throws(old self, fire)

  // Every bucket that's counted as thrown lands on a fire.
  claim @ledger.thrown == old @ledger.thrown + @hits().size
  claim every block in @hits() { fire.house_at(block).heat > 0 }
  claim every block in @hits() { (old self).aims_at(fire, block) }

  proof fronts_are_beside_fires(fire)
  @hit_count = 0
  if fire.burning == 0 { return }

  // The queues list the throwers' crossings, and the loop replaces each with the block that they
  // hit. One list serves for both, since a tick can't allocate, and a second would have to be kept.
  edit targets = @targets
  count = @queues.throw(fire.fronts, edit targets)
  first = @grid.first()
  for at in 0..count {
    invariant every index in 0..at {
      fire.house_at(targets[index]).heat > 0 and (old self).aims_at(fire, targets[index])
    }

    invariant every index in at..count { (old self).throws(fire, first + targets[index]) == 1 }

    thrower = first + targets[at]
    targets[at] = fire.hottest_beside(thrower) else panic("a front has a fire beside it")
  }

  @hit_count = count
  @ledger.thrown += count
}

pub spec fn Brigade.throws(self, fire: Fire, cell: Int) -> Int {
  Int(@holds(cell) > 0 and fire.is_beside(cell))
}

pub spec fn Brigade.follows_throws(self, before: Brigade, fire: Fire) -> Bool {
  @has_people_of(before)
    and @streets == before.streets
    and @ledger.drawn == before.ledger.drawn
    and @ledger.lost == before.ledger.lost
    and every cell in 0..@grid.size() {
      @holds(cell) == before.holds(cell) - before.throws(fire, cell)
    }
}

// Whether this is the hottest fire beside someone who throws.
pub spec fn Brigade.aims_at(self, fire: Fire, block: Int) -> Bool {
  any cell in @grid.first()..@grid.end() {
    @throws(fire, cell) == 1 and fire.is_hottest_beside(block, cell)
  }
}

// The block that each bucket landed on in the last tick.
pub fn Brigade.hits(self) -> [Size] { @targets[..@hit_count] }

// Makes every handover that outbids all the others at both of its ends, and then has each villager
// at a well draw as much as it gives and there's room for. Bids at one crossing are never equal, so
// a villager takes part in one handover at most, and no bucket can go two streets.
pub fn Brigade.hand_over_and_draw(edit self, ranks: Ranks) {
  proved require every a in 0..4 {
    every b in 0..a { ranks[a] != ranks[b] }
  }

  claim @follows_round((old self).backlogs())
  claim every class in 0..4 { @rank(class) == ranks[class] }
  claim never panics except [ledger_is_full]
  claim @ledger.thrown == old @ledger.thrown and @ledger.lost == old @ledger.lost
  claim @has_people_of(old self) and @streets == old @streets

  var order: Order = [0, 0, 0, 0]
  for direction, rank in ranks { order[3 - rank] = direction }
  drawn = @queues.hand_over_and_draw(order)
  @ledger.drawn = @ledger.drawn.checked_add(drawn) else ledger_is_full()
  prove every crossing in 0..@queues.strips.room() {
    @queues.backlog_of(crossing) == 0 or is_post(@grid, @villagers, crossing)
  } by {
    buckets_stay_with_villagers(old self, order, crossing)
  }

  proof order_changes_nothing(old @queues, order)
  proof round_is_followed(self, (old @queues).in_order(order), (old self).backlogs())
}

fn ledger_is_full() -> never { panic("more than 2^63 buckets have been drawn") }
