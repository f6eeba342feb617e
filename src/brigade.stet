// The villagers, their buckets and the streets that they pass them along.
import ./fire { Fire }
import ./flags { Flags }
import ./grid { Grid, Street }
import ./handover { Backlog, Capacity }
import ./queues { Direction, Order, Queues }
import ./streets { Streets }
import ./strips { Place, red }

// Streets are in four classes, by their heading and whether their cell is odd, so the four that
// meet at a crossing are all in different classes. This has each class's rank, which breaks ties.
// A class is also the Direction of its streets.
pub type Ranks = [Rank; 4]
pub type Rank = u8 where it < 4

pub data Ledger { drawn: Int = 0, thrown: Int = 0, lost: Int = 0 }

pub type Brigade {
  grid: Grid,
  pub readonly streets: Streets,
  pub readonly villagers: Flags,
  pub readonly wells: Flags,
  pub readonly ledger: Ledger = Ledger {},
  queues: Queues,
  // The first `hit_count` of these are the blocks that the last tick's buckets landed on. There's
  // room for one from every crossing, but a page takes no memory until it's used.
  targets: List<Size>,
  hit_count: Size = 0,
}
  // No bucket goes missing.
  tested claim @ledger.drawn == @queues.held() + @ledger.thrown + @ledger.lost

// `villagers` has the cells of those who are there from the start.
pub fn Brigade.new(grid: Grid, take streets: Streets, take villagers: Flags) -> Brigade {
  var brigade = Brigade {
    grid,
    streets,
    villagers,
    wells: Flags.new(grid.size()),
    queues: Queues.new(grid),
    targets: List.filled(grid.size(), 0),
  }

  strips = brigade.queues.strips
  for bit in 0..8 {
    for byte in 0..strips.length {
      place = Place { colour: red, byte, bit }
      cell = grid.first() + strips.crossing(place)
      if cell < grid.end() { brigade.connect(cell, place) }
    }
  }

  brigade
}

inline fn Brigade.place(self, cell: Int) -> Place { @queues.strips.place(cell - @grid.first()) }

// Tells the queues what a red crossing's streets can carry. One with an empty end carries nothing.
inline fn Brigade.connect(edit self, cell: Int, place: Place) {
  for direction, street in @grid.streets_at(cell) {
    is_manned = @villagers.has(street.cell) & @villagers.has(@grid.far_end(street))
    @queues.set_capacity(place, direction, @streets.capacity(street) * u8(is_manned))
  }
}

// Returns a street's red end, its black end and its direction. The red cells are the even ones.
inline fn Brigade.ends(self, street: Street) -> (Place, Place, Direction) {
  (near, far, is_odd) = (street.cell, @grid.far_end(street), street.cell & 1)
  red_end = near + (far - near) * is_odd
  (@place(red_end), @place(near + far - red_end), 2 * Int(street.heading) + is_odd)
}

pub fn Brigade.capacity(self, street: Street) -> Capacity { @streets.capacity(street) }

pub fn Brigade.backlog(self, cell: Int) -> Backlog { @queues.backlog(@place(cell)) }

// The buckets that crossed in the last tick, which is negative if they went west or north.
pub fn Brigade.flow(self, street: Street) -> Int {
  // No street carries more than it can, so nothing crosses one that has fallen.
  tested claim result.abs() <= @capacity(street)

  if @capacity(street) == 0 { return 0 }
  (red_end, black_end, direction) = @ends(street)
  flow = @queues.flow(red_end, black_end, direction)
  if street.cell % 2 == 0 { flow } else { -flow }
}

// This counts the queues, and isn't worked out from the ledger.
pub fn Brigade.held(self) -> Int {
  tested claim @ledger.drawn == result + @ledger.thrown + @ledger.lost

  @queues.held()
}

pub fn Brigade.add_villager(edit self, cell: Int) {
  @villagers.add(cell)
  if @wells.has(cell) { @queues.man_well(@place(cell)) }
  for near in [cell, cell - @grid.width, cell - 1, cell + 1, cell + @grid.width] {
    if near % 2 == 0 and @villagers.has(near) { @connect(near, @place(near)) }
  }
}

pub fn Brigade.add_well(edit self, cell: Int) {
  @wells.add(cell)
  if @villagers.has(cell) { @queues.man_well(@place(cell)) }
}

// Brings a street down. The villagers at its ends jump clear, and lose their buckets.
pub fn Brigade.collapse(edit self, street: Street) {
  claim @capacity(street) == 0

  if not @streets.collapse(street) { return }

  (red_end, black_end, direction) = @ends(street)
  @queues.set_capacity(red_end, direction, 0)
  @ledger.lost += Int(@queues.empty(red_end)) + @queues.empty(black_end)
}

// Each villager who has a bucket and a fire beside them throws one, at the hottest.
pub simd fn Brigade.throw(edit self, fire: Fire) {
  // Every bucket that's counted as thrown lands on a fire.
  claim @ledger.thrown == old @ledger.thrown + @hits().size
  claim every block in @hits() { fire.house(block).heat > 0 }

  @hit_count = 0
  if fire.burning == 0 { return }

  edit targets = @targets
  count = @queues.throw(fire.fronts, edit targets)
  first = @grid.first()
  for at in 0..count {
    invariant every index in 0..at { fire.house(targets[index]).heat > 0 }

    targets[at] =
      fire.hottest_beside(first + targets[at]) else panic("a front has a fire beside it")
  }

  @hit_count = count
  @ledger.thrown += count
}

// The block that each bucket landed on in the last tick.
pub fn Brigade.hits(self) -> [Size] { @targets[..@hit_count] }

// Makes every handover that outbids all the others at both of its ends, and then has each villager
// at a well draw as much as it gives and there's room for. Bids at one crossing are never equal, so
// a villager takes part in one handover at most, and no bucket can go two streets.
pub fn Brigade.hand_over_and_draw(edit self, ranks: Ranks) {
  require ranks[0] != ranks[1], ranks[0] != ranks[2], ranks[0] != ranks[3]
  require ranks[1] != ranks[2], ranks[1] != ranks[3], ranks[2] != ranks[3]

  // Buckets only move along streets or come from wells, and no villager uses two streets.
  tested claim every cell in @grid.first()..@grid.end() {
    [east, west, south, north] = @grid.streets_at(cell)
    passed = (old self).backlog(cell) - @flow(east) + @flow(west) - @flow(south) + @flow(north)
    is_drawing = @wells.has(cell) and @villagers.has(cell)
    0 <= passed <= handover.queue_size
      and @backlog(cell) == (if is_drawing { min(passed + 2, handover.queue_size) } else { passed })
      and [east, west, south, north].count(street => @flow(street) != 0) <= 1
  }

  var order: Order = [0, 0, 0, 0]
  for direction, rank in ranks { order[3 - rank] = direction }
  @ledger.drawn += @queues.hand_over_and_draw(order)
}
