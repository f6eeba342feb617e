// The villagers, their buckets and the streets that they pass them along.
//
// Each fact about a crossing has its own list of bytes, and each phase of a tick is a loop over
// those lists in which no crossing depends on another's result. So the loops compile to vector
// code.
import ./fire { Fire }
import ./grid { Grid, Heading, Street }
import ./handover { Backlog, Capacity, queue_size }
import ./streets { Streets }

// The buckets that a well gives in a tick.
const well_rate = 2

// Lanes are in four classes, by their heading and whether their cell is odd, so the four that
// meet at a crossing are all in different classes. This has each class's rank, which breaks ties.
pub type Ranks = [Rank; 4]
pub type Rank = u8 where it < 4

// All of the streets that have one heading.
type Lanes {
  capacity: List<Capacity>,
  // This tick's weight, with the street's rank in the low two bits.
  bid: List<u8>,
  // The buckets that crossed in the last tick. It's negative if they went west or north.
  flow: List<Flow>,
} where bid.size == capacity.size, flow.size == capacity.size
  // No street carries more than it can, so nothing crosses one that has fallen.
  claim every at in 0..@capacity.size { Int(@flow[at]).abs() <= @capacity[at] }

type Flow = i8 where -handover.max_capacity <= it <= handover.max_capacity

pub data Ledger { drawn: Int = 0, thrown: Int = 0, lost: Int = 0 }

pub type Brigade {
  grid: Grid,
  pub readonly streets: Streets,
  pub readonly has_villager: List<Bool>,
  pub readonly has_well: List<Bool>,
  pub readonly backlog: List<Backlog>,
  pub readonly ledger: Ledger = Ledger {},
  east: Lanes,
  south: Lanes,
  // The highest bid among each crossing's streets.
  best_bid: List<u8>,
  // The first `hit_count` of these are the blocks that the last tick's buckets landed on.
  targets: List<Size>,
  hit_count: Size = 0,
}
  where backlog.size == grid.size(),
    has_villager.size == backlog.size,
    has_well.size == backlog.size,
    east.capacity.size == backlog.size,
    south.capacity.size == backlog.size,
    best_bid.size == backlog.size
  // No bucket goes missing.
  tested claim @ledger.drawn == @backlog.sum() + @ledger.thrown + @ledger.lost
  tested claim has_blank_margins(@east.capacity, @grid.width)
  tested claim has_blank_margins(@south.capacity, @grid.width)

// The loops skip a row's worth of cells at one end or the other, so there mustn't be a street
// there.
fn has_blank_margins(capacity: [Capacity], width: Size) -> Bool {
  every at in 0..capacity.size { width <= at < capacity.size - width or capacity[at] == 0 }
}

pub fn Brigade.new(grid: Grid, take streets: Streets) -> Brigade {
  require every cell in 0..grid.size() {
    grid.first() <= cell < grid.end()
      or Heading.all.all(heading => streets.capacity(Street { cell, heading }) == 0)
  }

  east = List.filled_by(grid.size(), cell => streets.capacity(Street { cell, heading: :east }))
  south = List.filled_by(grid.size(), cell => streets.capacity(Street { cell, heading: :south }))
  Brigade {
    grid,
    streets,
    has_villager: List.filled(grid.size(), false),
    has_well: List.filled(grid.size(), false),
    backlog: List.filled(grid.size(), 0),
    east: Lanes.new(east),
    south: Lanes.new(south),
    best_bid: List.filled(grid.size(), 0),
    targets: List.filled(grid.size(), 0),
  }
}

fn Lanes.new(capacity: [Capacity]) -> Lanes {
  Lanes {
    capacity: copy capacity,
    bid: List.filled(capacity.size, 0),
    flow: List.filled(capacity.size, 0),
  }
}

fn Brigade.lanes(self, heading: Heading) -> edit Lanes {
  match heading {
    :east => @east
    :south => @south
  }
}

pub fn Brigade.capacity(self, street: Street) -> Capacity {
  @lanes(street.heading).capacity[street.cell]
}

// The buckets that crossed in the last tick, which is negative if they went west or north.
pub fn Brigade.flow(self, street: Street) -> Int { @lanes(street.heading).flow[street.cell] }

// This counts the queues, and isn't worked out from the ledger.
pub fn Brigade.held(self) -> Int {
  tested claim @ledger.drawn == result + @ledger.thrown + @ledger.lost

  @backlog.sum(count => Int(count))
}

pub fn Brigade.add_villager(edit self, cell: Int) { @has_villager[cell] = true }

pub fn Brigade.add_well(edit self, cell: Int) { @has_well[cell] = true }

// Brings a street down. The villagers at its ends jump clear, and lose their buckets.
pub fn Brigade.collapse(edit self, street: Street) {
  claim @capacity(street) == 0

  if not @streets.collapse(street) { return }

  edit lanes = @lanes(street.heading)
  lanes.capacity[street.cell] = 0
  lanes.flow[street.cell] = 0
  for cell in [street.cell, @grid.far_end(street)] {
    @ledger.lost += replace(edit @backlog[cell], 0)
  }
}

// Each villager at a well draws as much as it gives and there's room for.
pub simd fn Brigade.draw(edit self) {
  var drawn = 0
  for at, edit backlog in @backlog {
    count: u8 = if @has_villager[at] & @has_well[at] {
      min(queue_size - backlog, well_rate)
    } else {
      0
    }

    backlog += count
    drawn += count
  }

  @ledger.drawn += drawn
}

// Each villager who has a bucket and a fire beside them throws one, at the hottest.
pub fn Brigade.throw(edit self, fire: Fire) {
  // Every bucket that's counted as thrown lands on a fire.
  tested claim @ledger.thrown == old @ledger.thrown + @hits().size
  tested claim every block in @hits() { fire.house(block).heat > 0 }

  @hit_count = 0
  for block in fire.burning_blocks() {
    for cell in @grid.corners(block) {
      if @backlog[cell] == 0 or fire.hottest_beside(cell) != block { continue }
      @backlog[cell] -= 1
      @targets[@hit_count] = block
      @hit_count += 1
    }
  }

  @ledger.thrown += @hit_count
}

// The block that each bucket landed on in the last tick.
pub fn Brigade.hits(self) -> [Size] { @targets[..@hit_count] }

// Makes every handover that outbids all the others at both of its ends. Bids at one crossing are
// never equal, so a villager takes part in one at most, and no bucket can go two streets.
pub fn Brigade.hand_over(edit self, ranks: Ranks) {
  require ranks[0] != ranks[1], ranks[0] != ranks[2], ranks[0] != ranks[3]
  require ranks[1] != ranks[2], ranks[1] != ranks[3], ranks[2] != ranks[3]

  // A backlog that left its range would panic, so nobody is overfilled or overdrawn.
  claim never panics

  // Buckets only move along streets, and no villager uses two.
  claim every at in @grid.first()..@grid.end() {
    @backlog[at] == (old @backlog)[at] + gain(@grid.width, @east.flow, @south.flow, at)
      and handover_count(@grid.width, @east.flow, @south.flow, at) <= 1
  }

  width = @grid.width
  @east.place_bids(1, @has_villager, @backlog, ranks[0], ranks[1])
  @south.place_bids(width, @has_villager, @backlog, ranks[2], ranks[3])
  find_best_bids(width, @east.bid, @south.bid, edit @best_bid)
  @east.pick_winners(1, @best_bid, @backlog)
  @south.pick_winners(width, @best_bid, @backlog)
  carry(width, @east.flow, @south.flow, edit @backlog)
}

spec fn gain(width: Int, east: [Flow], south: [Flow], at: Int) -> Int {
  Int(east[at - 1]) + south[at - width] - east[at] - south[at]
}

spec fn handover_count(width: Int, east: [Flow], south: [Flow], at: Int) -> Int {
  Int(east[at - 1] != 0) + Int(south[at - width] != 0) + Int(east[at] != 0) + Int(south[at] != 0)
}

// Each street leads to the cell that's `step` after its own.
simd fn Lanes.place_bids(
  edit self,
  step: Size,
  has_villager: [Bool],
  backlog: [Backlog],
  even_rank: Rank,
  odd_rank: Rank,
) {
  require has_villager.size == backlog.size
  require @capacity.size == backlog.size
  claim every at in 0..backlog.size - step {
    @bid[at] == 0 or @bid[at] % 4 == if at % 2 == 0 { even_rank } else { odd_rank }
  }

  for at in 0..backlog.size - step {
    is_manned = has_villager[at] & has_villager[at + step]
    capacity: Capacity = if is_manned { @capacity[at] } else { 0 }
    weight = handover.weight(backlog[at], backlog[at + step], capacity)
    rank = if (u8.wrap(at) & 1) == 0 { even_rank } else { odd_rank }
    @bid[at] = if weight == 0 { 0 } else { (weight << 2) | rank }
  }
}

simd fn find_best_bids(width: Size, east: [u8], south: [u8], edit best: [u8]) {
  require width >= 1, east.size == best.size, south.size == best.size

  for at in width..best.size {
    best[at] = max(max(east[at], east[at - 1]), max(south[at], south[at - width]))
  }
}

simd fn Lanes.pick_winners(edit self, step: Size, best_bid: [u8], backlog: [Backlog]) {
  require best_bid.size == backlog.size
  require @capacity.size == backlog.size

  // A street carries buckets only if it has the best bid at both of its ends.
  claim every at in 0..backlog.size - step {
    @flow[at] == 0 or (@bid[at] != 0 and @bid[at] == best_bid[at] == best_bid[at + step])
  }

  for at in 0..backlog.size - step {
    bid = @bid[at]
    has_won = (bid != 0) & (bid == best_bid[at]) & (bid == best_bid[at + step])
    flow = handover.flow(backlog[at], backlog[at + step], @capacity[at])
    @flow[at] = if has_won { flow } else { 0 }
  }
}

simd fn carry(width: Size, east: [Flow], south: [Flow], edit backlog: [Backlog]) {
  require width >= 1, east.size == backlog.size, south.size == backlog.size
  require backlog.size >= 2 * width
  proved require every at in 0..backlog.size {
    width <= at < backlog.size - width or (east[at] == 0 and south[at] == 0)
  }

  claim backlog.sum() == old backlog.sum()

  for at in width..backlog.size {
    // These buckets have left a cell that's done, for one that isn't.
    invariant backlog.sum() + east[at - 1] + south[at - width..at].sum() == old backlog.sum()

    net = east[at - 1] + south[at - width] - east[at] - south[at]
    backlog[at] = u8(i8(backlog[at]) + net)
  }
}
