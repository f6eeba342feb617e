import random
import ./fire { House }
import ./grid { Spot }

// A row of villagers, with a well at its west end. Each capacity is that of the next street.
fn line_of(capacities: [Capacity]) -> (Grid, Brigade) {
  grid = Grid { width: (capacities.size + 1) | 3, height: 2 }
  var streets = Streets.new(grid)
  for i, capacity in capacities {
    streets.lay(Street { cell: grid.first() + i, heading: :east }, capacity)
  }

  var line = Brigade.new(grid, streets, Flags.new(grid.size()))
  for i in 0..=capacities.size { line.add_villager(grid.first() + i) }
  line.add_well(grid.first())
  (grid, line)
}

fn Brigade.step(edit self, edit rng: random.Rng) {
  var ranks: Ranks = [0, 1, 2, 3]
  rng.shuffle(edit ranks)
  @hand_over_and_draw(ranks)
}

// Returns how many ticks it takes for a bucket to reach the end of a line.
fn ticks_to_cross(capacities: [Capacity]) -> Int? {
  var (grid, line) = line_of(capacities), rng = random.new(1)
  for tick in 1..=5000 {
    line.step(edit rng)
    if line.backlog(grid.first() + capacities.size) > 0 { return tick }
  }

  none
}

test "a well fills a queue and no more" {
  var (grid, line) = line_of([])
  for expected in [2, 4, 6, 8, 8] {
    line.hand_over_and_draw([0, 1, 2, 3])
    expect line.backlog(grid.first()) == expected and line.ledger.drawn == expected
  }
}

test "every bucket is counted when a large village is all wells" {
  grid = Grid { width: 129, height: 130 }
  var everyone = Flags.new(grid.size())
  everyone.add_range(grid.first(), grid.end())
  var crew = Brigade.new(grid, Streets.new(grid), everyone)
  for cell in grid.first()..grid.end() { crew.add_well(cell) }
  crew.hand_over_and_draw([0, 1, 2, 3])
  expect crew.ledger.drawn == 2 * 129 * 130 and crew.held() == crew.ledger.drawn
}

test "a collapse loses the buckets at both ends, and nothing crosses afterwards" {
  var (grid, line) = line_of([3, 3]), rng = random.new(1)
  for _ in 0..100 { line.step(edit rng) }
  line.collapse(Street { cell: grid.first(), heading: :east })
  expect line.ledger == Ledger { drawn: 24, lost: 16 }

  for _ in 0..100 { line.step(edit rng) }
  expect List.filled_by(3, i => line.backlog(grid.first() + i)) == [8, 4, 4]
}

test "a fallen street's flow comes from the queues, and stops with the next round" {
  var (grid, line) = line_of([3])
  street = Street { cell: grid.first(), heading: :east }
  for _ in 0..2 { line.hand_over_and_draw([0, 1, 2, 3]) }
  line.collapse(street)
  expect line.flow(street) == 1

  for _ in 0..3 {
    line.hand_over_and_draw([0, 1, 2, 3])
    expect line.flow(street) == 0 and line.backlog(grid.first() + 1) == 0
  }
}

test "a villager throws one bucket, at the hottest fire beside them" {
  var (grid, line) = line_of([1]), fire = Fire.new(grid)
  for _ in 0..2 { line.hand_over_and_draw([0, 1, 2, 3]) }
  fire.build(grid.first(), House { fuel: 9, damp: 0, heat: 20 })
  fire.build(grid.first() + 1, House { fuel: 9, damp: 0, heat: 21 })
  line.throw(fire)
  expect line.hits().sorted() == [grid.first(), grid.first() + 1] and line.held() == 2

  // Only the first has any left.
  for _ in 0..3 { line.throw(fire) }
  expect line.ledger == Ledger { drawn: 4, thrown: 4 }
}

test "a villager takes their buckets along, and leaves the last round's flows" {
  var (grid, line) = line_of([3])
  for _ in 0..2 { line.hand_over_and_draw([0, 1, 2, 3]) }
  line.move_villager(grid.first(), grid.first() + 2)
  expect List.filled_by(3, i => line.backlog(grid.first() + i)) == [0, 1, 3]
  expect line.flow(Street { cell: grid.first(), heading: :east }) == 1
}

test "a well that's left gives nothing until somebody stands on it" {
  var (grid, line) = line_of([3])
  line.move_villager(grid.first(), grid.first() + 2)
  line.hand_over_and_draw([0, 1, 2, 3])
  expect line.wells.has(grid.first()) and line.ledger.drawn == 0

  line.move_villager(grid.first() + 1, grid.first())
  line.hand_over_and_draw([0, 1, 2, 3])
  expect line.ledger.drawn == 2
}

test "no water passes through a crossing that's been left" {
  var (grid, line) = line_of([3, 3, 3]), rng = random.new(1)
  left = grid.first() + each(1, 2)
  line.move_villager(left, left + grid.width)
  for _ in 0..50 { line.step(edit rng) }
  expect [left - 1, left, left + 1].map(cell => line.backlog(cell)) == [8, 0, 0]
}

test "a long line delivers, but later than a short one" {
  short = ticks_to_cross(List.filled(5, 2)) else panic("the short line is stuck")
  long = ticks_to_cross(List.filled(40, 2)) else panic("the long line is stuck")
  expect 5 < short and short * 8 < long
}

// This one never delivers if a difference of one is weighted by capacity.
test "wide streets don't starve the alleys between them" {
  expect ticks_to_cross(List.filled_by(30, i => if i % 2 == 0 { 3 } else { 1 })) is not none
}

test "any line delivers, whatever its streets are" (seed: u32, length: u8) {
  var rng = random.new(seed)
  capacities = List.filled_by(1 + length % 24, _ => Capacity(u8(rng.between(1, 3))))
  expect ticks_to_cross(capacities) is not none
}

// The plain version. Its buckets are numbered, so it can see one move twice.
type Model {
  queues: Map<Spot, List<Int>> = Map(),
  wells: Set<Spot> = Set(),
  roads: List<Road> = [],
  drawn: Int = 0,
  thrown: Int = 0,
  lost: Int = 0,
}

type Road { from: Spot, to: Spot, capacity: Int, flow: Int = 0 }

fn Road.meets(self, other: Road) -> Bool {
  @from == other.from or @from == other.to or @to == other.from or @to == other.to
}

fn Road.street(self, grid: Grid) -> Street {
  Street { cell: grid.cell(@from), heading: if @from.row == @to.row { :east } else { :south } }
}

// Returns the weight and then the tie-break.
fn Model.priority(self, road: Road, ranks: Ranks) -> (Int, Int) {
  class =
    (if road.from.row == road.to.row { 0 } else { 2 }) + (road.from.column + road.from.row) % 2
  near = @queues.get(road.from) else return (0, 0)
  far = @queues.get(road.to) else return (0, 0)
  gap = (near.size - far.size).abs()
  (if gap == 1 and road.capacity > 0 { 1 } else { gap * road.capacity }, ranks[class])
}

fn Model.hand_over(edit self, ranks: Ranks) {
  priorities = @roads.map(road => @priority(road, ranks))
  var moved = Set<Int>()
  for i in 0..@roads.size {
    @roads[i].flow = 0
    road = @roads[i]
    if priorities[i].0 == 0 { continue }
    var is_heaviest = true
    for j, other in @roads {
      if j != i and priorities[j] >= priorities[i] and other.meets(road) { is_heaviest = false }
    }

    if not is_heaviest { continue }
    gap = @queues[road.from].size - @queues[road.to].size
    (giver, taker) = if gap > 0 { (road.from, road.to) } else { (road.to, road.from) }
    for _ in 0..min(gap.abs().ceil_div(2), road.capacity) {
      // The newest goes first, so one that had only just arrived would be caught.
      bucket = @queues[giver].pop() else panic("nothing to give")
      if moved.has(bucket) { panic("a bucket moved twice") }
      moved.add(bucket)
      @queues[taker].push(bucket)
      @roads[i].flow += gap.sign()
    }
  }
}

// A block has the spot of its north-west corner. Returns the hits on each.
fn Model.throw(edit self, fires: Map<Spot, Int>) -> Map<Spot, Int> {
  var hits = Map<Spot, Int>()
  for spot in @queues.keys() {
    var target: Spot? = none, hottest = 0
    for row in [spot.row - 1, spot.row] {
      for column in [spot.column - 1, spot.column] {
        heat = fires.get(Spot { column, row }) else continue
        if heat > hottest { (target, hottest) = (Spot { column, row }, heat) }
      }
    }

    block = target else continue
    if @queues[spot].pop() is none { continue }
    hits.increment(block)
    @thrown += 1
  }

  hits
}

fn Model.draw(edit self) {
  for spot in @wells {
    edit queue = @queues.get(spot) else continue
    for _ in 0..2 {
      if queue.size == 8 { break }
      queue.push(@drawn)
      @drawn += 1
    }
  }
}

fn Model.collapse(edit self, index: Int) {
  road = @roads[index]
  if road.capacity == 0 { return }
  @roads[index] = Road { ..road, capacity: 0 }
  for spot in [road.from, road.to] {
    edit queue = @queues.get(spot) else continue
    @lost += queue.size
    queue.clear()
  }
}

fn random_model(grid: Grid, edit rng: random.Rng) -> Model {
  var model = Model {}
  for row in 0..grid.height {
    for column in 0..grid.width {
      from = Spot { column, row }
      if rng.chance(0.9) { model.queues[from] = [] }
      if rng.chance(0.15) { model.wells.add(from) }
      for to in [Spot { column: column + 1, row }, Spot { column, row: row + 1 }] {
        if grid.has(to) { model.roads.push(Road { from, to, capacity: rng.below(4) }) }
      }
    }
  }

  model
}

fn brigade_like(model: Model, grid: Grid) -> Brigade {
  var streets = Streets.new(grid)
  for road in model.roads { streets.lay(road.street(grid), u8(road.capacity)) }
  var fast = Brigade.new(grid, streets, Flags.new(grid.size()))
  for spot, _ in model.queues { fast.add_villager(grid.cell(spot)) }
  for spot in model.wells { fast.add_well(grid.cell(spot)) }
  fast
}

test "a brigade moves the same buckets as the plain version" (seed: u32) {
  var rng = random.new(seed)
  grid = Grid { width: 3 + 2 * rng.below(3), height: 2 + rng.below(4) }
  var model = random_model(grid, edit rng)
  var fast = brigade_like(model, grid)
  for _ in 0..30 {
    var ranks: Ranks = [0, 1, 2, 3]
    rng.shuffle(edit ranks)

    // There are only two heats, so that some are tied.
    var fires = Map<Spot, Int>(), fire = Fire.new(grid)
    for _ in 0..rng.below(4) {
      block = Spot { column: rng.below(grid.width - 1), row: rng.below(grid.height - 1) }
      fires[block] = rng.between(1, 2)
    }

    for block, heat in fires {
      fire.build(grid.cell(block), House { fuel: 9, damp: 0, heat: u8(heat) })
    }

    fast.throw(fire)
    for block, count in model.throw(fires) {
      expect fast.hits().count(hit => hit == grid.cell(block)) == count
    }

    fast.hand_over_and_draw(ranks)
    model.hand_over(ranks)
    model.draw()
    if rng.chance(0.2) {
      index = rng.below(model.roads.size)
      fast.collapse(model.roads[index].street(grid))
      model.collapse(index)
    }

    from = Spot { column: rng.below(grid.width), row: rng.below(grid.height) }
    to = Spot { column: rng.below(grid.width), row: rng.below(grid.height) }
    if not model.queues.has(to) and model.queues.swap_remove(from) is some(carried) {
      model.queues[to] = carried
      fast.move_villager(grid.cell(from), grid.cell(to))
    }

    expect fast.villagers.count() == model.queues.size
    for spot, queue in model.queues { expect fast.backlog(grid.cell(spot)) == queue.size }
    for road in model.roads { expect fast.flow(road.street(grid)) == road.flow }
    expect fast.ledger == Ledger { drawn: model.drawn, thrown: model.thrown, lost: model.lost }
  }
}
