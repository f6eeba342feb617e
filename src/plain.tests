// The plain version of the whole simulation, which the real one is compared with. It has a list for
// each fact about a cell, visits every cell in every tick, and leaves sampling and shuffling to the
// library. It shares only the grid and the rules for one handover with the real one.
import random { Rng }
import ./grid { Grid, Heading, Spot, Street }
import ./handover

pub data ModelCell {
  // These are for the streets to the east and to the south.
  capacity: [u8; 2] = [0, 0],
  has_fallen: [Bool; 2] = [false, false],
  flow: [Int; 2] = [0, 0],
  has_spring: Bool = false,
  has_well: Bool = false,
  has_villager: Bool = false,
  backlog: Int = 0,
  was_built: Bool = false,
  fuel: Int = 0,
  damp: Int = 0,
  heat: Int = 0,
}

type Hazard = spark(Int) | cave_in(Street)

pub type Model {
  grid: Grid,
  rng: Rng,
  events: List<(Int, Hazard)> = [],
  ticks: Int = 0,
  pub cells: List<ModelCell>,
  pub drawn: Int = 0,
  pub thrown: Int = 0,
  pub lost: Int = 0,
  pub doused: Int = 0,
}

pub fn Model.generate(grid: Grid, ticks: Int, take rng: Rng) -> Model {
  var plain = Model { grid, rng, cells: List.filled(grid.size(), ModelCell {}) }
  streets = plain.lay_streets()
  blocks = plain.build_houses()
  plain.find_springs()

  sparks = plain.rng.sample(blocks, blocks.size.ceil_div(8))
  for i, block in sparks {
    plain.events.push((ticks * 9 / 10 * i / sparks.size, :spark(block)))
  }

  falls = plain.rng.sample(streets, streets.size / 5)
  for i, street in falls {
    plain.events.push((1 + ticks * i / falls.size, :cave_in(street)))
  }

  plain.run_events()
  plain
}

fn Model.lay_streets(edit self) -> List<Street> {
  kinds: [u8; 5] = [1, 1, 2, 2, 3]
  rows = List.filled_by(@grid.height, _ => kinds[@rng.below(5)])
  columns = List.filled_by(@grid.width, _ => kinds[@rng.below(5)])
  var laid = List<Street>()
  for cell in @grid.first()..@grid.end() {
    spot = @grid.spot(cell)
    for heading in Heading.all {
      (kind, leaves_village) = match heading {
        :east => (rows[spot.row], spot.column == @grid.width - 1)
        :south => (columns[spot.column], spot.row == @grid.height - 1)
      }

      if leaves_village or (kind == 1 and @rng.chance(0.25)) { continue }
      @cells[cell].capacity[Int(heading)] = kind
      laid.push(Street { cell, heading })
    }
  }

  laid
}

fn Model.build_houses(edit self) -> List<Int> {
  var built = List<Int>()
  for row in 0..@grid.height - 1 {
    for column in 0..@grid.width - 1 {
      if not built.is_empty() and @rng.chance(0.12) { continue }
      block = @grid.cell(Spot { column, row })
      @cells[block].was_built = true
      @cells[block].fuel = @rng.between(60, 100)
      @cells[block].damp = @rng.between(10, 60)
      built.push(block)
    }
  }

  built
}

fn Model.find_springs(edit self) {
  for top in 0..@grid.height by 5 {
    for left in 0..@grid.width by 5 {
      column = left + @rng.below(min(5, @grid.width - left))
      row = top + @rng.below(min(5, @grid.height - top))
      @cells[@grid.cell(Spot { column, row })].has_spring = true
    }
  }
}

// Scatters wells and villagers as the unattended mode does.
pub fn Model.populate(edit self, villagers: Int) {
  crossings = List.filled_by(@grid.width * @grid.height, i => @grid.first() + i)
  springs = crossings.filter(cell => @cells[cell].has_spring)
  wells = @rng.sample(springs, springs.size.ceil_div(10))
  var others = crossings.filter(cell => not wells.has(cell))
  @rng.shuffle(edit others)
  for cell in wells { @cells[cell].has_well = true }
  for cell in (wells + others)[..villagers] { @cells[cell].has_villager = true }
}

// Returns false if the walk is refused.
pub fn Model.send(edit self, from: Int, to: Int) -> Bool {
  if not @cells[from].has_villager or @cells[to].has_villager { return false }
  if not @leads(from, to, 6, has_buckets: @cells[from].backlog > 0) { return false }

  (@cells[from].has_villager, @cells[to].has_villager) = (false, true)
  @cells[to].backlog = replace(edit @cells[from].backlog, 0)
  true
}

// Whether a walk is refused, and would be accepted if the villager held no buckets.
pub fn Model.is_stopped_by_buckets(self, from: Int, to: Int) -> Bool {
  var laden = copy self, emptied = copy self
  emptied.cells[from].backlog = 0
  not laden.send(from, to) and emptied.send(from, to)
}

// Tries every way that counts at most `left`. No bucket crosses a fallen street.
fn Model.leads(self, from: Int, to: Int, left: Int, has_buckets: Bool) -> Bool {
  if from == to or left <= 0 { return from == to and left >= 0 }
  @grid.streets_at(from).any(street => {
    next = if street.cell == from { @grid.far_end(street) } else { street.cell }
    if @cells[street.cell].has_fallen[Int(street.heading)] {
      not has_buckets and @leads(next, to, left - 3, has_buckets)
    } else {
      @cells[street.cell].capacity[Int(street.heading)] > 0
        and @leads(next, to, left - 1, has_buckets)
    }
  })
}

pub fn Model.tick(edit self) {
  @ticks += 1
  @burn(@throw())
  @run_events()

  var ranks = [0, 1, 2, 3]
  @rng.shuffle(edit ranks)
  @hand_over(ranks)
  for edit cell in @cells {
    if not cell.has_villager or not cell.has_well { continue }
    count = min(8 - cell.backlog, 2)
    cell.backlog += count
    @drawn += count
  }
}

// Returns the hits on each block.
fn Model.throw(edit self) -> List<Int> {
  var hits = List.filled(@cells.size, 0)
  for cell in @grid.first()..@grid.end() {
    if @cells[cell].backlog == 0 { continue }
    var target = cell - @grid.width - 1
    for block in [cell - @grid.width, cell - 1, cell] {
      if @cells[block].heat > @cells[target].heat { target = block }
    }

    if @cells[target].heat == 0 { continue }
    hits[target] += 1
    @cells[cell].backlog -= 1
    @thrown += 1
  }

  hits
}

fn Model.burn(edit self, hits: [Int]) {
  was_blazing = @cells.map(cell => cell.heat >= 30)
  for block in @grid.first()..@grid.end() {
    edit house = @cells[block]
    if house.heat > 0 {
      house.heat = max(min(house.heat + 1, 60) - 3 * hits[block], 0)
      house.damp = if house.heat == 0 { 40 } else { 0 }
      if house.heat == 0 { @doused += 1 } else { house.fuel -= 1 }
      if house.fuel == 0 {
        house.heat = 0
        @collapse(@grid.streets_around(block)[@rng.below(4)])
      }
    } else if house.fuel > 0 {
      for step in [-@grid.width, -1, 1, @grid.width] {
        if not was_blazing[block + step] { continue }
        house.damp = max(house.damp - 1, 0)
        if house.damp == 0 { house.heat = 20 }
      }
    }
  }
}

fn Model.run_events(edit self) {
  for (_, hazard) in @events.filter(event => event.0 == @ticks) {
    match hazard {
      :spark(block) => {
        edit house = @cells[block]
        if house.fuel > 0 and house.heat == 0 { (house.heat, house.damp) = (20, 0) }
      }
      :cave_in(street) => @collapse(street)
    }
  }
}

fn Model.collapse(edit self, street: Street) {
  if replace(edit @cells[street.cell].capacity[Int(street.heading)], 0) == 0 { return }
  @cells[street.cell].has_fallen[Int(street.heading)] = true
  for cell in [street.cell, @grid.far_end(street)] {
    @lost += replace(edit @cells[cell].backlog, 0)
  }
}

fn Model.hand_over(edit self, ranks: [Int; 4]) {
  var bids = List<(Street, Int, Int)>(), best = List.filled(@cells.size, 0)
  for cell in @grid.first()..@grid.end() {
    @cells[cell].flow = [0, 0]
    for heading in Heading.all {
      street = Street { cell, heading }
      far_end = @grid.far_end(street)
      if not @cells[cell].has_villager or not @cells[far_end].has_villager { continue }
      (near, far) = (u8(@cells[cell].backlog), u8(@cells[far_end].backlog))
      capacity = @cells[cell].capacity[Int(heading)]
      bid = 4 * Int(handover.weight(near, far, capacity)) + ranks[2 * Int(heading) + cell % 2]
      bids.push((street, bid, Int(handover.flow(near, far, capacity))))
      for end in [cell, far_end] { best[end] = max(best[end], bid) }
    }
  }

  for (street, bid, flow) in bids {
    far_end = @grid.far_end(street)
    if bid < best[street.cell] or bid < best[far_end] { continue }
    @cells[street.cell].flow[Int(street.heading)] = flow
    @cells[street.cell].backlog -= flow
    @cells[far_end].backlog += flow
  }
}
