// A village as it stands before the fire, and all the bad luck that's in store for it. None of this
// depends on what the player does.
import random { Rng }
import ./fire { Fire, House }
import ./grid { Grid, Heading, Spot, Street }
import ./handover { Capacity }

const alley: Capacity = 1
const lane: Capacity = 2
const avenue: Capacity = 3

// Each row and column of the grid is one of these from end to end.
const road_kinds = [alley, alley, lane, lane, avenue]

const missing_alley_chance = 0.25
const green_chance = 0.12

// There's one spring somewhere in each square of this many crossings a side.
const spring_spacing = 5

// Over a whole game, one house in this many is hit by a spark, and one street in this many caves
// in.
const houses_per_spark = 8
const streets_per_cave_in = 5

pub type Hazard = spark(Int) | cave_in(Street)

// `tick` counts from 1, so an event at 0 comes before the first.
pub data Event { tick: Int, hazard: Hazard }

pub data Plan {
  grid: Grid,
  east: List<Capacity>,
  south: List<Capacity>,
  // The houses.
  fire: Fire,
  has_spring: List<Bool>,
  // These are in the order of their ticks.
  events: List<Event> = [],
}

// Returns a village with no streets, houses or springs.
pub fn Plan.empty(grid: Grid) -> Plan {
  Plan {
    grid,
    east: List.filled(grid.size(), 0),
    south: List.filled(grid.size(), 0),
    fire: Fire.new(grid),
    has_spring: List.filled(grid.size(), false),
  }
}

// The bad luck is spread over `ticks`, so a long run has fires and cave-ins until near its end.
pub fn Plan.generate(grid: Grid, ticks: u32, edit rng: Rng) -> Plan {
  var plan = Plan.empty(grid)
  streets = plan.lay_streets(edit rng)
  blocks = plan.build_houses(edit rng)
  plan.find_springs(edit rng)

  sparks = rng.sample(blocks, blocks.size.ceil_div(houses_per_spark))
  for i, block in sparks {
    plan.events.push(Event {
      tick: share(Int(ticks) * 9 / 10, i, sparks.size),
      hazard: :spark(block),
    })
  }

  cave_ins = rng.sample(streets, streets.size / streets_per_cave_in)
  for i, street in cave_ins {
    plan.events.push(Event { tick: 1 + share(ticks, i, cave_ins.size), hazard: :cave_in(street) })
  }

  plan.events.sort_by_int(event => event.tick)
  plan
}

fn share(total: Int, part: Int, whole: Int) -> Int { Int(i128(total) * part / whole) }

pub fn Plan.capacity(self, street: Street) -> edit Capacity {
  match street.heading {
    :east => @east[street.cell]
    :south => @south[street.cell]
  }
}

// Returns the streets that it laid.
fn Plan.lay_streets(edit self, edit rng: Rng) -> List<Street> {
  rows = List.filled_by(@grid.height, _ => road_kinds[rng.below(road_kinds.size)])
  columns = List.filled_by(@grid.width, _ => road_kinds[rng.below(road_kinds.size)])
  var laid = List<Street>()
  for cell in @grid.first()..@grid.end() {
    spot = @grid.spot(cell)
    for heading in Heading.all {
      (kind, leaves_village) = match heading {
        :east => (rows[spot.row], spot.column == @grid.width - 1)
        :south => (columns[spot.column], spot.row == @grid.height - 1)
      }

      if leaves_village or (kind == alley and rng.chance(missing_alley_chance)) { continue }
      @capacity(Street { cell, heading }) = kind
      laid.push(Street { cell, heading })
    }
  }

  laid
}

// Returns the blocks that it built on.
fn Plan.build_houses(edit self, edit rng: Rng) -> List<Int> {
  var built = List<Int>()
  for row in 0..@grid.height - 1 {
    for column in 0..@grid.width - 1 {
      // The first block always has a house, so even the smallest village has something to save.
      if not built.is_empty() and rng.chance(green_chance) { continue }
      block = @grid.cell(Spot { column, row })
      @fire.build(block, House { fuel: u8(rng.between(60, 100)), damp: u8(rng.between(10, 60)) })
      built.push(block)
    }
  }

  built
}

fn Plan.find_springs(edit self, edit rng: Rng) {
  for top in 0..@grid.height by spring_spacing {
    for left in 0..@grid.width by spring_spacing {
      column = left + rng.below(min(spring_spacing, @grid.width - left))
      row = top + rng.below(min(spring_spacing, @grid.height - top))
      @has_spring[@grid.cell(Spot { column, row })] = true
    }
  }
}
