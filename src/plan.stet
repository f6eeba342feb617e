// A village as it stands before the fire, and all the bad luck that's in store for it. None of this
// depends on what the player does.
import random { Rng }
import ./fire { Fire, House }
import ./flags { Flags }
import ./grid { Grid, Spot, Street, spot_of_cell }
import ./handover { Capacity }
import ./roll { Roll }
import ./schedule { Schedule }
import ./streets { Streets }

const alley: Capacity = 1
const lane: Capacity = 2
const avenue: Capacity = 3

// Each row and column of the grid is one of these from end to end.
const road_kinds = [alley, alley, lane, lane, avenue]

const missing_alley_chance = 0.25
const green_chance = 0.12

// There's one spring somewhere in each square of this many crossings a side.
const spring_spacing = 5

// Over a whole game, one house in this many is hit by a spark, and one street in this many caves
// in.
const houses_per_spark = 8
const streets_per_cave_in = 5

pub data Plan {
  grid: Grid,
  streets: Streets,
  // The houses.
  fire: Fire,
  springs: Flags,
  // A spark's target is a block, and a cave-in's is a street's number.
  sparks: Schedule,
  cave_ins: Schedule,
}

pub spec fn Plan.is_sound(self) -> Bool {
  @streets.grid == @grid and @fire.grid == @grid and @fire.is_sound()
}

// Returns a village with no streets, houses or springs.
pub fn Plan.empty(grid: Grid) -> Plan {
  claim result.grid == grid and result.streets.grid == grid and result.streets.are_standing()
  claim result.fire.grid == grid and result.fire.is_sound()

  Plan {
    grid,
    streets: Streets.new(grid),
    fire: Fire.new(grid),
    springs: Flags.new(grid.size()),
    sparks: Schedule.empty(),
    cave_ins: Schedule.empty(),
  }
}

// The bad luck is spread over `ticks`, so a long run has fires and cave-ins until near its end.
pub fn Plan.generate(grid: Grid, ticks: u32, edit rng: Rng) -> Plan {
  claim result.grid == grid and result.is_sound()

  var plan = Plan.empty(grid)
  laid = plan.lay_streets(edit rng)
  built = plan.build_houses(edit rng)
  plan.find_springs(edit rng)

  sparks = built.sample(built.size.ceil_div(houses_per_spark), edit rng)
  plan.sparks = Schedule.new(sparks, first_tick: 0, duration: u32(Int(ticks) * 9 / 10))

  cave_ins = laid.sample(laid.size / streets_per_cave_in, edit rng)
  plan.cave_ins = Schedule.new(cave_ins, first_tick: 1, duration: ticks)
  plan
}

// Returns the numbers of the streets that it laid.
fn Plan.lay_streets(edit self, edit rng: Rng) -> Roll {
  proved require @streets.grid == @grid and @streets.are_standing()
  claim @streets.grid == @grid

  rows = List.filled_by(@grid.height, _ => road_kinds[rng.below(road_kinds.size)])
  columns = List.filled_by(@grid.width, _ => road_kinds[rng.below(road_kinds.size)])
  var laid = Flags.new(2 * @grid.size())
  for row, across in rows {
    for column, down in columns {
      proof spot_of_cell(@grid, Spot { column, row })
      cell = @grid.cell(Spot { column, row })
      if column < @grid.width - 1 {
        @lay(Street { cell, heading: :east }, across, edit laid, edit rng)
      }

      if row < @grid.height - 1 {
        @lay(Street { cell, heading: :south }, down, edit laid, edit rng)
      }
    }
  }

  Roll.new(laid)
}

inline fn Plan.lay(edit self, street: Street, kind: Capacity, edit laid: Flags, edit rng: Rng) {
  is_missing = kind == alley and rng.chance(missing_alley_chance)
  @streets.lay(street, if is_missing { 0 } else { kind })
  laid.set(street.number(), not is_missing)
}

// Returns the blocks that it built on.
fn Plan.build_houses(edit self, edit rng: Rng) -> Roll {
  proved require @fire.is_sound()
  claim @fire.is_sound()

  var built = Flags.new(@grid.size())
  for row in 0..@grid.height - 1 {
    for column in 0..@grid.width - 1 {
      // The first block always has a house, so even the smallest village has something to save.
      if @fire.houses > 0 and rng.chance(green_chance) { continue }
      block = @grid.cell(Spot { column, row })
      @fire.build(block, House { fuel: u8(rng.between(60, 100)), damp: u8(rng.between(10, 60)) })
      built.add(block)
    }
  }

  Roll.new(built)
}

fn Plan.find_springs(edit self, edit rng: Rng) {
  for top in 0..@grid.height by spring_spacing {
    for left in 0..@grid.width by spring_spacing {
      column = left + rng.below(min(spring_spacing, @grid.width - left))
      row = top + rng.below(min(spring_spacing, @grid.height - top))
      @springs.add(@grid.cell(Spot { column, row }))
    }
  }
}
