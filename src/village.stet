// The whole simulation, a tick at a time. It uses no ports, so its generator is its only chance.
import random { Rng }
import ./brigade { Brigade, Ranks }
import ./fire { Fire }
import ./grid { Heading, Spot, Street }
import ./plan { Plan }

pub type Village {
  pub readonly plan: Plan,
  pub readonly brigade: Brigade,
  pub readonly fire: Fire,
  // The ticks that have been run.
  pub readonly ticks: Int = 0,
  // The first of the plan's events that's still to come.
  next_event: Size = 0,
  rng: Rng,
}

pub table Refusal | message: Str {
  outside         | "that's outside the village"
  occupied        | "a villager is already there"
  no_spring       | "a well can only be dug at a spring"
  already_dug     | "a well is already there"
}

pub fn Village.new(take plan: Plan, take rng: Rng) -> Village {
  var village = Village {
    brigade: Brigade.new(plan.grid, plan.east, plan.south),
    fire: plan.fire,
    plan,
    rng,
  }

  village.run_due_events()
  village
}

pub fn Village.place_villager(edit self, spot: Spot) {
  if not @plan.grid.has(spot) { fail Refusal.outside }
  cell = @plan.grid.cell(spot)
  if @brigade.has_villager[cell] { fail Refusal.occupied }
  @brigade.add_villager(cell)
}

pub fn Village.dig_well(edit self, spot: Spot) {
  if not @plan.grid.has(spot) { fail Refusal.outside }
  cell = @plan.grid.cell(spot)
  if not @plan.has_spring[cell] { fail Refusal.no_spring }
  if @brigade.has_well[cell] { fail Refusal.already_dug }
  @brigade.add_well(cell)
}

// Buckets are thrown, then handed over, then drawn. In any other order, one that had just arrived
// could move again in the same tick.
pub fn Village.tick(edit self) {
  claim never allocates
  claim never frees

  @ticks += 1
  @brigade.throw(@fire)
  @fire.burn(@brigade.hits())

  // A house that collapses falls across one of its four streets.
  for block in @fire.collapsed() {
    @brigade.collapse(@plan.grid.streets_around(block)[@rng.below(4)])
  }

  @run_due_events()

  var ranks: Ranks = [0, 1, 2, 3]
  @rng.shuffle(edit ranks)
  @brigade.hand_over(ranks)
  @brigade.draw()
}

fn Village.run_due_events(edit self) {
  while @plan.events.get(@next_event) is some(event) and event.tick <= @ticks {
    match event.hazard {
      :spark(block) => @fire.spark(block)
      :cave_in(street) => @brigade.collapse(street)
    }

    @next_event += 1
  }
}

pub fn Village.has_fallen(self, street: Street) -> Bool {
  @plan.capacity(street) > 0 and @brigade.capacity(street) == 0
}

// Returns the streets that the plan has caving in during the next `ticks` ticks.
pub fn Village.cave_ins_within(self, ticks: Int) -> Set<Street> {
  var streets = Set<Street>()
  for event in @plan.events[@next_event..] {
    if event.tick > @ticks + ticks { break }
    if event.hazard is :cave_in(street) { streets.add(street) }
  }

  streets
}

pub data Damage { houses: Int, ruins: Int, burning: Int, fallen_streets: Int }

pub fn Village.damage(self) -> Damage {
  var fallen_streets = 0
  for cell in @plan.grid.first()..@plan.grid.end() {
    for heading in Heading.all { fallen_streets += Int(@has_fallen(Street { cell, heading })) }
  }

  Damage { houses: @fire.houses, ruins: @fire.ruin_count(), burning: @fire.burning, fallen_streets }
}
