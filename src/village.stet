// The whole simulation, a tick at a time. It uses no ports, so its generator is its only chance.
part walks

import random { Rng }
import ./brigade { Brigade, Ranks, flows_keep_to_streets, steps_make_a_tick }
import ./fire { Fire }
import ./flags { Flags }
import ./grid { Grid, Spot, Street }
import ./plan { Plan }
import ./refusal { Refusal }
import ./schedule { Schedule }
import ./ways { Rubble }

pub type Village {
  pub readonly grid: Grid,
  pub readonly springs: Flags,
  pub readonly brigade: Brigade,
  pub readonly fire: Fire,
  // The ticks that have been run.
  pub readonly ticks: Int = 0,
  sparks: Schedule,
  cave_ins: Schedule,
  rng: Rng,
}
  claim @brigade.grid == @grid and @fire.grid == @grid and @fire.is_sound()
  // A fallen street stays fallen, and one that's standing keeps its capacity.
  claim every method { @brigade.only_lost_streets(old @brigade) }

pub fn Village.new(take plan: Plan, take rng: Rng) -> Village {
  proved require plan.is_sound()

  nobody = Flags.new(plan.grid.size())
  Village.with_villagers(plan, nobody, rng)
}

// `villagers` has the cells of their crossings.
pub fn Village.with_villagers(take plan: Plan, take villagers: Flags, take rng: Rng) -> Village {
  proved require plan.is_sound()

  Plan { grid, streets, fire, springs, sparks, cave_ins } = take plan
  brigade = Brigade.new(grid, streets, villagers)
  var village = Village { grid, springs, brigade, fire, sparks, cave_ins, rng }
  village.run_due_events()
  village
}

pub fn Village.place_villager(edit self, spot: Spot) {
  claim @brigade.has_buckets_of(old @brigade)

  if not @grid.has(spot) { fail Refusal.outside }
  cell = @grid.cell(spot)
  if @brigade.villagers.has(cell) { fail Refusal.occupied }
  @brigade.add_villager(cell)
}

pub fn Village.dig_well(edit self, spot: Spot) {
  claim @brigade.has_buckets_of(old @brigade)

  if not @grid.has(spot) { fail Refusal.outside }
  cell = @grid.cell(spot)
  if not @springs.has(cell) { fail Refusal.no_spring }
  if @brigade.wells.has(cell) { fail Refusal.already_dug }
  @brigade.add_well(cell)
}

pub fn Village.has_villager(self, spot: Spot) -> Bool { @brigade.villagers.has(@grid.cell(spot)) }

// Returns the streets in the shortest unbroken line of villagers from each cell to a villager at a
// well. It's none for a villager who's cut off, and where there's nobody.
pub fn Village.distances_to_wells(self) -> List<Size?> {
  cells = @grid.cells()
  manned_wells = cells.filter(cell => @brigade.wells.has(cell) and @brigade.villagers.has(cell))
  unmanned = cells.filter(cell => not @brigade.villagers.has(cell))
  ways.distances(@brigade.streets, :blocks, manned_wells, unmanned)
}

// Returns the cells of the villagers who are cut off.
pub fn Village.cut_off(self) -> List<Int> {
  distances = @distances_to_wells()
  @grid.cells().filter(cell => @brigade.villagers.has(cell) and distances[cell] is none)
}

// Buckets are thrown, then handed over, then drawn. In any other order, one that had just arrived
// could move again in the same tick.
pub fn Village.tick(edit self) uses nothing {
  claim never allocates
  claim never frees

  // The throws and collapses leave each villager what rules.stet says, and a round starts from
  // that.
  claim @brigade.follows_round(@brigade.ready_since(old @brigade, old @fire))
  claim @brigade.books_tick(old @brigade, old @fire) and @brigade.has_people_of(old @brigade)

  // Every bucket that's thrown lands, and on a fire that a thrower aimed at.
  claim @brigade.hits().size == @brigade.ledger.thrown - old @brigade.ledger.thrown
  claim every block in @brigade.hits() { (old @brigade).aims_at(old @fire, block) }

  // The houses burn by the rules, under the buckets that were thrown, and then sparks may light
  // some.
  claim any burnt: Fire {
    burnt.has_burnt(old @fire, @brigade.hits()) and @fire.is_sparked_from(burnt)
  }

  // No bucket moves twice.
  claim every cell in @grid.first()..@grid.end() {
    @brigade.moves_once(old @brigade, old @fire, cell)
  }

  // No street carries more than it can. Nothing crosses the village's edge or a fallen street, even
  // one that fell in this tick.
  claim every street: Street {
    @brigade.carried(street).abs() <= @brigade.streets.carries(street)
  }

  claim every street: Street {
    @brigade.carried(street) == 0
      or (@grid.is_inside(street) and not @brigade.streets.is_down(street))
  }

  @ticks += 1
  @brigade.throw(@fire)
  spec thrown = @brigade
  @fire.burn(@brigade.hits())

  // A house that collapses falls across one of its four streets.
  for block in @fire.collapsed() {
    // Between the throws and the round, nothing happens to the brigade but collapses.
    invariant @brigade.follows_collapses(thrown)

    @brigade.collapse(@grid.streets_around(block)[@rng.below(4)])
  }

  @run_due_events()
  spec fallen = @brigade

  @brigade.hand_over_and_draw(shuffled_ranks(edit @rng))
  proof steps_make_a_tick(old @brigade, thrown, fallen, @brigade, old @fire)
  proof flows_keep_to_streets(@brigade, fallen.backlogs())
}

inline fn shuffled_ranks(edit rng: Rng) -> Ranks {
  claim every a in 0..4 {
    every b in 0..a { result[a] != result[b] }
  }

  var ranks: Ranks = [0, 1, 2, 3]
  rng.shuffle(edit ranks)
  ranks
}

fn Village.run_due_events(edit self) {
  claim @brigade.follows_collapses(old @brigade) and @fire.is_sparked_from(old @fire)

  while @sparks.pop_due(@ticks) is some(block) { @fire.spark(block) }

  while @cave_ins.pop_due(@ticks) is some(number) { @brigade.collapse(Street.numbered(number)) }
}

pub fn Village.has_fallen(self, street: Street) -> Bool { @brigade.streets.has_fallen(street) }

// Returns the streets that the plan has caving in during the next `ticks` ticks.
pub fn Village.cave_ins_within(self, ticks: Int) -> Set<Street> {
  Set.of(@cave_ins.due_by(@ticks + ticks).map(number => Street.numbered(number)))
}

pub data Damage { houses: Int, ruins: Int, burning: Int, fallen_streets: Int }

pub fn Village.damage(self) -> Damage {
  Damage {
    houses: @fire.houses,
    ruins: @fire.ruin_count(),
    burning: @fire.burning,
    fallen_streets: @brigade.streets.fallen_count(),
  }
}
