// The whole simulation, a tick at a time. It uses no ports, so its generator is its only chance.
import random { Rng }
import ./brigade { Brigade, Ranks, flows_keep_to_streets, steps_make_a_tick }
import ./fire { Fire }
import ./flags { Flags }
import ./grid { Grid, Spot, Street }
import ./plan { Plan }
import ./refusal { Refusal }
import ./schedule { Schedule }
import ./ways { Rubble }

// The most that a walk's way can count.
const longest_walk = 6

pub type Village {
  pub readonly grid: Grid,
  pub readonly springs: Flags,
  pub readonly brigade: Brigade,
  pub readonly fire: Fire,
  // The ticks that have been run.
  pub readonly ticks: Int = 0,
  sparks: Schedule,
  cave_ins: Schedule,
  rng: Rng,
}
  claim @brigade.grid == @grid and @fire.grid == @grid and @fire.is_sound()
  // A fallen street stays fallen, and one that's standing keeps its capacity.
  claim every method { @brigade.only_lost_streets(old @brigade) }

pub fn Village.new(take plan: Plan, take rng: Rng) -> Village {
  proved require plan.is_sound()

  nobody = Flags.new(plan.grid.size())
  Village.with_villagers(plan, nobody, rng)
}

// `villagers` has the cells of their crossings.
pub fn Village.with_villagers(take plan: Plan, take villagers: Flags, take rng: Rng) -> Village {
  proved require plan.is_sound()

  Plan { grid, streets, fire, springs, sparks, cave_ins } = take plan
  brigade = Brigade.new(grid, streets, villagers)
  var village = Village { grid, springs, brigade, fire, sparks, cave_ins, rng }
  village.run_due_events()
  village
}

pub fn Village.place_villager(edit self, spot: Spot) {
  claim @brigade.has_buckets_of(old @brigade)

  if not @grid.has(spot) { fail Refusal.outside }
  cell = @grid.cell(spot)
  if @brigade.villagers.has(cell) { fail Refusal.occupied }
  @brigade.add_villager(cell)
}

pub fn Village.dig_well(edit self, spot: Spot) {
  claim @brigade.has_buckets_of(old @brigade)

  if not @grid.has(spot) { fail Refusal.outside }
  cell = @grid.cell(spot)
  if not @springs.has(cell) { fail Refusal.no_spring }
  if @brigade.wells.has(cell) { fail Refusal.already_dug }
  @brigade.add_well(cell)
}

pub fn Village.send_villager(edit self, from: Spot, to: Spot) {
  claim succeeds == (old self).allows_walk(from, to)
  claim (fails Refusal.has_buckets) == (old self).only_buckets_stop(from, to)
  claim if fails { identical(self, old self) }
  claim if succeeds {
    @brigade.follows_walk(old @brigade, @grid.cell(from), @grid.cell(to))
  }

  // No bucket is carried over a fallen street.
  claim if succeeds and @brigade.holds(@grid.cell(to)) > 0 { @has_clear_way(from, to) }

  // Whatever they hold, a villager can go to an empty crossing along 6 standing streets.
  claim if @has_clear_way(from, to)
      and (old @brigade).villagers.holds(@grid.cell(from))
      and not (old @brigade).villagers.holds(@grid.cell(to)) {
    succeeds
  }

  if not @grid.has(from) or not @grid.has(to) { fail Refusal.outside }
  if not @has_villager(from) { fail Refusal.nobody }
  proof ways.climbing_loses_no_way(@brigade.streets, [@grid.cell(from)], [], 6)
  if @arrival_refusal(@distances_from(from), @grid.cell(to)) is some(refusal) {
    empty_handed = ways.distances(@brigade.streets, :is_climbed, [@grid.cell(from)], [])
    if @arrival_refusal(empty_handed, @grid.cell(to)) is none { fail Refusal.has_buckets }
    fail refusal
  }

  @brigade.move_villager(@grid.cell(from), @grid.cell(to))
}

spec fn Village.has_clear_way(self, from: Spot, to: Spot) -> Bool {
  @grid.has(from)
    and @grid.has(to)
    and ways.is_within(@brigade.streets, :blocks, [@grid.cell(from)], [], @grid.cell(to), 6)
}

pub spec fn Village.allows_walk(self, from: Spot, to: Spot) -> Bool {
  @grid.has(from)
    and @grid.has(to)
    and @brigade.villagers.holds(@grid.cell(from))
    and @is_in_reach(@grid.cell(from), @grid.cell(to))
}

// Whether a walk isn't allowed, and would be if the villager held no buckets.
pub spec fn Village.only_buckets_stop(self, from: Spot, to: Spot) -> Bool {
  not @allows_walk(from, to)
    and @grid.has(from)
    and @grid.has(to)
    and @brigade.villagers.holds(@grid.cell(from))
    and not @brigade.villagers.holds(@grid.cell(to))
    and ways.is_within(@brigade.streets, :is_climbed, [@grid.cell(from)], [], @grid.cell(to), 6)
}

pub spec fn Village.is_in_reach(self, from: Int, to: Int) -> Bool {
  rubble: Rubble = if @brigade.holds(from) == 0 { :is_climbed } else { :blocks }
  not @brigade.villagers.holds(to) and ways.is_within(@brigade.streets, rubble, [from], [], to, 6)
}

// Returns the cells that a villager at this spot could be sent to.
pub fn Village.destinations(self, from: Spot) -> List<Int> {
  claim every cell: Int {
    result.has(cell)
      == (@grid.first() <= cell < @grid.end() and @is_in_reach(@grid.cell(from), cell))
  }

  distances = @distances_from(from)
  prove every cell in @grid.first()..@grid.end() {
    @is_in_reach(@grid.cell(from), cell)
      == (not @brigade.villagers.holds(cell) and ways.is_at_most(distances, cell, 6))
  }

  @grid.cells().filter(cell => @arrival_refusal(distances, cell) is none)
}

pub fn Village.has_villager(self, spot: Spot) -> Bool { @brigade.villagers.has(@grid.cell(spot)) }

// A walk may pass other villagers, so no crossing is closed to it. Only the empty-handed climb,
// since a walker takes their buckets along, and no bucket crosses a fallen street.
fn Village.distances_from(self, spot: Spot) -> List<Size?> {
  cell = @grid.cell(spot)
  rubble: Rubble = if @brigade.backlog(cell) == 0 { :is_climbed } else { :blocks }
  ways.distances(@brigade.streets, rubble, [cell], [])
}

// Why a walk can't end at this cell, if it can't. `distances` are from where it starts.
fn Village.arrival_refusal(self, distances: [Size?], cell: Int) -> Refusal? {
  claim (result is none)
    == (not @brigade.villagers.holds(cell) and ways.is_at_most(distances, cell, 6))

  if @brigade.villagers.has(cell) { return :occupied }
  distance = distances[cell] else return :no_way
  if distance > longest_walk { :too_far } else { none }
}

// Returns the streets in the shortest unbroken line of villagers from each cell to a villager at a
// well. It's none for a villager who's cut off, and where there's nobody.
pub fn Village.distances_to_wells(self) -> List<Size?> {
  cells = @grid.cells()
  manned_wells = cells.filter(cell => @brigade.wells.has(cell) and @brigade.villagers.has(cell))
  unmanned = cells.filter(cell => not @brigade.villagers.has(cell))
  ways.distances(@brigade.streets, :blocks, manned_wells, unmanned)
}

// Returns the cells of the villagers who are cut off.
pub fn Village.cut_off(self) -> List<Int> {
  distances = @distances_to_wells()
  @grid.cells().filter(cell => @brigade.villagers.has(cell) and distances[cell] is none)
}

// Buckets are thrown, then handed over, then drawn. In any other order, one that had just arrived
// could move again in the same tick.
pub fn Village.tick(edit self) uses nothing {
  claim never allocates
  claim never frees

  // The throws and collapses leave each villager what rules.stet says, and a round starts from
  // that.
  claim @brigade.follows_round(@brigade.ready_since(old @brigade, old @fire))
  claim @brigade.books_tick(old @brigade, old @fire) and @brigade.has_people_of(old @brigade)

  // Every bucket that's thrown lands, and on a fire that a thrower aimed at.
  claim @brigade.hits().size == @brigade.ledger.thrown - old @brigade.ledger.thrown
  claim every block in @brigade.hits() { (old @brigade).aims_at(old @fire, block) }

  // The houses burn by the rules, under the buckets that were thrown, and then sparks may light
  // some.
  claim any burnt: Fire {
    burnt.has_burnt(old @fire, @brigade.hits()) and @fire.is_sparked_from(burnt)
  }

  // No bucket moves twice.
  claim every cell in @grid.first()..@grid.end() {
    @brigade.moves_once(old @brigade, old @fire, cell)
  }

  // No street carries more than it can. Nothing crosses the village's edge or a fallen street, even
  // one that fell in this tick.
  claim every street: Street {
    @brigade.carried(street).abs() <= @brigade.streets.carries(street)
  }

  claim every street: Street {
    @brigade.carried(street) == 0
      or (@grid.is_inside(street) and not @brigade.streets.is_down(street))
  }

  @ticks += 1
  @brigade.throw(@fire)
  spec thrown = @brigade
  @fire.burn(@brigade.hits())

  // A house that collapses falls across one of its four streets.
  for block in @fire.collapsed() {
    // Between the throws and the round, nothing happens to the brigade but collapses.
    invariant @brigade.follows_collapses(thrown)

    @brigade.collapse(@grid.streets_around(block)[@rng.below(4)])
  }

  @run_due_events()
  spec fallen = @brigade

  @brigade.hand_over_and_draw(shuffled_ranks(edit @rng))
  proof steps_make_a_tick(old @brigade, thrown, fallen, @brigade, old @fire)
  proof flows_keep_to_streets(@brigade, fallen.backlogs())
}

inline fn shuffled_ranks(edit rng: Rng) -> Ranks {
  claim every a in 0..4 {
    every b in 0..a { result[a] != result[b] }
  }

  var ranks: Ranks = [0, 1, 2, 3]
  rng.shuffle(edit ranks)
  ranks
}

fn Village.run_due_events(edit self) {
  claim @brigade.follows_collapses(old @brigade) and @fire.is_sparked_from(old @fire)

  while @sparks.pop_due(@ticks) is some(block) { @fire.spark(block) }

  while @cave_ins.pop_due(@ticks) is some(number) { @brigade.collapse(Street.numbered(number)) }
}

pub fn Village.has_fallen(self, street: Street) -> Bool { @brigade.streets.has_fallen(street) }

// Returns the streets that the plan has caving in during the next `ticks` ticks.
pub fn Village.cave_ins_within(self, ticks: Int) -> Set<Street> {
  Set.of(@cave_ins.due_by(@ticks + ticks).map(number => Street.numbered(number)))
}

pub data Damage { houses: Int, ruins: Int, burning: Int, fallen_streets: Int }

pub fn Village.damage(self) -> Damage {
  Damage {
    houses: @fire.houses,
    ruins: @fire.ruin_count(),
    burning: @fire.burning,
    fallen_streets: @brigade.streets.fallen_count(),
  }
}
