// Sending a villager to another crossing: the rules, for claims, and then the code that keeps them.
// What a turn allows is in game.stet, and the search for the shortest way is in ways.stet.
part of village

// Each rule builds on those above it. They call none of the code below, so that no slip can change
// both.

// What fallen streets are to the villager at this cell.
pub spec fn Village.rubble_by_rule(self, cell: Int) -> Rubble {
  if @brigade.holds(cell) == 0 { :is_climbed } else { :blocks }
}

// Whether `to` is empty, and a way that counts at most 6 leads there.
pub spec fn Village.is_in_reach(self, from: Int, to: Int, rubble: Rubble) -> Bool {
  not @brigade.villagers.holds(to) and ways.is_within(@brigade.streets, rubble, [from], [], to, 6)
}

// Whether there's a villager at `from` who could walk to `to`, if fallen streets were as `rubble`
// says, whatever they hold.
spec fn Village.could_walk(self, from: Spot, to: Spot, rubble: Rubble) -> Bool {
  @grid.has(from)
    and @grid.has(to)
    and @brigade.villagers.holds(@grid.cell(from))
    and @is_in_reach(@grid.cell(from), @grid.cell(to), rubble)
}

// Whether they can walk there with what they do hold.
pub spec fn Village.allows_walk(self, from: Spot, to: Spot) -> Bool {
  @grid.has(from) and @could_walk(from, to, @rubble_by_rule(@grid.cell(from)))
}

// Whether they can't, and could if they held no buckets.
pub spec fn Village.only_buckets_stop(self, from: Spot, to: Spot) -> Bool {
  not @allows_walk(from, to) and @could_walk(from, to, :is_climbed)
}

// The most that a walk's way can count.
const longest_walk = 6

pub fn Village.send_villager(edit self, from: Spot, to: Spot) {
  claim succeeds == (old self).allows_walk(from, to)
  claim (fails Refusal.has_buckets) == (old self).only_buckets_stop(from, to)
  claim if fails { identical(self, old self) }
  claim if succeeds {
    @brigade.follows_walk(old @brigade, @grid.cell(from), @grid.cell(to))
  }

  // No bucket is carried over a fallen street.
  claim if succeeds and @brigade.holds(@grid.cell(to)) > 0 {
    (old self).could_walk(from, to, :blocks)
  }

  // Whatever they hold, a villager can go to an empty crossing along 6 standing streets.
  claim if (old self).could_walk(from, to, :blocks) { succeeds }

  if not @grid.has(from) or not @grid.has(to) { fail Refusal.outside }
  if not @has_villager(from) { fail Refusal.nobody }
  if @has_villager(to) { fail Refusal.occupied }

  (start, end) = (@grid.cell(from), @grid.cell(to))
  proof ways.climbing_loses_no_way(@brigade.streets, [start], [], 6)
  distance = @distances_from(start, @rubble_for(start))[end]
  if not is_walkable(distance) {
    // The buckets are to blame only if the villager could get there without them.
    if is_walkable(@distances_from(start, :is_climbed)[end]) { fail Refusal.has_buckets }
    fail if distance is none { Refusal.no_way } else { Refusal.too_far }
  }

  @brigade.move_villager(start, end)
}

// Returns the cells that a villager at this spot could be sent to.
pub fn Village.destinations(self, from: Spot) -> List<Int> {
  claim every cell: Int {
    result.has(cell)
      == (@grid.first() <= cell < @grid.end()
        and @is_in_reach(@grid.cell(from), cell, @rubble_by_rule(@grid.cell(from))))
  }

  start = @grid.cell(from)
  distances = @distances_from(start, @rubble_for(start))
  prove every cell in @grid.first()..@grid.end() {
    @is_in_reach(start, cell, @rubble_by_rule(start))
      == (not @brigade.villagers.holds(cell) and ways.is_at_most(distances, cell, 6))
  }

  @grid.cells().filter(cell => not @brigade.villagers.has(cell) and is_walkable(distances[cell]))
}

// Only the empty-handed climb, since a walker takes their buckets along, and no bucket crosses a
// fallen street.
fn Village.rubble_for(self, cell: Int) -> Rubble {
  if @brigade.backlog(cell) == 0 { :is_climbed } else { :blocks }
}

// A walk may pass other villagers, so no crossing is closed to it.
fn Village.distances_from(self, cell: Int, rubble: Rubble) -> List<Size?> {
  ways.distances(@brigade.streets, rubble, [cell], [])
}

fn is_walkable(distance: Size?) -> Bool { distance is some(length) and length <= longest_walk }
