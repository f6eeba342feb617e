import random
import ./grid { Grid, Heading, Street }

// The crossings are 4, 5 and 6 above 7, 8 and 9, and these streets go around the edge.
fn ring() -> Streets {
  var streets = Streets.new(Grid { width: 3, height: 2 })
  for cell in [4, 5, 7, 8] { streets.lay(Street { cell, heading: :east }, 1) }
  for cell in [4, 6] { streets.lay(Street { cell, heading: :south }, 3) }
  streets
}

fn drawn(found: [Size?]) -> Text {
  found[4..10].map(distance => if distance is some(length) { "{length}" } else { "-" }).join("")
}

test "a distance is to the nearest start, whatever the streets carry" {
  expect drawn(distances(ring(), :blocks, [5], [])) == "101232"
  expect drawn(distances(ring(), :blocks, [5, 9], [])) == "101210"
  expect drawn(distances(ring(), :blocks, [], [])) == "------"
}

test "a way goes around a fallen street or a closed crossing, if it can" {
  var streets = ring()
  expect drawn(distances(streets, :blocks, [4], [5])) == "0-4123"

  _ = streets.collapse(Street { cell: 4, heading: :east })
  expect drawn(distances(streets, :blocks, [4], [])) == "054123"
  expect drawn(distances(streets, :blocks, [4], [9])) == "0--12-"
}

test "a climb counts as 3, and is only taken if it's shorter than going around" {
  var streets = ring()
  _ = streets.collapse(Street { cell: 4, heading: :east })
  expect drawn(distances(streets, :is_climbed, [4], [])) == "034123"
  expect drawn(distances(streets, :is_climbed, [7], [])) == "143012"
  expect drawn(distances(streets, :is_climbed, [4], [5])) == "0-4123"
}

test "a way may be all climbs, but has none where no street was built" {
  var streets = ring()
  for number in 8..20 { _ = streets.collapse(Street.numbered(number)) }
  expect drawn(distances(streets, :is_climbed, [5], [])) == "303696"
  expect drawn(distances(streets, :blocks, [5], [])) == "-0----"
}

// The plain version, which goes through the streets until none of them gives a shorter way.
fn plain_distances(links: [(Int, Int, Int)], starts: [Int], closed: [Int]) -> Map<Int, Int> {
  var best = Map.of(starts, cell => (cell, 0)), has_changed = true
  while replace(edit has_changed, false) {
    for (from, to, count) in links {
      length = (best.get(from) else continue) + count
      if closed.has(to) or (best.get(to) is some(known) and known <= length) { continue }
      best[to] = length
      has_changed = true
    }
  }

  best
}

test "the search finds the same distances as the plain version" (seed: u32, rubble: Rubble) {
  var rng = random.new(seed)
  grid = Grid { width: 3 + 2 * rng.below(4), height: 2 + rng.below(6) }
  var streets = Streets.new(grid), links = List<(Int, Int, Int)>()
  var starts = List<Int>(), closed = List<Int>(), built = List<Street>()
  for cell in grid.first()..grid.end() {
    if rng.chance(0.1) { starts.push(cell) } else if rng.chance(0.1) { closed.push(cell) }
    for heading in Heading.all {
      street = Street { cell, heading }
      far_end = grid.far_end(street)
      if far_end >= grid.end() or (heading is :east and grid.spot(far_end).column == 0) { continue }
      streets.lay(street, u8(rng.below(4)))
      if streets.capacity(street) > 0 { built.push(street) }
    }
  }

  fallen = rng.sample(built, rng.below(built.size + 1))
  for street in fallen { _ = streets.collapse(street) }
  for street in built {
    if fallen.has(street) and rubble is :blocks { continue }
    (near, far, count) = (street.cell, grid.far_end(street), if fallen.has(street) { 3 } else { 1 })
    links.extend([(near, far, count), (far, near, count)])
  }

  expected = plain_distances(links, starts, closed)
  for cell, distance in distances(streets, rubble, starts, closed) {
    expect distance == expected.get(cell)
  }
}
