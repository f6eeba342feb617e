// Why sweeping the village until nothing new is found gives the shortest distances.
part of ways

// Whether `found` has all the distances up to `limit`, and no others.
spec fn is_found_to(
  streets: Streets,
  rubble: Rubble,
  starts: [Int],
  closed: [Int],
  found: [Size?],
  limit: Int,
) -> Bool {
  found.size == streets.grid.size()
    and (every cell in 0..found.size { found[cell] is none or is_at_most(found, cell, limit) })
    and every cell: Int {
      every length in 0..=limit {
        is_at_most(found, cell, length) == is_within(streets, rubble, starts, closed, cell, length)
      }
    }
}

// Whether a cell has no distance yet, and has a way that counts one more than `length`.
spec fn is_next(
  streets: Streets,
  rubble: Rubble,
  closed: [Int],
  found: [Size?],
  length: Int,
  cell: Int,
) -> Bool {
  grid = streets.grid
  (west, north) = (cell - 1, cell - grid.width)
  0 <= cell < found.size
    and grid.first() <= cell < grid.end()
    and found[cell] is none
    and not closed.has(cell)
    and (comes_by(streets, rubble, found, length, Street { cell, heading: :east }, cell + 1)
      or comes_by(streets, rubble, found, length, Street { cell: west, heading: :east }, west)
      or comes_by(
        streets,
        rubble,
        found,
        length,
        Street { cell, heading: :south },
        cell + grid.width,
      )
      or comes_by(streets, rubble, found, length, Street { cell: north, heading: :south }, north))
}

// Whether the way to `from`, and then this street, count one more than `length`.
spec fn comes_by(
  streets: Streets,
  rubble: Rubble,
  found: [Size?],
  length: Int,
  street: Street,
  from: Int,
) -> Bool {
  count = counts(streets, rubble, street)
  count > 0 and is_at(found, from, length + 1 - count)
}

// Whether the cells before `end` that were next have their distance, and nothing else has changed.
spec fn is_extended(
  streets: Streets,
  rubble: Rubble,
  closed: [Int],
  before: [Size?],
  after: [Size?],
  length: Int,
  end: Int,
) -> Bool {
  after.size == before.size and every cell in 0..after.size {
    if cell < end and is_next(streets, rubble, closed, before, length, cell) {
      is_at(after, cell, length + 1)
    } else {
      after[cell] == before[cell]
    }
  }
}

spec fn is_at(found: [Size?], cell: Int, length: Int) -> Bool {
  0 <= cell < found.size and found[cell] is some(distance) and distance == length
}

// If the last 3 sweeps up to `limit` reached nothing new, no later one does, as no street counts
// more.
proof fn nothing_is_further(
  streets: Streets,
  rubble: Rubble,
  starts: [Int],
  closed: [Int],
  limit: Size,
  length: Int,
) {
  require limit >= 3 and length >= limit - 3
  require every cell: Int {
    every shorter in limit - 3..limit {
      is_within(streets, rubble, starts, closed, cell, shorter)
        == is_within(streets, rubble, starts, closed, cell, limit)
    }
  }

  decreases length
  claim every cell: Int {
    is_within(streets, rubble, starts, closed, cell, length)
      == is_within(streets, rubble, starts, closed, cell, limit)
  }

  if length > limit {
    nothing_is_further(streets, rubble, starts, closed, limit, length - 1)
    nothing_is_further(streets, rubble, starts, closed, limit, length - 3)
  }
}

// A way along standing streets is just as short for someone who could climb.
pub proof fn climbing_loses_no_way(streets: Streets, starts: [Int], closed: [Int], length: Int) {
  decreases max(length, 0)
  claim every cell: Int {
    if is_within(streets, :blocks, starts, closed, cell, length) {
      is_within(streets, :is_climbed, starts, closed, cell, length)
    }
  }

  if length > 0 { climbing_loses_no_way(streets, starts, closed, length - 1) }
}
