// How far it is from some crossings to all the others, along the streets that stand.
part proofs/ways

import ./grid { Street }
import ./streets { Streets }

// Whether a way of at most `length` standing streets leads to this cell from one of `starts`, and
// enters none of `closed`.
pub spec fn is_within(
  streets: Streets,
  starts: [Int],
  closed: [Int],
  cell: Int,
  length: Int,
) -> Bool {
  decreases max(length, 0)

  grid = streets.grid
  if length < 0 or not 0 <= cell < grid.size() { return false }
  if starts.has(cell) { return true }
  if length == 0 or closed.has(cell) { return false }
  (west, north) = (cell - 1, cell - grid.width)
  (streets.carries(Street { cell, heading: :east }) > 0
      and is_within(streets, starts, closed, cell + 1, length - 1))
    or (streets.carries(Street { cell: west, heading: :east }) > 0
      and is_within(streets, starts, closed, west, length - 1))
    or (streets.carries(Street { cell, heading: :south }) > 0
      and is_within(streets, starts, closed, cell + grid.width, length - 1))
    or (streets.carries(Street { cell: north, heading: :south }) > 0
      and is_within(streets, starts, closed, north, length - 1))
}

pub spec fn is_at_most(found: [Size?], cell: Int, length: Int) -> Bool {
  0 <= cell < found.size and found[cell] is some(distance) and distance <= length
}

// Returns each cell's distance in streets from the nearest of `starts`, by a way that enters none
// of `closed`. It's none if there's no such way.
//
// Each street further takes another sweep of the village, which suits one that's played by hand.
pub fn distances(streets: Streets, starts: [Int], closed: [Int]) -> List<Size?> {
  claim result.size == streets.grid.size()
  claim every cell: Int {
    every length: Int {
      is_at_most(result, cell, length) == is_within(streets, starts, closed, cell, length)
    }
  }

  grid = streets.grid
  var found = List.filled_by(grid.size(), cell => if starts.has(cell) { Size.of(0) } else { none })
  var length: Size = 0
  loop {
    invariant is_found_to(streets, starts, closed, found, length)

    if not extend(streets, closed, length, edit found) { break }
    length += 1
  }

  prove every further: Int {
    if further >= length {
      every cell: Int {
        is_within(streets, starts, closed, cell, further)
          == is_within(streets, starts, closed, cell, length)
      }
    }
  } by {
    nothing_is_further(streets, starts, closed, length, further)
  }

  found
}

// Finds the crossings that are one street beyond `length`. Returns whether there were any.
fn extend(streets: Streets, closed: [Int], length: Size, edit found: [Size?]) -> Bool {
  proved require found.size == streets.grid.size()
  claim is_extended(streets, closed, old found, found, length, found.size)
  claim result or every cell: Int { not is_next(streets, closed, old found, length, cell) }

  var has_grown = false
  for cell in streets.grid.first()..streets.grid.end() {
    invariant is_extended(streets, closed, old found, found, length, cell)
    invariant has_grown
      or every done in 0..cell { not is_next(streets, closed, old found, length, done) }

    if found[cell] is none and is_next_to(streets, found, length, cell) and not closed.has(cell) {
      found[cell] = length + 1
      has_grown = true
    }
  }

  has_grown
}

// Whether a standing street joins this crossing to one whose distance is `length`.
fn is_next_to(streets: Streets, found: [Size?], length: Size, cell: Int) -> Bool {
  streets.grid.streets_at(cell).any(street => {
    other_end = street.cell + streets.grid.far_end(street) - cell
    found[other_end] == length and streets.capacity(street) > 0
  })
}
