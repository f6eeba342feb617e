// How far it is from some crossings to all the others, along the streets or over their rubble.
part proofs/ways

import ./grid { Street }
import ./streets { Streets }

// A climb over a fallen street counts as this many standing ones.
const climb_length = 3

// Whether a way may include fallen streets.
pub type Rubble = blocks | is_climbed

// What a street adds to the length of a way, which is 0 if the way can't include it.
spec fn counts(streets: Streets, rubble: Rubble, street: Street) -> Int {
  if streets.is_down(street) {
    if rubble is :is_climbed { 3 } else { 0 }
  } else {
    if streets.carries(street) > 0 { 1 } else { 0 }
  }
}

// Whether a way that counts at most `length` leads to this cell from one of `starts`, and enters
// none of `closed`.
pub spec fn is_within(
  streets: Streets,
  rubble: Rubble,
  starts: [Int],
  closed: [Int],
  cell: Int,
  length: Int,
) -> Bool {
  decreases max(length, 0)

  grid = streets.grid
  if length < 0 or not 0 <= cell < grid.size() { return false }
  if starts.has(cell) { return true }
  if length == 0 or closed.has(cell) { return false }
  east = counts(streets, rubble, Street { cell, heading: :east })
  west = counts(streets, rubble, Street { cell: cell - 1, heading: :east })
  south = counts(streets, rubble, Street { cell, heading: :south })
  north = counts(streets, rubble, Street { cell: cell - grid.width, heading: :south })
  (east > 0 and is_within(streets, rubble, starts, closed, cell + 1, length - east))
    or (west > 0 and is_within(streets, rubble, starts, closed, cell - 1, length - west))
    or (south > 0 and is_within(streets, rubble, starts, closed, cell + grid.width, length - south))
    or (north > 0 and is_within(streets, rubble, starts, closed, cell - grid.width, length - north))
}

pub spec fn is_at_most(found: [Size?], cell: Int, length: Int) -> Bool {
  0 <= cell < found.size and found[cell] is some(distance) and distance <= length
}

// Returns each cell's distance from the nearest of `starts`, by a way that enters none of
// `closed`. It's none if there's no such way.
//
// Each unit of distance takes another sweep of the village, which suits one that's played by hand.
pub fn distances(streets: Streets, rubble: Rubble, starts: [Int], closed: [Int]) -> List<Size?> {
  claim result.size == streets.grid.size()
  claim every cell: Int {
    every length: Int {
      is_at_most(result, cell, length) == is_within(streets, rubble, starts, closed, cell, length)
    }
  }

  grid = streets.grid
  var found = List.filled_by(grid.size(), cell => if starts.has(cell) { Size.of(0) } else { none })
  var length: Size = 0, furthest: Size = 0

  // A sweep may find nothing while a climb is still under way.
  while length < furthest + climb_length {
    invariant is_found_to(streets, rubble, starts, closed, found, length)
    invariant furthest <= length <= furthest + 3
    invariant every cell in 0..found.size {
      found[cell] is none or is_at_most(found, cell, furthest)
    }

    if extend(streets, rubble, closed, length, edit found) { furthest = length + 1 }
    length += 1
  }

  prove every further: Int {
    if further >= length {
      every cell: Int {
        is_within(streets, rubble, starts, closed, cell, further)
          == is_within(streets, rubble, starts, closed, cell, length)
      }
    }
  } by {
    nothing_is_further(streets, rubble, starts, closed, length, further)
  }

  found
}

// Finds the crossings whose distance is one more than `length`. Returns whether there were any.
fn extend(
  streets: Streets,
  rubble: Rubble,
  closed: [Int],
  length: Size,
  edit found: [Size?],
) -> Bool {
  proved require found.size == streets.grid.size()
  claim is_extended(streets, rubble, closed, old found, found, length, found.size)
  claim result or every cell: Int {
    not is_next(streets, rubble, closed, old found, length, cell)
  }

  var has_grown = false
  for cell in streets.grid.first()..streets.grid.end() {
    invariant is_extended(streets, rubble, closed, old found, found, length, cell)
    invariant has_grown or every done in 0..cell {
      not is_next(streets, rubble, closed, old found, length, done)
    }

    if found[cell] is none
        and is_next_to(streets, rubble, found, length, cell)
        and not closed.has(cell) {
      found[cell] = length + 1
      has_grown = true
    }
  }

  has_grown
}

// Whether a way that counts one more than `length` comes to this crossing from one that's found.
inline fn is_next_to(
  streets: Streets,
  rubble: Rubble,
  found: [Size?],
  length: Size,
  cell: Int,
) -> Bool {
  streets.grid.streets_at(cell).any(street => {
    other_end = street.cell + streets.grid.far_end(street) - cell
    distance = found[other_end] else return false
    if distance == length { return streets.capacity(street) > 0 }
    distance + climb_length == length + 1 and rubble is :is_climbed and streets.has_fallen(street)
  })
}
