// How far it is from some crossings to all the others, along the streets that stand.
import ./grid { Grid, Street }
import ./streets { Streets }

// Returns each cell's distance in streets from the nearest of `starts`, by a way that enters none
// of `closed`. It's none if there's no such way.
//
// Each street further takes another sweep of the village, which suits one that's played by hand.
pub fn distances(streets: Streets, starts: [Int], closed: [Int]) -> List<Size?> {
  grid = streets.grid
  var found = List.filled_by(grid.size(), cell => if starts.has(cell) { Size.of(0) } else { none })
  var length: Size = 0
  while extend(streets, closed, length, edit found) { length += 1 }
  found
}

// Finds the crossings that are one street beyond `length`. Returns whether there were any.
fn extend(streets: Streets, closed: [Int], length: Size, edit found: [Size?]) -> Bool {
  var has_grown = false
  for cell in streets.grid.first()..streets.grid.end() {
    if found[cell] is none and is_next_to(streets, found, length, cell) and not closed.has(cell) {
      found[cell] = length + 1
      has_grown = true
    }
  }

  has_grown
}

// Whether a standing street joins this crossing to one whose distance is `length`.
fn is_next_to(streets: Streets, found: [Size?], length: Size, cell: Int) -> Bool {
  streets.grid.streets_at(cell).any(street => {
    other_end = street.cell + streets.grid.far_end(street) - cell
    found[other_end] == length and streets.capacity(street) > 0
  })
}
