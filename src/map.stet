// The text map. A crossing is one character, with three between it and the next in its row and one
// line between rows. Everything can be told apart without colour.
import ./fire
import ./game
import ./grid { Spot, Street }
import ./move
import ./village { Village }

// What a piece of the map is, which a terminal shows as its colour.
pub type Ink =
  | ground
  | street
  | cracked
  | rubble
  | dry
  | water
  | spring
  | house
  | smoke
  | flame
  | blaze

pub data Mark {
  text: Text,
  ink: Ink,
  // The cell of the crossing that this shows, if it shows one.
  crossing: Size? = none,
}

// A ! marks a street that's due to fall within this many ticks, and a house that they could burn
// down, even if it isn't alight yet.
const warning_ticks = 20

// Returns the character and the line at which a labeled map has a crossing.
pub fn position(spot: Spot) -> (Int, Int) { (4 * spot.column + 3, 2 * spot.row + 1) }

// Calls `show` with each line's number and marks, from the top down.
pub fn each_line(village: Village, show: fn(Int, [Mark])) {
  each_line_within(village, warning_ticks, show)
}

// `horizon` is how many ticks ahead a ! looks.
fn each_line_within(village: Village, horizon: Int, show: fn(Int, [Mark])) {
  grid = village.grid
  cracked = village.cave_ins_within(horizon)
  for row in 0..grid.height {
    var crossings = List<Mark>(), blocks: List<Mark> = [Mark { text: " ", ink: :ground }]
    for column in 0..grid.width {
      cell = grid.cell(Spot { column, row })
      crossings.extend(crossing_marks(village, cell))
      crossings.push(street_middle(village, cracked, Street { cell, heading: :east }))
      blocks.push(street_middle(village, cracked, Street { cell, heading: :south }))
      blocks.push(block(village, cell, horizon))
    }

    show(2 * row, crossings)
    if row < grid.height - 1 { show(2 * row + 1, blocks) }
  }
}

// Like `each_line`, for a game. It has a letter above each column and a number beside each row, as
// in moves, and warns of nothing that the rain would prevent.
pub fn each_labeled_line(village: Village, show: fn(Int, [Mark])) {
  require village.grid.width <= move.columns, village.grid.height <= move.rows

  letters = List.filled_by(village.grid.width, column => "   {move.column_name(column)}")
  show(0, [Mark { text: letters.join(""), ink: :ground }])
  each_line_within(village, min(warning_ticks, game.ticks_to_rain(village)), (number, marks) => {
    label: Text = if number % 2 == 0 { "{number / 2 + 1} " } else { "  " }
    show(number + 1, [Mark { text: label, ink: :ground }] + marks)
  })
}

pub fn plain_text(marks: [Mark]) -> Text {
  var line = ""
  for mark in marks { line.add(mark.text) }
  line.trim_end()
}

// A crossing, and the character on each side of it.
fn crossing_marks(village: Village, cell: Int) -> [Mark; 3] {
  (left, right) = if village.brigade.wells.has(cell) {
    (Mark { text: "[", ink: :spring }, Mark { text: "]", ink: :spring })
  } else if village.springs.has(cell) {
    (Mark { text: "(", ink: :spring }, Mark { text: ")", ink: :spring })
  } else {
    west = Street { cell: cell - 1, heading: :east }
    (paving(village, west), paving(village, Street { cell, heading: :east }))
  }

  [left, crossing(village, cell), right]
}

fn crossing(village: Village, cell: Int) -> Mark {
  if not village.brigade.villagers.has(cell) {
    return Mark { text: "·", ink: :street, crossing: cell }
  }

  backlog = village.brigade.backlog(cell)
  Mark { text: "{backlog}", ink: if backlog > 0 { :water } else { :dry }, crossing: cell }
}

fn paving(village: Village, street: Street) -> Mark {
  by_capacity = match street.heading {
    :east => [" ", "╌", "─", "═"]
    :south => [" ", "╎", "│", "║"]
  }

  Mark { text: by_capacity[village.brigade.capacity(street)], ink: :street }
}

fn street_middle(village: Village, cracked: Set<Street>, street: Street) -> Mark {
  flow = village.brigade.flow(street)
  if village.has_fallen(street) {
    Mark { text: "x", ink: :rubble }
  } else if cracked.has(street) {
    Mark { text: "!", ink: :cracked }
  } else if flow != 0 {
    (forward, back) = if street.heading is :east { (">", "<") } else { ("v", "^") }
    Mark { text: if flow > 0 { forward } else { back }, ink: :water }
  } else {
    paving(village, street)
  }
}

fn block(village: Village, cell: Int, horizon: Int) -> Mark {
  house = village.fire.house(cell)
  if village.fire.is_ruin(cell) { return Mark { text: "...", ink: :rubble } }
  if house.fuel == 0 { return Mark { text: "   ", ink: :ground } }

  (sound, failing, ink) = if house.heat >= fire.blazing_heat {
    ("***", "*!*", Ink.blaze)
  } else if house.heat > 0 {
    (`/*\`, `/!\`, Ink.flame)
  } else if village.fire.is_scorched(cell) {
    (`/~\`, "~!~", Ink.smoke)
  } else {
    (`/_\`, "_!_", Ink.house)
  }

  Mark { text: if house.fuel <= horizon { failing } else { sound }, ink }
}
