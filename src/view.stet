// The screen and its keys.
import extra/term_ui as ui
import extra/tui { Frame, Key, Style }
import ./app { App }
import ./game
import ./map { Ink, Mark }
import ./report

const tick_time = 90ms

const screen_columns = 80
const screen_rows = 24
const map_top = 1
const crossing_row = 19
const caption_row = 20
const footer_top = 21

table ink_style(ink: Ink) -> Style {
  :ground   => Style { dim: true }
  :street   => Style { color: :numbered(243) }
  :cracked  => Style { color: :magenta, bold: true }
  :rubble   => Style { color: :numbered(131) }
  :dry      => Style { bold: true }
  :water    => Style { color: :cyan, bold: true }
  :spring   => Style { color: :numbered(33), bold: true }
  :house    => Style { color: :green }
  :smoke    => Style { color: :yellow }
  :flame    => Style { color: :black, background: :yellow }
  :blaze    => Style { color: :numbered(226), background: :red, bold: true }
  :cut_off  => Style { color: :numbered(208), bold: true, underline: true }
  :picked   => Style { color: :numbered(118), bold: true, reverse: true }
  :in_reach => Style { color: :numbered(118), bold: true }
}

const legend: List<List<(Str, Ink, Str)>> = [
  [
    ("( )", :spring, "spring"),
    ("[ ]", :spring, "well"),
    ("0-8", :water, "buckets held"),
    ("0-8", :cut_off, "cut off"),
    ("0-8", :picked, "picked"),
    ("+", :in_reach, "can walk here"),
  ],
  [
    (`/_\`, :house, "house"),
    (`/~\`, :smoke, "scorching"),
    (`/*\`, :flame, "alight"),
    ("***", :blaze, "spreading"),
    ("...", :rubble, "ruin"),
    ("╌─═", :street, "carries 1-3"),
  ],
  [
    (">", :water, "handover"),
    ("x", :rubble, "fallen"),
    ("!", :cracked, "may fall soon; a falling house can take a street"),
    ("?", :dry, "keys"),
  ],
]

const key_help: List<Str> = [
  "arrows or hjkl move   v villager   w well   u undo   space end turn",
  "m pick a villager, then send them   Esc drop the pick   ? legend   q quit",
]

const cursor_keys: List<(Key, Char, Int, Int)> = [
  (:left, 'h', -1, 0),
  (:down, 'j', 0, 1),
  (:up, 'k', 0, -1),
  (:right, 'l', 1, 0),
]

pub fn show(edit state: App) {
  ui.with_size((columns, rows) => {
    if columns >= screen_columns and rows >= screen_rows {
      show_game(edit state)
    } else {
      ui.canvas((edit frame) => ask_for_room(edit frame))
    }
  })

  if ui.is_pressed(:char('q')) { ui.quit() }
}

// The game's keys are handled here, so that no move can be made unseen.
fn show_game(edit state: App) {
  ui.canvas((edit frame) => draw(edit frame, state))

  for (arrow, letter, right, down) in cursor_keys {
    if ui.is_pressed(arrow) or ui.is_pressed(:char(letter)) { state.move_cursor(right, down) }
  }

  if ui.is_pressed(:char('v')) { state.play(:villager(state.cursor)) }
  if ui.is_pressed(:char('w')) { state.play(:well(state.cursor)) }
  if ui.is_pressed(:char('m')) { state.pick_or_send() }
  if ui.is_pressed(:escape) { state.drop_pick() }
  if ui.is_pressed(:char(' ')) { state.play(:end_turn) }
  if ui.is_pressed(:char('u')) { state.undo() }
  if ui.is_pressed(:char('?')) { state.shows_legend = not state.shows_legend }
  if state.playback is not none and ui.every("tick", tick_time) { state.show_next_tick() }
}

fn ask_for_room(edit frame: Frame) {
  frame.put(0, 0, "Enlarge this to {screen_columns} by {screen_rows},", Style {})
  frame.put(0, 1, "or press q to quit.", Style {})
}

fn draw(edit frame: Frame, state: App) {
  frame.put(0, 0, status(state), Style { bold: true })
  map.each_labeled_line(state.village(), (number, marks) => {
    put_marks(edit frame, map_top + number, marks)
  })

  draw_crossings(edit frame, state)

  frame.put(0, crossing_row, report.crossing(state.village(), state.cursor), Style {})
  if state.playback is none {
    frame.put(0, caption_row, state.caption(), Style { bold: true })
  }

  if state.shows_legend {
    draw_legend(edit frame)
  } else {
    frame.put(0, footer_top, report.buckets(state.village()), Style {})
    for i, line in key_help { frame.put(0, footer_top + 1 + i, line, Style {}) }
  }
}

fn draw_legend(edit frame: Frame) {
  for i, entries in legend {
    var marks = List<Mark>()
    for (text, ink, meaning) in entries {
      marks.extend([Mark { text, ink }, Mark { text: " {meaning}  ", ink: :ground }])
    }

    put_marks(edit frame, footer_top + i, marks)
  }
}

// At its longest, this is as wide as the screen.
fn status(state: App) -> Text {
  played = state.game
  turn = min(state.village().ticks / game.ticks_per_turn + 1, game.turns)
  spare = "{report.counted(played.spare_villagers, "villager")}, {report.counted(played.spare_wells, "well")}"
  standing = "{game.score(state.village())}% (keep {game.winning_percent}%)"
  "Turn {turn}/{game.turns}  To place: {spare}  Walks: {played.walks_left()}  Standing: {standing}"
}

fn put_marks(edit frame: Frame, row: Int, marks: [Mark]) {
  frame.put_row(0, row, marks.map(mark => tui.Run { text: mark.text, style: ink_style(mark.ink) }))
}

// Draws the crossings again, with what the screen adds to the printed map.
fn draw_crossings(edit frame: Frame, state: App) {
  village = state.village()
  (cut_off, destinations) = (village.cut_off(), state.destinations())
  for cell in village.grid.cells() {
    spot = village.grid.spot(cell)
    var mark = map.crossing(village, cell)
    if destinations.has(cell) { mark = Mark { text: "+", ink: :in_reach } }
    if cut_off.has(cell) { mark.ink = :cut_off }

    style = if state.picked is some(picked) and spot == picked {
      Style { ..ink_style(:picked), underline: mark.ink is :cut_off }
    } else if spot == state.cursor {
      cursor_style(mark.ink)
    } else {
      ink_style(mark.ink)
    }

    (column, line) = map.position(spot)
    frame.put(column, map_top + line, mark.text, style)

    // The terminal's own cursor is put there too, for a screen that can't show the highlight.
    if spot == state.cursor { frame.cursor = (column, map_top + line) }
  }
}

fn cursor_style(ink: Ink) -> Style {
  if ink is :cut_off {
    Style { ..ink_style(ink), reverse: true }
  } else {
    Style { reverse: true, bold: true }
  }
}
