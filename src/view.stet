// The screen and its keys.
import extra/term_ui as ui
import extra/tui { Frame, Key, Run, Style }
import ./app { App }
import ./game
import ./map { Ink }
import ./report

const tick_time = 90ms

const screen_columns = 80
const screen_rows = 24
const map_top = 1
const crossing_row = 19
const caption_row = 20
const footer_top = 21

table ink_style(ink: Ink) -> Style {
  :ground  => Style { dim: true }
  :street  => Style { color: :numbered(243) }
  :cracked => Style { color: :magenta, bold: true }
  :rubble  => Style { color: :numbered(131) }
  :dry     => Style { bold: true }
  :water   => Style { color: :cyan, bold: true }
  :spring  => Style { color: :numbered(33), bold: true }
  :house   => Style { color: :green }
  :smoke   => Style { color: :yellow }
  :flame   => Style { color: :black, background: :yellow }
  :blaze   => Style { color: :numbered(226), background: :red, bold: true }
}

// What the screen shows that the printed map doesn't.
const cut_off_style = Style { color: :numbered(208), bold: true, underline: true }
const picked_style = Style { color: :numbered(118), bold: true, reverse: true }
const in_reach_style = Style { color: :numbered(118), bold: true }
const cursor_style = Style { bold: true, reverse: true }
const key_style = Style { bold: true }

// A villager who's cut off stays underlined, whatever else marks them.
table crossing_style(is_picked: Bool, is_cut_off: Bool, has_cursor: Bool, usual: Style) -> Style {
  true | _    | _    | _ => Style { ..picked_style, underline: is_cut_off }
  _    | true | _    | _ => Style { ..cut_off_style, reverse: has_cursor }
  _    | _    | true | _ => cursor_style
  _    | _    | _    | _ => usual
}

const legend: List<List<(Str, Style, Str)>> = [
  [
    ("( )", ink_style(:spring), "spring"),
    ("[ ]", ink_style(:spring), "well"),
    ("0-8", ink_style(:water), "buckets held"),
    ("0-8", cut_off_style, "cut off"),
    ("0-8", picked_style, "picked"),
    ("+", in_reach_style, "can walk here"),
  ],
  [
    (`/_\`, ink_style(:house), "house"),
    (`/~\`, ink_style(:smoke), "scorching"),
    (`/*\`, ink_style(:flame), "alight"),
    ("***", ink_style(:blaze), "spreading"),
    ("...", ink_style(:rubble), "ruin"),
    ("╌─═", ink_style(:street), "carries 1-3"),
  ],
  [
    (">", ink_style(:water), "handover"),
    ("x", ink_style(:rubble), "fallen"),
    ("!", ink_style(:cracked), "may fall soon; a falling house can take a street"),
    ("?", key_style, "keys"),
  ],
]

const key_help: List<Str> = [
  "arrows or hjkl move   v villager   w well   u undo   space end turn",
  "m pick a villager, then send them   Esc drop the pick   ? legend   q quit",
]

const cursor_keys: List<(Key, Char, Int, Int)> = [
  (:left, 'h', -1, 0),
  (:down, 'j', 0, 1),
  (:up, 'k', 0, -1),
  (:right, 'l', 1, 0),
]

pub fn show(edit state: App) {
  ui.with_size((columns, rows) => {
    if columns >= screen_columns and rows >= screen_rows {
      show_game(edit state)
    } else {
      ui.canvas((edit frame) => ask_for_room(edit frame))
    }
  })

  if ui.is_pressed(:char('q')) { ui.quit() }
}

// The game's keys are handled here, so that no move can be made unseen.
fn show_game(edit state: App) {
  ui.canvas((edit frame) => draw(edit frame, state))

  for (arrow, letter, right, down) in cursor_keys {
    if ui.is_pressed(arrow) or ui.is_pressed(:char(letter)) { state.move_cursor(right, down) }
  }

  if ui.is_pressed(:char('v')) { state.play(:villager(state.cursor)) }
  if ui.is_pressed(:char('w')) { state.play(:well(state.cursor)) }
  if ui.is_pressed(:char('m')) { state.pick_or_send() }
  if ui.is_pressed(:escape) { state.drop_pick() }
  if ui.is_pressed(:char(' ')) { state.play(:end_turn) }
  if ui.is_pressed(:char('u')) { state.undo() }
  if ui.is_pressed(:char('?')) { state.shows_legend = not state.shows_legend }
  if state.playback is not none and ui.every("tick", tick_time) { state.show_next_tick() }
}

fn ask_for_room(edit frame: Frame) {
  frame.put(0, 0, "Enlarge this to {screen_columns} by {screen_rows},", Style {})
  frame.put(0, 1, "or press q to quit.", Style {})
}

fn draw(edit frame: Frame, state: App) {
  frame.put(0, 0, status(state), Style { bold: true })
  draw_map(edit frame, state)
  frame.put(0, crossing_row, report.crossing(state.village(), state.cursor), Style {})
  if state.playback is none {
    frame.put(0, caption_row, state.caption(), Style { bold: true })
  }

  if state.shows_legend {
    draw_legend(edit frame)
  } else {
    frame.put(0, footer_top, report.buckets(state.village()), Style {})
    for i, line in key_help { frame.put(0, footer_top + 1 + i, line, Style {}) }
  }
}

fn draw_map(edit frame: Frame, state: App) {
  village = state.village()
  (cut_off, destinations) = (village.cut_off(), state.destinations())
  picked = state.picked.map(square => village.grid.cell(square))
  cursor = village.grid.cell(state.cursor)

  map.each_labeled_line(village, (number, marks) => {
    runs = marks.map(mark => {
      var run = Run { text: mark.text, style: ink_style(mark.ink) }
      cell = mark.crossing else return run
      if destinations.has(cell) { run = Run { text: "+", style: in_reach_style } }
      run.style = crossing_style(picked == cell, cut_off.has(cell), cursor == cell, run.style)
      run
    })

    frame.put_row(0, map_top + number, runs)
  })

  // The terminal's own cursor is put there too, for a screen that can't show the highlight.
  (column, line) = map.position(state.cursor)
  frame.cursor = (column, map_top + line)
}

fn draw_legend(edit frame: Frame) {
  for i, entries in legend {
    var runs = List<Run>()
    for (text, style, meaning) in entries {
      runs.extend([Run { text, style }, Run { text: " {meaning}  ", style: ink_style(:ground) }])
    }

    frame.put_row(0, footer_top + i, runs)
  }
}

// At its longest, this is as wide as the screen.
fn status(state: App) -> Text {
  played = state.game
  turn = min(state.village().ticks / game.ticks_per_turn + 1, game.turns)
  spare = "{report.counted(played.spare_villagers, "villager")}, {report.counted(played.spare_wells, "well")}"
  standing = "{game.score(state.village())}% (keep {game.winning_percent}%)"
  "Turn {turn}/{game.turns}  To place: {spare}  Walks: {played.walks_left()}  Standing: {standing}"
}
