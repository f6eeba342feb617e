import random
import ./game { Game }
import ./grid { Spot }
import ./helpers { game_after, square_named }
import ./move { Square }

type Screen { session: ui.Session, state: App }

fn Screen.of(take played: Game, size: (Int, Int) = (80, 24)) -> Screen {
  Screen { session: ui.Session.new(size), state: App.new(played) }
}

fn Screen.new(size: (Int, Int) = (80, 24)) -> Screen { Screen.of(Game.new(7), size) }

fn Screen.after(moves: Str, seed: u64 = 7) -> Screen { Screen.of(game_after(moves, seed)) }

// Returns what's on the screen after these keys.
fn Screen.press(edit self, keys: Str) -> Text {
  @session.send_keys(keys, uses_alt: false)
  @frame().text()
}

fn Screen.frame(edit self) -> Frame {
  edit state = @state
  @session.render((edit provider) => with ui.View = edit provider { show(edit state) })
}

// Returns each line's characters, with their styles.
fn Screen.characters(edit self) -> List<List<(Char, Style)>> {
  @frame()
    .runs()
    .map(runs => runs.flat_map(run => run.text.char_list().map(char => (char, run.style))))
}

fn Screen.style_at(edit self, name: Str) -> Style {
  (column, line) = map.position(square_named(name))
  @characters()[map_top + line][column].1
}

// Returns the names of the crossings whose character and style pass a test, from the top down.
fn Screen.crossings(edit self, is_wanted: fn(Char, Style) -> Bool) -> List<Text> {
  lines = @characters()
  all_squares()
    .filter(square => {
      (column, line) = map.position(square)
      (char, style) = lines[map_top + line][column]
      is_wanted(char, style)
    })
    .map(square => move.square_name(square))
}

fn Screen.underlined(edit self) -> List<Text> { @crossings((_, style) => style.underline) }

fn Screen.marked(edit self) -> List<Text> { @crossings((char, _) => char == '+') }

// Moves the cursor to a crossing such as c4, and returns the line that describes it.
fn Screen.go_to(edit self, name: Str) -> Text {
  square = square_named(name)
  (right, down) = (square.column - @state.cursor.column, square.row - @state.cursor.row)
  across = (if right > 0 { "l" } else { "h" }).repeat(right.abs())
  along = (if down > 0 { "j" } else { "k" }).repeat(down.abs())
  @press(across + along).lines()[crossing_row]
}

const escape = "\x1b"

fn all_squares() -> List<Square> {
  List.filled_by(move.columns * move.rows, i => Square(Spot {
    column: i % move.columns,
    row: i / move.columns,
  }))
}

// The cursor starts at j5, and this village has a spring at k7 and a fire beside l6.
const first_moves = "ljjwv\x1b[Cvkv"

test "keys make moves at the cursor" {
  var screen = Screen.new()
  text = screen.press(first_moves)
  expect screen.state.game.arguments() == "--seed 7 wk7 vk7 vl7 vl6"
  expect text.contains("To place: 7 villagers, 1 well") and text.contains("[0]")

  expect screen.press("v").contains("a villager is already there")
  expect screen.press("u").contains("To place: 8 villagers")
}

test "a turn is shown a tick at a time, and ends where the game did" {
  var screen = Screen.new()
  expect screen.press("{first_moves} ").contains("Buckets: 0 drawn")
  for tick in 1..=game.ticks_per_turn {
    screen.session.advance(tick_time)
    _ = screen.press("")
    expect screen.state.village().ticks == tick
  }

  expect screen.state.playback is none and screen.press("").contains("buckets thrown")
}

test "a line describes the cursor's crossing in the tick that's shown, even beside the legend" {
  var screen = Screen.new()
  expect screen.press(each("", "?")).lines().has("j5: nobody.")
  expect screen.press("ljjwv ").lines().has("k7: 0 buckets, at a well.")
  screen.session.advance(tick_time)
  expect screen.press("").lines().has("k7: 2 buckets, at a well.")
}

test "villagers who are cut off are underlined in their own colour, even under the cursor" {
  var screen = Screen.after("wk7 vk7 vl7 vn7 vj5")
  colour = cut_off_style.color
  expect screen.underlined() == ["j5", "n7"]
  expect screen.crossings((_, style) => style.color == colour) == ["j5", "n7"]
  expect screen.crossings((_, style) => style.reverse) == ["j5"]
  others = Ink.all.map(ink => ink_style(ink)) + [picked_style, in_reach_style, cursor_style]
  expect others.all(style => style.color != colour)
}

test "a crossing's style shows the pick first, then who's cut off, and then the cursor" {
  (green, orange) = (Style { color: :numbered(118), bold: true }, tui.Color.numbered(208))
  cursor = Style { bold: true, reverse: true }

  // k7 is at a well, j5 and k5 are cut off, and j4 is empty.
  (start, keys, name, expected) = each(
    ("a1", "", "k7", Style { color: :cyan, bold: true }),
    ("k7", "", "k7", cursor),
    ("k7", "m", "k7", Style { ..green, reverse: true }),
    ("a1", "", "j5", Style { color: orange, bold: true, underline: true }),
    ("j5", "", "j5", Style { ..cursor, color: orange, underline: true }),
    ("j5", "m", "j5", Style { ..green, reverse: true, underline: true }),
    ("j5", "ml", "j5", Style { ..green, reverse: true, underline: true }),
    ("j5", "", "j4", Style { color: :numbered(243) }),
    ("j5", "m", "j4", green),
    ("j5", "mk", "j4", cursor),
  )
  var screen = Screen.after("wk7 vk7 vj5 vk5 .")
  _ = screen.go_to(start)
  _ = screen.press(keys)
  expect screen.style_at(name) == expected
}

test "a villager is underlined once their street is seen to fall, and not before" {
  var screen = Screen.after("we3 ve3 vd3 vc3 . . . .")
  _ = screen.press(" ")
  expect screen.underlined() == []
  for _ in 0..game.ticks_per_turn {
    screen.session.advance(tick_time)
    has_fallen = screen.press("").lines()[map_top + 5].contains("x")
    expect screen.underlined().has("c3") == has_fallen
  }

  expect screen.underlined() == ["c3"]
}

test "the top line shows the walks left" {
  expect status(Screen.after("va1 . ma1b1").state)
    == "Turn 2/30  To place: 11 villagers, 2 wells  Walks: 2  Standing: 100% (keep 75%)"
}

test "the top line has room for the most supplies, even if every house stood" {
  line = status(Screen.after(". ".repeat(game.turns)).state)
  (start, _) = line.cut_text("Standing: ")
  expect "{start}Standing: 100% (keep 75%)".size <= 80
}

test "the cursor stops at the edges" {
  var screen = Screen.new()
  _ = screen.press("{"hk".repeat(20)}v{"lj".repeat(20)}v")
  expect screen.state.game.arguments() == "--seed 7 va1 vs9"
}

test "the game ends with its verdict, whatever is pressed afterwards" {
  var screen = Screen.new()
  expect screen.press(" ".repeat(31)).contains("The rain has come too late.")
  expect screen.press("v").contains("The rain has come too late.")
  expect screen.press("u").contains("The rain has come too late.")
  _ = screen.press("q")
  expect screen.session.has_quit()
}

test "no key takes a finished game's verdict off the screen" {
  var screen = Screen.new()
  _ = screen.press(" ".repeat(game.turns))
  events = screen.session.active_events()
  screen.session.send_event(events[each(0..events.size)])
  for _ in 0..game.ticks_per_turn {
    _ = screen.press("")
    screen.session.advance(tick_time)
  }

  expect screen.press("").contains(screen.state.game.verdict()) or screen.session.has_quit()
}

test "whatever is pressed, the game is the one that its moves replay" (choices: List<u8>) {
  var screen = Screen.new()
  _ = screen.press(first_moves)
  for choice in choices.first_items(30) {
    events = screen.session.active_events()
    screen.session.send_event(events[choice % events.size])
    screen.session.advance(tick_time)
    _ = screen.press("")
  }

  played = screen.state.game
  replayed = Game.replay(7, played.moves.map(made => made.text()))
  expect report.summary(replayed.village) == report.summary(played.village)
}

test "a screen that's too small says so" (columns: u8, rows: u8) {
  var screen = Screen.new((Int(columns), Int(rows)))
  text = screen.press("v")
  expect text.contains("Turn 1") == (columns >= 80 and rows >= 24)
  if 20 <= columns < 80 and rows > 0 { expect text.contains("Enlarge") }
}

test "space doesn't end a turn while the screen is too small to show it" {
  var screen = Screen.new((79, 24))
  expect screen.press(" ").contains("Enlarge")
  expect screen.state.game.arguments() == "--seed 7"
}

test "keys act just while the village is shown, and q always quits" (
  steps: List<(Bool, Bool, u8)>,
) {
  var screen = Screen.after("vj5 ."), reference = Screen.after("vj5 .")
  for (is_narrow, is_short, choice) in steps.first_items(12) {
    key = ["h", "j", "k", "l", "\x1b[A", "v", "w", "u", " ", "m", "?", escape][choice % 12]
    screen.session.resize((80 - Int(is_narrow), 24 - Int(is_short)))
    if screen.press("").contains("Turn") { _ = reference.press(key) }
    _ = screen.press(key)
    expect screen.state.game.moves == reference.state.game.moves
    expect screen.state.cursor == reference.state.cursor
    expect screen.state.picked == reference.state.picked
    expect screen.state.shows_legend == reference.state.shows_legend
  }

  _ = screen.press("q")
  expect screen.session.has_quit()
}

test "a villager is picked, dropped, sent and taken back" {
  var screen = Screen.after("wk7 vk7 vl7 vm7 . .")
  expect screen.press("").lines().has("j5: nobody.")
  expect screen.go_to("m7") == "m7: 6 buckets, 2 streets from a well."
  _ = screen.press("m")
  marked = screen.marked()
  expect ["l6", "m1", "l1", "l7", "k7"].map(name => marked.has(name))
    == [true, true, false, false, false]
  _ = screen.press(escape)
  expect screen.marked() == []

  expect screen.go_to("l7") == "l7: 7 buckets, 1 street from a well."
  _ = screen.press("m")
  expect screen.go_to("l6") == "l6: nobody. Fire: heat 40, 71 ticks left."
  expect screen.marked().has("l6") and screen.crossings((_, style) => style.reverse) == ["l6", "l7"]
  sent = screen.press("m")
  expect sent.lines().has("l6: 7 buckets, cut off. Fire: heat 40, 71 ticks left.")
  expect sent.contains("Walks: 2") and screen.marked() == [] and screen.underlined() == ["l6", "m7"]

  expect screen.press("u").contains("Walks: 3") and screen.underlined() == []
  expect screen.go_to("l7") == "l7: 7 buckets, 1 street from a well."
  _ = screen.press("mkm")
  expect screen.state.game.arguments().ends_with(". . ml7l6")
}

test "m says why nobody can be picked" {
  (moves, message) = each(
    ("vj5 {". ".repeat(game.turns)}", "The rain has come"),
    ("vj5 va1 vb1 vc1 . mc1f1 mb1e1 ma1d1", "no walk is left this turn"),
    (".", "no villager is there to send"),
    ("vj5", "that villager has only just arrived"),
  )
  var screen = Screen.after(moves)
  expect screen.press("m").contains(message) and screen.state.picked is none
}

test "a refused walk keeps the pick, and a picked villager stays underlined" {
  var screen = Screen.after("vj5 vk5 .")
  _ = screen.press("m")
  marked = screen.marked()
  expect screen.press("lm").contains("a villager is already there")
  expect screen.press("llllllm").contains("that's too far to walk")
  expect screen.marked() == marked and screen.underlined() == ["j5", "k5"]
  expect screen.press("hm").contains("The villager at j5 walks to p5.")
}

test "m on the picked villager drops the pick, and so do v, w, u and space, which then act" {
  (keys, moves) = each(
    ("m", "vj5 . va1"),
    ("v", "vj5 . va1"),
    ("w", "vj5 . va1"),
    ("lv", "vj5 . va1 vk5"),
    ("ljjw", "vj5 . va1 wk7"),
    ("u", "vj5 ."),
    ("umu", "vj5 ."),
    (" ", "vj5 . va1 ."),
  )
  var screen = Screen.after("vj5 . va1")
  _ = screen.press("m")
  expect screen.marked() != []
  _ = screen.press(keys)
  expect screen.marked() == []
  expect screen.state.picked is none and screen.state.game.arguments() == "--seed 7 {moves}"
}

test "a pick skips to the end of the turn that's being shown" {
  var screen = Screen.new()
  expect screen.press("v m").contains("Turn 2/30") and screen.state.playback is none
}

test "the + marks go over rubble for a villager with no buckets" {
  var screen = Screen.after("vk1 . . . . . . . .")
  _ = screen.go_to("k1")
  _ = screen.press("m")
  expect screen.marked().join(" ") == "g1 h1 i1 j1 l1 m1 n1 o1 h2 i2 j2 k2 l2 m2 n2 i3 k3 l3 m3 l4"
}

test "the + marks stop at rubble for a villager who holds buckets" {
  (moves, can_climb) = each(("vi3", true), ("wi3 vi3", false))
  var screen = Screen.after("{moves} . . . . . . . .")
  _ = screen.go_to("i3")
  _ = screen.press("m")
  expect screen.marked().has("i2") and screen.marked().has("i1") == can_climb
}

test "a walk that only its buckets stop says so, and keeps the pick and its marks" {
  var screen = Screen.after("wi3 vi3 . . . . . . . .")
  _ = screen.go_to("i3")
  _ = screen.press("m")
  marked = screen.marked()
  expect screen.press("kkm").lines().has("Not now: buckets can't be carried over rubble.")
  expect screen.marked() == marked
}

test "the crossings marked + are those where the walk would be accepted" (seed: u32, turns: u8) {
  set_time_limit(120s)
  var played = Game.new(seed), rng = random.new(seed)
  squares = rng.sample(all_squares(), 10)
  for square in squares { played.play(:villager(square)) }
  for _ in 0..=turns % 29 { played.play(:end_turn) }

  var screen = Screen.of(played), accepted = List<Text>()
  _ = screen.go_to(move.square_name(squares[0]))
  _ = screen.press("m")
  for to in all_squares() {
    var trial = copy played
    trial.play(:walk(squares[0], to)) catch _ { continue }
    accepted.push(move.square_name(to))
  }

  expect screen.marked() == accepted
}

// The rest of these tests are about the legend.

test "? swaps the keys for the legend, and the game can be played meanwhile" {
  var screen = Screen.new()
  keys = screen.press("")
  expect keys.contains("? legend") and not keys.contains("may fall soon")
  expect screen.press("?").contains("! may fall soon")
  expect screen.press("?") == keys
  expect screen.press("?v").contains("A villager runs to j5.")
}

test "the keys and the legend cover walks, and none of their lines is cut" {
  var screen = Screen.new()
  (keys, marks) = (screen.press(""), screen.press("?"))
  expect key_help.all(line => keys.lines().has(line))
    and keys.contains("m pick")
    and keys.contains("Esc")
  expect ["+ can walk here", "picked", "cut off"].all(entry => marks.contains(entry))
  for entries in legend {
    for (text, _, meaning) in entries { expect marks.contains("{text} {meaning}") }
  }
}

const house_warning = "a falling house can take a street"

test "the legend warns of the unmarked street that a marked house falls across" {
  var screen = Screen.after("{". ".repeat(10)}wn2 vn2 vn3", seed: 3)
  expect screen.underlined() == [] and screen.press("?").contains(house_warning)
  screen.state.game.play(:end_turn)
  expect screen.underlined() == ["n3"]
}

test "no street falls without a warning that the screen explains" (seed: u64, turns: u8) {
  set_time_limit(120s)
  var screen = Screen.after(". ".repeat(turns % game.turns), seed)
  is_explained = screen.press("?").contains(house_warning)
  before = screen.press("").lines().map(line => line.pad_end(80).char_list())
  screen.state.game.play(:end_turn)
  after = screen.press("").lines().map(line => line.pad_end(80).char_list())

  for row in map_top + 1..crossing_row {
    for column, mark in before[row] {
      if after[row][column] != 'x' or mark is 'x' | '!' { continue }
      houses = if (row - map_top) % 2 == 1 {
        [before[row - 1][column], before[row + 1][column]]
      } else {
        [before[row][column - 2], before[row][column + 2]]
      }

      expect houses.has('!') and is_explained
    }
  }
}

test "the legend explains each ink, each highlight and a handover's arrow" {
  // Bare ground needs no entry, and a villager with no buckets is the 0 of "0-8 buckets held".
  inks = Ink.all.filter(ink => ink is not :ground | :dry)
  for style in inks.map(ink => ink_style(ink)) + [cut_off_style, picked_style, in_reach_style] {
    expect legend.any(entries => entries.any(entry => entry.1 == style))
  }

  var screen = Screen.new()
  shown = screen.press("?")
  expect shown.contains("0-8 buckets held") and shown.contains("> handover")
  expect screen.characters()[footer_top + 2].has(('?', Style { bold: true }))
}
