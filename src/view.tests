import ./game { Game }
import ./grid { Spot }
import ./move { Square }

type Screen { session: ui.Session, state: App }

fn Screen.new(size: (Int, Int) = (80, 24)) -> Screen {
  Screen { session: ui.Session.new(size), state: App.new(Game.new(7)) }
}

fn Screen.after(moves: Str) -> Screen {
  Screen { ..Screen.new(), state: App.new(Game.replay(7, moves.words().map(word => "{word}"))) }
}

// Returns what's on the screen after these keys.
fn Screen.press(edit self, keys: Str) -> Text {
  @session.send_keys(keys)
  @frame().text()
}

fn Screen.frame(edit self) -> Frame {
  edit state = @state
  @session.render((edit provider) => with ui.View = edit provider { show(edit state) })
}

// Returns the names of the crossings whose character and style pass a test, from the top down.
fn Screen.crossings(edit self, is_wanted: fn(Char, Style) -> Bool) -> List<Text> {
  lines = @frame()
    .runs()
    .map(runs => runs.flat_map(run => run.text.char_list().map(char => (char, run.style))))
  all_squares()
    .filter(square => {
      (column, line) = map.position(square)
      (char, style) = lines[map_top + line][column]
      is_wanted(char, style)
    })
    .map(square => move.square_name(square))
}

fn Screen.underlined(edit self) -> List<Text> { @crossings((_, style) => style.underline) }

fn all_squares() -> List<Square> {
  List.filled_by(move.columns * move.rows, i => Square(Spot {
    column: i % move.columns,
    row: i / move.columns,
  }))
}

// The cursor starts at j5, and this village has a spring at k7 and a fire beside l6.
const first_moves = "ljjwv\x1b[Cvkv"

test "keys make moves at the cursor" {
  var screen = Screen.new()
  text = screen.press(first_moves)
  expect screen.state.game.arguments() == "--seed 7 wk7 vk7 vl7 vl6"
  expect text.contains("To place: 7 villagers, 1 well") and text.contains("[0]")

  expect screen.press("v").contains("a villager is already there")
  expect screen.press("u").contains("To place: 8 villagers")
}

test "a turn is shown a tick at a time, and ends where the game did" {
  var screen = Screen.new()
  expect screen.press("{first_moves} ").contains("Buckets: 0 drawn")
  for tick in 1..=game.ticks_per_turn {
    screen.session.advance(tick_time)
    _ = screen.press("")
    expect screen.state.village().ticks == tick
  }

  expect screen.state.playback is none and screen.press("").contains("buckets thrown")
}

test "a line describes the cursor's crossing in the tick that's shown, even beside the legend" {
  var screen = Screen.new()
  expect screen.press(each("", "?")).lines().has("j5: nobody.")
  expect screen.press("ljjwv ").lines().has("k7: 0 buckets, at a well.")
  screen.session.advance(tick_time)
  expect screen.press("").lines().has("k7: 2 buckets, at a well.")
}

test "villagers who are cut off are underlined in their own colour, even under the cursor" {
  var screen = Screen.after("wk7 vk7 vl7 vn7 vj5")
  colour = ink_style(:cut_off).color
  expect screen.underlined() == ["j5", "n7"]
  expect screen.crossings((_, style) => style.color == colour) == ["j5", "n7"]
  expect screen.crossings((_, style) => style.reverse) == ["j5"]
  expect Ink.all.count(ink => ink_style(ink).color == colour) == 1
}

test "a villager is underlined once their street is seen to fall, and not before" {
  var screen = Screen.after("we3 ve3 vd3 vc3 . . . .")
  _ = screen.press(" ")
  expect screen.underlined() == []
  for _ in 0..game.ticks_per_turn {
    screen.session.advance(tick_time)
    has_fallen = screen.press("").lines()[map_top + 5].contains("x")
    expect screen.underlined().has("c3") == has_fallen
  }

  expect screen.underlined() == ["c3"]
}

test "the top line shows the walks left" {
  expect status(Screen.after("va1 . ma1b1").state)
    == "Turn 2/30  To place: 11 villagers, 2 wells  Walks: 2  Standing: 100% (keep 75%)"
}

test "the top line has room for the most supplies, even if every house stood" {
  line = status(Screen.after(". ".repeat(game.turns)).state)
  (start, _) = line.cut_text("Standing: ")
  expect "{start}Standing: 100% (keep 75%)".size <= 80
}

test "? swaps the keys for the legend, and the game can be played meanwhile" {
  var screen = Screen.new()
  keys = screen.press("")
  expect keys.contains("? legend") and not keys.contains("may fall soon")
  expect screen.press("?").contains("! may fall soon")
  expect screen.press("?") == keys
  expect screen.press("?v").contains("A villager runs to j5.")
}

test "the cursor stops at the edges" {
  var screen = Screen.new()
  _ = screen.press("{"hk".repeat(20)}v{"lj".repeat(20)}v")
  expect screen.state.game.arguments() == "--seed 7 va1 vs9"
}

test "the game ends with its verdict, whatever is pressed afterwards" {
  var screen = Screen.new()
  expect screen.press(" ".repeat(31)).contains("The rain has come too late.")
  expect screen.press("v").contains("The rain has come too late.")
  expect screen.press("u").contains("The rain has come too late.")
  _ = screen.press("q")
  expect screen.session.has_quit()
}

test "no key takes a finished game's verdict off the screen" {
  var screen = Screen.new()
  _ = screen.press(" ".repeat(game.turns))
  events = screen.session.active_events()
  screen.session.send_event(events[each(0..events.size)])
  for _ in 0..game.ticks_per_turn {
    _ = screen.press("")
    screen.session.advance(tick_time)
  }

  expect screen.press("").contains(screen.state.game.verdict()) or screen.session.has_quit()
}

test "whatever is pressed, the game is the one that its moves replay" (choices: List<u8>) {
  var screen = Screen.new()
  _ = screen.press(first_moves)
  for choice in choices.first_items(30) {
    events = screen.session.active_events()
    screen.session.send_event(events[choice % events.size])
    screen.session.advance(tick_time)
    _ = screen.press("")
  }

  played = screen.state.game
  replayed = Game.replay(7, played.moves.map(made => made.text()))
  expect report.summary(replayed.village) == report.summary(played.village)
}

test "a screen that's too small says so" (columns: u8, rows: u8) {
  var screen = Screen.new((Int(columns), Int(rows)))
  text = screen.press("v")
  expect text.contains("Turn 1") == (columns >= 80 and rows >= 24)
  if 20 <= columns < 80 and rows > 0 { expect text.contains("Enlarge") }
}

test "space doesn't end a turn while the screen is too small to show it" {
  var screen = Screen.new((79, 24))
  expect screen.press(" ").contains("Enlarge")
  expect screen.state.game.arguments() == "--seed 7"
}

test "keys act just while the village is shown, and q always quits" (
  steps: List<(Bool, Bool, u8)>,
) {
  var screen = Screen.new(), reference = Screen.new()
  for (is_narrow, is_short, choice) in steps.first_items(12) {
    key = ["h", "j", "k", "l", "\x1b[A", "v", "w", "u", " "][choice % 9]
    screen.session.resize((80 - Int(is_narrow), 24 - Int(is_short)))
    if screen.press("").contains("Turn") { _ = reference.press(key) }
    _ = screen.press(key)
    expect screen.state.game.moves == reference.state.game.moves
    expect screen.state.cursor == reference.state.cursor
  }

  _ = screen.press("q")
  expect screen.session.has_quit()
}
