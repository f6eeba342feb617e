// The state of the screen, and what the player can do to it. There are no ports here.
import ./game { Game }
import ./grid { Spot }
import ./move { Move, Square }
import ./report { counted }
import ./village { Village }

pub data App {
  game: Game,
  // A turn is played at once, and then shown a tick at a time on this copy of the village as it
  // was.
  playback: Village? = none,
  cursor: Square,
  message: Text = advice,
  shows_legend: Bool = false,
}

const advice = "Dig a well at a spring, put a villager on it, and line more up to a fire."

pub fn App.new(take played: Game) -> App {
  App { cursor: Spot { column: move.columns / 2, row: move.rows / 2 }, game: played }
}

// The village that's on the screen.
pub fn App.village(self) -> read Village {
  if @playback is some(earlier) { earlier } else { @game.village }
}

// The message below the map.
pub fn App.caption(self) -> Text {
  if @game.is_over() { @game.verdict() } else { @message }
}

pub fn App.move_cursor(edit self, right: Int, down: Int) {
  if Square.of(Spot { column: @cursor.column + right, row: @cursor.row + down }) is some(square) {
    @cursor = square
  }
}

// A move that's made during a playback cuts it short.
pub fn App.play(edit self, next: Move) {
  @playback = none
  before = copy @game.village
  @game.play(next) catch e {
    @message = "Not now: {e.reason}."
    return
  }

  match next {
    :villager(square) => @message = "A villager runs to {move.square_name(square)}."
    :well(square) => @message = "A well is dug at {move.square_name(square)}. It needs a villager."
    :walk(from, to) => {
      @message = "The villager at {move.square_name(from)} walks to {move.square_name(to)}."
    }
    :end_turn => {
      @message = news(before, @game.village)
      @playback = before
    }
  }
}

pub fn App.undo(edit self) {
  if @game.undone() is some(earlier) {
    @game = earlier
    @message = "Taken back."
  } else {
    @message = "Only this turn's villagers, wells and walks can be taken back."
  }
}

pub fn App.show_next_tick(edit self) {
  edit earlier = @playback else return
  earlier.tick()
  if earlier.ticks == @game.village.ticks { @playback = none }
}

fn news(before: Village, after: Village) -> Text {
  (was, now) = (before.damage(), after.damage())
  var items = List<Text>()
  for (count, noun, event) in [
    (after.brigade.ledger.thrown - before.brigade.ledger.thrown, "bucket", "thrown"),
    (after.fire.doused - before.fire.doused, "fire", "put out"),
    (now.ruins - was.ruins, "house", "lost"),
    (now.fallen_streets - was.fallen_streets, "street", "fell"),
  ] {
    if count > 0 { items.push("{counted(count, noun)} {event}") }
  }

  if items.is_empty() { "A quiet turn." } else { "{items.join(", ")}." }
}
