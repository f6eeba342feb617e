// The state of the screen, and what the player can do to it. There are no ports here.
import ./game { Game }
import ./grid { Spot }
import ./move { Move, Square }
import ./refusal { Refusal }
import ./report { counted }
import ./village { Village }

pub data App {
  game: Game,
  // A turn is played at once, and then shown a tick at a time on this copy of the village as it
  // was.
  playback: Village? = none,
  cursor: Square,
  // The villager who's waiting to be sent.
  picked: Square? = none,
  message: Text = advice,
  shows_legend: Bool = false,
}

const advice = "Dig a well at a spring, put a villager on it, and line more up to a fire."

pub fn App.new(take played: Game) -> App {
  App { cursor: Spot { column: move.columns / 2, row: move.rows / 2 }, game: played }
}

// The village that's on the screen.
pub fn App.village(self) -> read Village {
  if @playback is some(earlier) { earlier } else { @game.village }
}

// The message below the map.
pub fn App.caption(self) -> Text {
  if @game.is_over() { @game.verdict() } else { @message }
}

pub fn App.move_cursor(edit self, right: Int, down: Int) {
  if Square.of(Spot { column: @cursor.column + right, row: @cursor.row + down }) is some(square) {
    @cursor = square
  }
}

// The cells that the picked villager could be sent to.
pub fn App.destinations(self) -> List<Int> {
  spec grid = @game.village.grid
  claim if @picked is some(from) and @game.allows_departure(from) {
    every to: Square {
      (grid.has(to) and result.has(grid.cell(to))) == @game.allows_walk(from, to)
    }
  }

  if @picked is some(from) { @game.village.destinations(from) } else { [] }
}

pub fn App.pick_or_send(edit self) {
  match @picked {
    none => @pick()
    some(from) if from == @cursor => @drop_pick()
    some(from) => @play(:walk(from, @cursor))
  }
}

// This cuts a playback short, so that the village on the screen is the one that they'd walk in.
fn App.pick(edit self) {
  @playback = none
  @game.check_departure(@cursor) catch e {
    @message = not_now(e)
    return
  }

  @picked = @cursor
  @message = "Move to a + and press m to send the villager at {move.square_name(@cursor)}."
}

pub fn App.drop_pick(edit self) {
  if @picked.take() is some(square) {
    @message = "The villager stays at {move.square_name(square)}."
  }
}

// A move that's made during a playback cuts it short. Only a refused walk keeps the pick.
pub fn App.play(edit self, next: Move) {
  @playback = none
  picked = @picked.take()
  before = copy @game.village
  @game.play(next) catch e {
    @message = not_now(e)
    if next is :walk(_, _) { @picked = picked }
    return
  }

  match next {
    :villager(square) => @message = "A villager runs to {move.square_name(square)}."
    :well(square) => @message = "A well is dug at {move.square_name(square)}. It needs a villager."
    :walk(from, to) => {
      @message = "The villager at {move.square_name(from)} walks to {move.square_name(to)}."
    }
    :end_turn => {
      @message = news(before, @game.village)
      @playback = before
    }
  }
}

fn not_now(refusal: Refusal) -> Text { "Not now: {refusal.message}." }

pub fn App.undo(edit self) {
  @picked = none
  if @game.undone() is some(earlier) {
    @game = earlier
    @message = "Taken back."
  } else {
    @message = "Only this turn's villagers, wells and walks can be taken back."
  }
}

pub fn App.show_next_tick(edit self) {
  edit earlier = @playback else return
  earlier.tick()
  if earlier.ticks == @game.village.ticks { @playback = none }
}

fn news(before: Village, after: Village) -> Text {
  (was, now) = (before.damage(), after.damage())
  var items = List<Text>()
  for (count, noun, event) in [
    (after.brigade.ledger.thrown - before.brigade.ledger.thrown, "bucket", "thrown"),
    (after.fire.doused - before.fire.doused, "fire", "put out"),
    (now.ruins - was.ruins, "house", "lost"),
    (now.fallen_streets - was.fallen_streets, "street", "fell"),
  ] {
    if count > 0 { items.push("{counted(count, noun)} {event}") }
  }

  if items.is_empty() { "A quiet turn." } else { "{items.join(", ")}." }
}
