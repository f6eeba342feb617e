// The command line. This is the only module that reaches outside the program.
import cli
import io
import screen_io { ScreenIo }
import sockets
import system
import terminal
import unix { SignalKind }
import extra/term_ui as ui
import ./app { App }
import ./game { Game }
import ./map
import ./report
import ./unattended
import ./view

// No file is touched, except to add to its end.
claim never uses files except [io.append_lines]

// Fight a village's fires with a bucket brigade that nobody directs.
type Command =
  | play(Play)      // play a game on the full screen
  | replay(Replay)  // print where a seed and some moves lead
  | run(Run)        // let a large village fend for itself

data Play {
  seed: u64?,         // which village (a new one by default)
  moves: List<Text>,  // the moves of an unfinished game, to carry on from, such as vc4 . mc4f6
} where moves.is_empty() or seed is not none, "moves need the --seed of their game"

data Replay {
  // which village
  seed: u64,
  // vc4 places a villager at c4, mc4f6 sends them to f6, wc4 digs a well, and . ends the turn
  moves: List<Text>,
}

data Run {
  seed: u64 = 1,          // which village
  villagers: u32 = 4000,  // how many villagers to scatter
  ticks: u32 = 10_000,    // how long to run for
  map: Bool,              // draw the village at the end
}

Command is cli.Cli
Play is cli.Cli { moves as "MOVE" }
Replay is cli.Cli { moves as "MOVE" }
Run is cli.Cli

data NoScreen { reason: LogLine }

// How long the game has to end after a signal, before it's killed.
const grace = 2s

// How long a save waits for others that are writing to the same file.
const longest_wait = 3s

// Returns the signal that ended the game, if one did.
fn show_until_ended(edit state: App) -> SignalKind? {
  (_, received) = terminal.full_screen(grace, screen => with ScreenIo = screen.io() {
    // Without Alt, a key that quickly follows Escape is read as itself.
    keyboard_only = ui.Options { uses_mouse: false, uses_alt: false }
    ui.run(edit state, keyboard_only, (edit draft, edit provider) => with ui.View = edit provider {
      view.show(edit draft)
    })
  }) catch e {
    fail NoScreen { reason: "{e}" }
  }

  received
}

fn play(options: Play) {
  // A short seed is easier to pass on.
  seed = options.seed else u64(Random.below(1_000_000))
  var state = App.new(Game.replay(seed, options.moves))

  // `received` is only the strongest signal, and a shell that's hung up on sends a suspended game
  // SIGTERM too. If SIGHUP is ignored, the only sign of a hang-up is that the terminal has gone.
  (received, hang_up) = sockets.until_signal([:hup], grace, () => show_until_ended(edit state))
  if hang_up is some(:hup) or not Terminal.is_terminal(:input) { save(state.game) }

  // This takes effect when main returns, so the moves are still printed.
  if received is some(signal) { Signals.exit_with_signal(signal) }

  Console.print(state.game.verdict())
  Console.print(parting_line(state.game))
}

fn parting_line(played: Game) -> Text {
  next = if played.is_over() {
    "To see it again: brigade replay"
  } else {
    "To carry on: brigade play"
  }

  "{next} {played.arguments()}"
}

// A failure isn't reported, since there's no terminal left to show it.
fn save(played: Game) {
  if played.moves.is_empty() { return }
  io.append_lines("brigade-games.txt", "{parting_line(played)}\n", wait: longest_wait) catch _ {}
}

fn print_game(played: Game) {
  map.each_labeled_line(played.village, (_, marks) => Console.print(map.plain_text(marks)))
  Console.print(report.summary(played.village))
  Console.print(played.verdict())
}

fn run_unattended(options: Run) {
  var village = unattended.populate(options.seed, options.villagers, options.ticks)
  for _ in 0..options.ticks { village.tick() }
  if options.map {
    map.each_line(village, (_, marks) => Console.print(map.plain_text(marks)))
  }

  Console.print(report.summary(village))
}

fn run(command: Command) {
  match command {
    :play(options) => play(options)
    :replay(options) => print_game(Game.replay(options.seed, options.moves))
    :run(options) => run_unattended(options)
  }
}

fn main() -> u8 {
  command = cli.read<Command>("brigade") catch e { return cli.report(e) }
  run(command) catch e {
    return match e {
      game.BadMove(bad) => {
        reason = system.unquoted_line(bad.reason.message)
        io.report(1, "brigade: move {bad.number} ({bad.word}): {reason}")
      }
      NoScreen(problem) => io.report(2, "brigade: can't use the terminal: {problem.reason}")
    }
  }

  0
}
