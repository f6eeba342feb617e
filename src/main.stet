// The command line: its options, and what each command prints. Apart from this module, only
// window.stet and saved_games.stet reach outside the program.
import cli
import io
import system
import ./app { App }
import ./game { Game }
import ./map
import ./report
import ./saved_games
import ./unattended
import ./window

// No file is touched, except to add to its end.
claim never uses files except [io.append_lines]

// Fight a village's fires with a bucket brigade that nobody directs.
type Command =
  | play(Play)      // play a game on the full screen
  | replay(Replay)  // print where a seed and some moves lead
  | run(Run)        // let a large village fend for itself

data Play {
  seed: u64?,         // which village (a new one by default)
  moves: List<Text>,  // the moves of an unfinished game, to carry on from, such as vc4 . mc4f6
} where moves.is_empty() or seed is not none, "moves need the --seed of their game"

data Replay {
  // which village
  seed: u64,
  // vc4 places a villager at c4, mc4f6 sends them to f6, wc4 digs a well, and . ends the turn
  moves: List<Text>,
}

data Run {
  seed: u64 = 1,          // which village
  villagers: u32 = 4000,  // how many villagers to scatter
  ticks: u32 = 10_000,    // how long to run for
  map: Bool,              // draw the village at the end
}

Command is cli.Cli
Play is cli.Cli { moves as "MOVE" }
Replay is cli.Cli { moves as "MOVE" }
Run is cli.Cli

fn play(options: Play) {
  // A short seed is easier to pass on.
  seed = options.seed else u64(Random.below(1_000_000))
  var state = App.new(Game.replay(seed, options.moves))
  ending = window.show(edit state)
  if ending.has_hung_up { saved_games.save(state.game) }

  // This takes effect when main returns, so the moves are still printed.
  if ending.signal is some(signal) { Signals.exit_with_signal(signal) }

  Console.print(state.game.verdict())
  Console.print(state.game.parting_line())
}

fn print_game(played: Game) {
  map.each_labeled_line(played.village, (_, marks) => Console.print(map.plain_text(marks)))
  Console.print(report.summary(played.village))
  Console.print(played.verdict())
}

fn run_unattended(options: Run) {
  var village = unattended.populate(options.seed, options.villagers, options.ticks)
  for _ in 0..options.ticks { village.tick() }
  if options.map {
    map.each_line(village, (_, marks) => Console.print(map.plain_text(marks)))
  }

  Console.print(report.summary(village))
}

fn run(command: Command) {
  match command {
    :play(options) => play(options)
    :replay(options) => print_game(Game.replay(options.seed, options.moves))
    :run(options) => run_unattended(options)
  }
}

fn main() -> u8 {
  command = cli.read<Command>("brigade") catch e { return cli.report(e) }
  run(command) catch e {
    return match e {
      game.BadMove(bad) => {
        reason = system.unquoted_line(bad.reason.message)
        io.report(1, "brigade: move {bad.number} ({bad.word}): {reason}")
      }
      window.NoScreen(problem) => io.report(2, "brigade: can't use the terminal: {problem.reason}")
    }
  }

  0
}
