// The command line. This is the only module that reaches outside the program.
import cli
import io
import system
import ./game { Game }
import ./map
import ./report
import ./unattended

// Fight a village's fires with a bucket brigade that nobody directs.
type Command =
  | replay(Replay)  // print where a seed and some moves lead
  | run(Run)        // let a large village fend for itself

data Replay {
  seed: u64,          // which village
  moves: List<Text>,  // vc4 places a villager at c4, wc4 digs a well, and . ends the turn
}

data Run {
  seed: u64 = 1,          // which village
  villagers: u32 = 4000,  // how many villagers to scatter
  ticks: u32 = 10_000,    // how long to run for
  map: Bool,              // draw the village at the end
}

Command is cli.Cli
Replay is cli.Cli { moves as "MOVE" }
Run is cli.Cli

fn print_game(played: Game) {
  map.each_labeled_line(played.village, (_, marks) => Console.print(map.plain_text(marks)))
  Console.print(report.summary(played.village))
  Console.print(played.verdict())
}

fn run_unattended(options: Run) {
  var village = unattended.populate(options.seed, options.villagers, options.ticks)
  for _ in 0..options.ticks { village.tick() }
  if options.map {
    map.each_line(village, (_, marks) => Console.print(map.plain_text(marks)))
  }

  Console.print(report.summary(village))
}

fn run(command: Command) {
  match command {
    :replay(options) => print_game(Game.replay(options.seed, options.moves))
    :run(options) => run_unattended(options)
  }
}

fn main() -> u8 {
  command = cli.read<Command>("brigade") catch e { return cli.report(e) }
  run(command) catch bad {
    reason = system.unquoted_line(bad.reason)
    return io.report(1, "brigade: move {bad.number} ({bad.word}): {reason}")
  }

  0
}
