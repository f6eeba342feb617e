// The command line. This is the only module that reaches outside the program.
import cli
import ./map
import ./report
import ./unattended

// Fight a village's fires with a bucket brigade that nobody directs.
type Command =
  | run(Run)  // let a large village fend for itself

data Run {
  seed: u64 = 1,          // which village
  villagers: u32 = 4000,  // how many villagers to scatter
  ticks: u32 = 10_000,    // how long to run for
  map: Bool,              // draw the village at the end
}

Command is cli.Cli
Run is cli.Cli

fn run_unattended(options: Run) {
  var village = unattended.populate(options.seed, options.villagers, options.ticks)
  for _ in 0..options.ticks { village.tick() }
  if options.map {
    map.each_line(village, (_, marks) => Console.print(map.plain_text(marks)))
  }

  Console.print(report.summary(village))
}

fn main() -> u8 {
  command = cli.read<Command>("brigade") catch e { return cli.report(e) }
  match command {
    :run(options) => run_unattended(options)
  }

  0
}
