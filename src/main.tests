// These tests run the real main on a simulated machine.
import server/scenarios { CommandResult, run_command }

fn with_tool(scene: fn()) { scenarios.run(main, autostart: false, scene) }

test "an unattended run depends only on its options" with scenarios {
  with_tool(() => {
    first = run_command("run --seed 5 --villagers 60 --ticks 200")
    expect first.exit_code == 0 and first.stdout.starts_with("Tick 200: 60 villagers, 1 well\n")
    expect run_command("run --seed 5 --villagers 60 --ticks 200") == first
    expect run_command("run --seed 6 --villagers 60 --ticks 200") != first
  })
}

test "a run can have no villagers or no ticks" with scenarios {
  with_tool(() => {
    expect run_command("run --villagers 0 --ticks 200").stdout.contains("Buckets: 0 drawn")
    expect run_command("run --villagers 9 --ticks 0").stdout.contains("1 burning")
  })
}

test "a number that's out of range is refused" with scenarios {
  with_tool(() => {
    for option in ["--villagers -1", "--ticks 4294967296", "--seed x"] {
      result = run_command("run {option}")
      expect result.exit_code == 2 and result.stdout == ""
    }
  })
}
