// These tests run the real main on a simulated machine.
import server/scenarios { CommandResult, run_command }

fn with_tool(scene: fn()) { scenarios.run(main, autostart: false, scene) }

test "an unattended run depends only on its options" with scenarios {
  with_tool(() => {
    first = run_command("run --seed 5 --villagers 60 --ticks 200")
    expect first.exit_code == 0 and first.stdout.starts_with("Tick 200: 60 villagers, 1 well\n")
    expect run_command("run --seed 5 --villagers 60 --ticks 200") == first
    expect run_command("run --seed 6 --villagers 60 --ticks 200") != first
  })
}

test "a run can have no villagers or no ticks" with scenarios {
  with_tool(() => {
    expect run_command("run --villagers 0 --ticks 200").stdout.contains("Buckets: 0 drawn")
    expect run_command("run --villagers 9 --ticks 0").stdout.contains("1 burning")
  })
}

test "a number that's out of range is refused" with scenarios {
  with_tool(() => {
    for option in ["--villagers -1", "--ticks 4294967296", "--seed x"] {
      result = run_command("run {option}")
      expect result.exit_code == 2 and result.stdout == ""
    }
  })
}

test "a replay stops at the first move that can't be made" with scenarios {
  with_tool(() => {
    expect run_command("replay --seed 1 va1 . va1") == CommandResult {
      exit_code: 1,
      stderr: "brigade: move 3 (va1): a villager is already there\n",
    }

    expect run_command("replay --seed 1 vz1").stderr
      == "brigade: move 1 (vz1): a move is like vc4, wc4 or a period\n"
    expect run_command("replay --seed 1{" .".repeat(31)}").stderr.contains("the game is over")
    expect run_command("replay va1").exit_code == 2
  })
}

// If this changes, games that players have written down no longer replay as they were played.
test "a known game replays exactly" with scenarios {
  expected = """
       a   b   c   d   e   f   g   h   i   j   k   l   m   n   o   p   q   r   s
    1  ·───·───·───·───·───·───·───·───·───·───· x ·───·───·───·───·───·───·──(·)
        /_\\│/_\\│/_\\║/_\\║/_\\│   │/_\\╎/_\\│/_\\ /_\\ /_\\╎/_\\│/_\\│/_\\╎   │/_\\╎/_\\╎/_\\│
    2  ·╌╌╌·╌╌╌·╌╌╌·╌╌╌·   ·╌╌╌·   ·╌╌╌·╌╌╌·╌╌╌·╌╌╌·╌╌╌·╌╌╌·╌╌╌·╌╌╌·╌╌╌·╌╌╌·   ·
       ╎/_\\│/_\\│/_\\║/_\\║   │   │/_\\ /_\\│/_\\╎/_\\╎/_\\╎/_\\│/_\\│/_\\ /_\\│   ╎/_\\╎/_\\│
    3  ·═══·═══·═!═·══(·)══·═══·═══·══(·)══·═══·═══·═══·═══·═══·═══·═══·═══·═══·
       ╎   │/_\\│   ║/_\\║/_\\│/_\\│/_\\╎/_\\x/_\\╎/_\\╎/_\\╎   │/*\\│/_\\    │/_\\╎   ╎/_\\│
    4  ·═══·═══·═══·═══·═══·═══·═══·═══·═══·═══·═══·══(·)══·═══·═══·═══·═══·═══·
        /_\\│/_\\│/_\\║/_\\║/_\\│/_\\│/_\\╎/_\\│/_\\╎/_\\╎/_\\╎/_\\│   │/_\\x/_\\│/_\\╎/_\\╎/_\\│
    5  ·═══·═══·═══·═══·═══·═══·═══·═══·═══·═══·═══·═══·═══·═══·═══·═══·═══·═══·
       ╎/_\\│/_\\│   ║/_\\║/_\\│/_\\x/_\\╎/_\\│/_\\     /*\\╎/_\\│/_\\│   ╎   │/_\\╎/_\\╎/_\\│
    6  ·═══·═══·═══·═══·═══·═══·═══· x ·═══·═══·═══0═══·═══· x ·═══·═══·═══·═══·
       ╎/_\\│/_\\│/_\\║/_\\║/_\\│/_\\│/_\\ /_\\│/_\\╎    /_\\╎/_\\│/_\\│/_\\ /_\\│/_\\ /_\\╎/_\\!
    7 (·)╌╌·   ·╌╌╌·╌╌╌·╌╌╌·╌╌╌·╌╌(·)╌╌·╌╌╌·╌╌[8]>╌5╌╌╌·   ·╌╌╌·╌╌╌·╌╌╌·╌!╌·╌╌╌·
       ╎/_\\│   │/_\\║/_\\x/_\\│/_\\│    /_\\│/_\\╎/~\\╎    /_\\│/_\\│/_\\╎/_\\│   ╎/_\\ /_\\│
    8  ·╌╌╌·╌╌╌·   ·   ·╌╌╌·   ·╌╌╌·╌╌╌·╌╌╌·╌╌╌·   ·╌╌╌·   ·╌╌╌·╌╌╌·╌╌╌·   ·╌╌╌·
       ╎/_\\│/_\\│/_\\║/_\\║/_\\│/_\\│/_\\ /_\\│/~\\ ***╎/~\\╎   │/_\\│/_\\╎/_\\│/_\\╎/_\\╎/_\\│
    9  ·───·───·───· x ·───·───·───·───·───·───·───·───·───·───·─!─·───·───·──(·)
    Tick 40: 3 villagers, 1 well
    Houses: 123 of 123 standing, 3 burning
    Fires put out: 0
    Streets fallen: 8
    Buckets: 30 drawn = 13 held + 17 thrown + 0 lost
    100% of the village stands after turn 4 of 30.
    """
  with_tool(() => {
    expect run_command("replay --seed 7 wk7 vk7 vl7 vl6 . . . .")
      == CommandResult { stdout: "{expected}\n" }
  })
}

test "play needs a terminal, and moves need their seed" with scenarios {
  with_tool(() => {
    expect run_command("play").stderr.starts_with("brigade: can't use the terminal")
    expect run_command("play va1").stderr.contains("moves need the --seed of their game")
  })
}
