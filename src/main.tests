// These tests run the real main on a simulated machine.
import server/scenarios { CommandResult, run_command }
import ./helpers { square_named }

pub fn with_tool(scene: fn()) { scenarios.run(main, autostart: false, scene) }

// Whole outputs, by their files' names. If one has to change, then games that players have written
// down no longer replay as they were played.
const expected_outputs: [(Str, Str)] = embed "expected/"

// Returns what a command prints, which has to be exactly what's in a file in expected/.
fn run_matching(file: Str, command: Str) -> Text {
  (_, expected) =
    expected_outputs.first_where(((name, _)) => name == file) else panic("no such file")
  with_tool(() => {
    expect run_command(command) == CommandResult { stdout: expected }
  })

  expected
}

// A villager's buckets, or · for an empty crossing.
fn shown_at(output: Str, name: Str) -> Char {
  (column, line) = map.position(square_named(name))
  output.lines()[line].char_list()[column]
}

test "an unattended run depends only on its options" with scenarios {
  with_tool(() => {
    first = run_command("run --seed 5 --villagers 60 --ticks 200")
    expect first.exit_code == 0 and first.stdout.starts_with("Tick 200: 60 villagers, 1 well\n")
    expect run_command("run --seed 5 --villagers 60 --ticks 200") == first
    expect run_command("run --seed 6 --villagers 60 --ticks 200") != first
  })
}

test "a run with --map draws the village without labels, above its totals" with scenarios {
  output = run_matching("small_run.txt", "run --seed 3 --villagers 40 --ticks 120 --map")
  expect output.starts_with(" 2─>─3")
}

test "a run's large totals have commas" with scenarios {
  output = run_matching("large_run.txt", "run --seed 2 --villagers 16000 --ticks 300")
  expect output.starts_with("Tick 300: 16,000 villagers")
}

test "a run can have no villagers or no ticks" with scenarios {
  with_tool(() => {
    expect run_command("run --villagers 0 --ticks 200").stdout.contains("Buckets: 0 drawn")
    expect run_command("run --villagers 9 --ticks 0").stdout.contains("1 burning")
  })
}

test "a number that's out of range is refused" with scenarios {
  with_tool(() => {
    for option in ["--villagers -1", "--ticks 4294967296", "--seed x"] {
      result = run_command("run {option}")
      expect result.exit_code == 2 and result.stdout == ""
    }
  })
}

test "play needs a terminal, and moves need their seed" with scenarios {
  with_tool(() => {
    expect run_command("play").stderr.starts_with("brigade: can't use the terminal")
    expect run_command("play va1").stderr.contains("moves need the --seed of their game")
  })
}

test "the help shows how a walk is written" with scenarios {
  with_tool(() => {
    for command in ["play", "replay"] {
      expect run_command("{command} --help").stdout.contains("mc4f6")
    }
  })
}

test "a known game replays exactly" with scenarios {
  output = run_matching("known_game.txt", "replay --seed 7 wk7 vk7 vl7 vl6 . . . .")
  expect shown_at(output, "k7") == '8'
    and shown_at(output, "l7") == '5'
    and shown_at(output, "l6") == '0'
}

test "a game that keeps just 75% of the houses is won" with scenarios {
  moves = """
    wj5 vj5 vi5 vh5 vh4 vh3 vh2 . . wn7 vn7 vn8 . . . . vh6 vh7 vh8 . vg2 . . vj4 vk4 vi2 . vg8 .
    vi7 . vj3 vj2 vf2 . vn6 vn5 vi8 . vg4 vg3 vf3 . ws9 vs9 vr9 vr8 . vg6 vj7 vj8 . vf8 . vf6 wc6
    vc6 . ve2 . vf7 . vk5 vk6 . vo7 vd6 vd7 ve3 vd2 . vm7 vl7 . vr7 vr6 vs6 vs5 . ve6 vf4 . . vd5
    ve5 vg5 vd4 vd1 vc1 . vd3 . ve4 vf5 .
    """
  output = run_matching("won_game.txt", "replay --seed 26 {moves.replace("\n", " ")}")
  expect output.ends_with("75% of the village stands, and you have saved it!\n")
}

test "a game with no move but the ends of its turns is lost" with scenarios {
  output = run_matching("lost_game.txt", "replay --seed 7{" .".repeat(30)}")
  expect output.ends_with("25% of the village stands, and it needed 75%.\n")
}

test "a villager who's sent to a fire throws there, and leaves a gap in the line" with scenarios {
  output = run_matching("walk_to_fire.txt", "replay --seed 7 wk7 vk7 vl7 vm7 . . ml7l6 .")
  expect shown_at(output, "l7") == '·'
    and shown_at(output, "l6") == '0'
    and shown_at(output, "m7") == '6'
}

test "a well that's left gives water again when another villager walks to it" with scenarios {
  output =
    run_matching("walk_to_left_well.txt", "replay --seed 7 wk7 vk7 vl7 vm7 . . mk7l6 . mm7k7 .")
  expect shown_at(output, "m7") == '·' and shown_at(output, "k7") == '8'
}

test "a villager loses buckets to a collapse at their new crossing" with scenarios {
  output =
    run_matching("collapse_after_walk.txt", "replay --seed 7 we3 ve3 vf3 . . mf3l3 me3c3 . . . .")
  expect shown_at(output, "c3") == '0' and shown_at(output, "l3") == '8'
}

test "a villager climbs a fallen street when it's too far to go around" with scenarios {
  output = run_matching("climb.txt", "replay --seed 7 vd9 . . md9e9")
  expect shown_at(output, "d9") == '·' and shown_at(output, "e9") == '0'
}

test "a villager who's walled in climbs out" with scenarios {
  output = run_matching("climb_out.txt", "replay --seed 7 vk1 . . . . . . . . mk1l1")
  expect shown_at(output, "k1") == '·' and shown_at(output, "l1") == '0'
}

test "a climb and three standing streets are a full walk" with scenarios {
  output = run_matching("climb_and_three_streets.txt", "replay --seed 7 vg1 . . . . . . . . mg1k1")
  expect shown_at(output, "g1") == '·' and shown_at(output, "k1") == '0'
}

test "two climbs are a full walk" with scenarios {
  output = run_matching("two_climbs.txt", "replay --seed 7 vk6 . . . . . . . . . . . . . . . mk6m6")
  expect shown_at(output, "k6") == '·' and shown_at(output, "m6") == '0'
}

test "a villager who climbs to a well draws from it" with scenarios {
  output =
    run_matching("climb_to_well.txt", "replay --seed 7 wi3 vk1 vj3 vi4 . . . . . . . . mk1i3 .")
  expect shown_at(output, "k1") == '·' and shown_at(output, "i3") == '8'
}

test "a villager who's walled in at a spring climbs out if no well is dug" with scenarios {
  output = run_matching("climb_out_of_corner.txt", "replay --seed 71 . . . . . . vs9 . ms9s8")
  expect shown_at(output, "s9") == '·' and shown_at(output, "s8") == '0'
}

test "a villager with buckets can still go around the rubble" with scenarios {
  output = run_matching("walk_around_rubble.txt", "replay --seed 1 . . . . . wp7 vp7 . mp7p9")
  expect shown_at(output, "p7") == '·' and shown_at(output, "p9") == '6'
}

test "a replay stops at the first move that can't be made" with scenarios {
  with_tool(() => {
    expect run_command("replay --seed 1 va1 . va1") == CommandResult {
      exit_code: 1,
      stderr: "brigade: move 3 (va1): a villager is already there\n",
    }

    expect run_command("replay --seed 1 vz1").stderr
      == "brigade: move 1 (vz1): a move is like vc4, wc4, mc4f6 or a period\n"
    expect run_command("replay --seed 1{" .".repeat(31)}").stderr.contains("the game is over")
    expect run_command("replay va1").exit_code == 2
  })
}

test "a replay stops at a placement after the rain, or with none left to place" with scenarios {
  with_tool(() => {
    for (moves, error) in [
      ("{". ".repeat(30)}va1", "move 31 (va1): the game is over"),
      (
        "va1 vb1 vc1 vd1 ve1 vf1 vg1 vh1 vi1 vj1 va1",
        "move 11 (va1): no villager is free this turn",
      ),
      ("wk7 we3 wa1", "move 3 (wa1): no well can be dug this turn"),
    ] {
      expect run_command("replay --seed 7 {moves}")
        == CommandResult { exit_code: 1, stderr: "brigade: {error}\n" }
    }
  })
}

test "a replay stops at a walk that can't be made" with scenarios {
  with_tool(() => {
    for (moves, error) in [
      (
        "wk7 vk7 vl7 vm7 . . mm7l6 ml7m7 mk7l7 . ml6l5 ml5l4",
        "move 12 (ml5l4): that villager has only just arrived",
      ),
      ("va1 vb1 vc1 vd1 . . md1j1 mc1d1 mb1c1 ma1b1", "move 10 (ma1b1): no walk is left this turn"),
      ("va1 . ma1b1 ma1c1", "move 4 (ma1c1): no villager is there to send"),
      ("vf1 . . . . . . . . mf1k1", "move 10 (mf1k1): that's too far to walk"),
      ("vk8 . . . . . . . . . . . . . . mk8l8", "move 16 (mk8l8): that's too far to walk"),
      (
        "vi1 vk1 vd9 va1 . . . . . . . . mi1h1 mk1l1 md9e9 ma1b1",
        "move 16 (ma1b1): no walk is left this turn",
      ),
    ] {
      expect run_command("replay --seed 7 {moves}")
        == CommandResult { exit_code: 1, stderr: "brigade: {error}\n" }
    }
  })
}

test "there's nothing to climb where no street was built" with scenarios {
  with_tool(() => {
    expect run_command("replay --seed 1 vh7 . mh7h8")
      == CommandResult { exit_code: 1, stderr: "brigade: move 3 (mh7h8): no street leads there\n" }
  })
}

test "a walk that only its buckets stop is refused for them, and no other is" with scenarios {
  rubble = "buckets can't be carried over rubble"
  (walled_in, at_i3) = ("71 . . . . . . ws9 vs9 .", "7 wi3 vi3 . . . . . . . .")
  with_tool(() => {
    for (moves, error) in [
      ("{walled_in} ms9s8", "move 10 (ms9s8): {rubble}"),
      ("1 . . . . . wp7 vp7 . mp7p8", "move 9 (mp7p8): {rubble}"),
      ("{at_i3} mi3k1", "move 11 (mi3k1): {rubble}"),
      ("{walled_in} ms9s5", "move 10 (ms9s5): no street leads there"),
      ("{at_i3} mi3d1", "move 11 (mi3d1): that's too far to walk"),
      ("{walled_in} vs8 ms9s8", "move 11 (ms9s8): a villager is already there"),
    ] {
      expect run_command("replay --seed {moves}")
        == CommandResult { exit_code: 1, stderr: "brigade: {error}\n" }
    }
  })
}
