// These tests run the real main on a simulated machine, and end its games in every way.
import sim
import unix
import server/scenarios { HostProcess, read_file, run_command, write_file }
import ./main { with_tool }

// Starts a game on a terminal, and returns once it has taken the keys.
fn start_game(arguments: Str, keys: Str = "") -> HostProcess {
  process = scenarios.start_command("play {arguments}", has_terminal: true)
  scenarios.wait_for(1s, () => process.terminal_output().contains("Turn"))
  process.type_text(keys)
  scenarios.wait(200ms)
  process
}

fn hang_up(process: HostProcess) {
  process.signal(:hup)
  expect process.wait_for_exit(5s) == 129
}

test "closing the window keeps the game" with scenarios {
  with_tool(() => {
    hang_up(start_game("--seed 7", "ljjwvlvkv "))
    expect read_file("brigade-games.txt")
      == "To carry on: brigade play --seed 7 wk7 vk7 vl7 vl6 .\n"
  })
}

fn file_names() -> List<Text> { scenarios.main_host().edit_disk(disk => disk.files.keys()) }

test "a hang-up adds the line that quitting would print, whatever has been played" (
  seed: u64,
  turns: u8,
  choices: List<u8>,
  is_paused: Bool,
  found: List<u8>?,
) with scenarios {
  set_time_limit(120s)
  arguments = "--seed {seed}{" .".repeat([0, 0, 1, 29, 30][turns % 5])}"
  keys = choices.first_items(8).map(choice => ["v", "w", " ", "u", "m", "l"][choice % 6]).join("")
  with_tool(() => {
    if found is some(bytes) { write_file("brigade-games.txt", bytes) }
    (quitter, closed) = (start_game(arguments, keys), start_game(arguments, keys))
    quitter.type_text("q")
    expect quitter.wait_for_exit(1s) == 0
    line = quitter.stdout().lines().last() else panic("quitting prints the moves")

    if is_paused { closed.resize(40, 10) }
    hang_up(closed)
    before = found else []
    gap = if before.last() is none | some('\n') { "" } else { "\n" }
    expected = if line.ends_with("--seed {seed}") {
      found
    } else {
      concat([before, gap, line, "\n"])
    }

    expect scenarios.read_file_bytes("brigade-games.txt") == expected
    expect file_names().size == Int(expected is not none)
  })
}

test "a game that's over is saved as one to see again" with scenarios {
  with_tool(() => {
    hang_up(start_game("--seed 7{" .".repeat(29)}", " "))
    expect read_file("brigade-games.txt")
      == "To see it again: brigade replay --seed 7{" .".repeat(30)}\n"
  })
}

test "nothing is written for a game with no moves, or for any other way of ending" with scenarios {
  with_tool(() => {
    for keys in ["", "vu"] { hang_up(start_game("--seed 7", keys)) }
    for key in ["q", "\x03"] { expect start_game("--seed 7", "v{key}").exit_code() == 0 }
    for signal in [unix.SignalKind.term, :int, :quit] {
      process = start_game("--seed 7", "v")
      process.signal(signal)
      expect process.wait_for_exit(5s) == Int(signal.exit_code())
    }

    for command in ["replay --seed 7 va1", "run --villagers 9 --ticks 9"] {
      expect run_command(command, has_terminal: true).exit_code == 0
    }

    expect file_names() == []
  })
}

test "windows that close together each add their line, even on a slow disk" with scenarios {
  // A game waits only 3s for its turn at the file, so the simulator mustn't hold the others longer.
  sim.set_max_delay(20ms)
  with_tool(() => {
    scenarios.set_disk_fault(:slow(each(1ms, 600ms)))
    games = ["--seed 1 va1", "--seed 2 vb2", "--seed 3 vc3"]
    processes = games.map(arguments => start_game(arguments))
    simulate(only: [], () => {
      for process in processes { process.signal(:hup) }
      for process in processes { expect process.wait_for_exit(5s) == 129 }
    })

    expect (read_file("brigade-games.txt") else "").lines().map(line => "{line}").sorted()
      == games.map(arguments => "To carry on: brigade play {arguments}")
  })
}

test "whatever fails during a save, the earlier games are kept" with scenarios {
  with_tool(() => {
    hang_up(start_game("--seed 1 va1"))
    process = start_game("--seed 2 vb2")
    simulate(() => {
      process.signal(:hup)
      expect process.wait_for_exit(1m) is not none
    })

    hang_up(start_game("--seed 3 vc3"))
    scenarios.power_loss()
    saved = read_file("brigade-games.txt") else ""
    expect saved.starts_with("To carry on: brigade play --seed 1 va1\n")
    expect saved.ends_with("\nTo carry on: brigade play --seed 3 vc3\n")
  })
}

test "a game that can't be saved ends as any other hang-up does" with scenarios {
  with_tool(() => {
    write_file("brigade-games.txt", "kept\n")
    process = start_game("--seed 7 va1")
    scenarios.set_disk_fault(each(:full, :error))
    hang_up(process)
    expect process.stdout().ends_with("To carry on: brigade play --seed 7 va1\n")
    expect read_file("brigade-games.txt") == "kept\n"
  })
}
