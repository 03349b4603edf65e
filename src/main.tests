// These tests run the real main on a fake terminal. Time is simulated, so waiting takes no time.
import sockets { FakeSignals }
import system { FakeEnv, FakeLog, FakeStdin, FakeStdout }
import unix { FakeTerminal }

with Env = FakeEnv.new(),
  Log = FakeLog.new(),
  Signals = FakeSignals.new(),
  Stdin = FakeStdin { input: [], stays_open: true },
  Stdout, Console = FakeStdout.new(),
  Terminal = FakeTerminal.new()

test "q quits, and the terminal is put back" {
  // If the q were lost, the program would rightly keep running.
  run_as_written()
  Stdin.after(1s, " ")
  Stdin.after(2s, "q")
  expect main() == 0 and Terminal.mode is :normal
  expect Stdout.out.contains("The job") and Stdout.out.contains("Sleeps")
}

test "Ctrl-C isn't a success" {
  run_as_written()
  Stdin.after(1s, "\x03")
  expect main() == 130
}

test "the terminal is put back after SIGTERM" {
  run_as_written()  // If the signal were lost, the program would rightly keep running.
  Signals.after(1s, :term)
  _ = main()
  expect Terminal.mode is :normal and Signals.exit_signal == :term
}

test "it says so if there's no terminal" {
  Terminal.attached = false
  expect main() == 1 and Log.lines.any(line => line.contains("can't use the terminal"))
}

test "--seed chooses the season" {
  run_as_written()
  Env.arguments = ["--seed", "4821"]
  Stdin.after(1s, " " + "vb\rn".repeat(6))
  Stdin.after(2s, "q")
  expect main() == 0 and Stdout.out.contains("--seed 4821")
}

test "a seed that isn't a number from 0 up is refused" {
  run_as_written()
  Env.arguments = ["--seed", each("-1", "soon", "18446744073709551616")]
  expect main() == 2
}

const digits = ascii_set("0123456789")

fn last_seed_shown() -> Text {
  shown = Stdout.out.utf8_lossy()
  rest = shown.split_text("--seed ").last() else panic("nothing was shown")
  rest[..rest.skip(0, digits)]
}

test "without --seed, each game has other houses" {
  run_as_written()
  var seeds = Set<Text>()
  for _ in 0..3 {
    Stdin.after(1s, " " + "vb\rn".repeat(6))
    Stdin.after(2s, "q")
    expect main() == 0
    seeds.add(last_seed_shown())
  }

  expect seeds.size == 3
}

test "in mid-season, q and then y is a success, and Ctrl-C isn't, with or without the question" {
  run_as_written()
  Env.arguments = ["--seed", "18446744073709551615"]
  (asking, ending, status) = each(("q", "y", 0), ("q", "\x03", 130), ("", "\x03", 130))
  Stdin.after(1s, " v{asking}")
  Stdin.after(2s, ending)
  expect main() == status and Terminal.mode is :normal
  expect Stdout.out.contains("--seed 18446744073709551615") == (asking == "q")
}

test "the seed that the question shows deals the same houses again" {
  run_as_written()
  Stdin.after(1s, " v")
  Stdin.after(2s, "q")
  Stdin.after(3s, "y")
  expect main() == 0
  first_game = Stdout.out.utf8_lossy()
  expect first_game.contains("you found")

  Env.arguments = ["--seed", last_seed_shown()]
  Stdin.after(1s, " v")
  Stdin.after(2s, "q")
  Stdin.after(3s, "y")
  expect main() == 0 and Stdout.out.utf8_lossy() == first_game.repeat(2)
}
