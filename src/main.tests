// These tests run the real main on a fake terminal. Time is simulated, so waiting takes no time.
import sockets { FakeSignals }
import system { FakeEnv, FakeLog, FakeStdin, FakeStdout }
import unix { FakeTerminal }
import extra/tui
import ./expert
import ./keystrokes { ctrl_c, ctrl_z, down, escape, home, quick_family, quick_season, up, view_all }
import ./player { leave_screen }
import ./review { Ledger }

with Env = FakeEnv.new(),
  Log = FakeLog.new(),
  Signals = FakeSignals.new(),
  Stdin = FakeStdin { input: [], stays_open: true },
  Stdout, Console = FakeStdout.new(),
  Terminal = FakeTerminal.new()

test "q quits, and the terminal is put back" {
  // If the q were lost, the program would rightly keep running.
  run_as_written()
  Stdin.after(1s, " ")
  Stdin.after(2s, "q")
  expect main() == 0 and Terminal.mode is :normal
  expect Stdout.out.contains("The job") and Stdout.out.contains("Sleeps")
}

test "Ctrl-C isn't a success" {
  run_as_written()
  Stdin.after(1s, ctrl_c)
  expect main() == 130
}

test "the terminal is put back after SIGTERM" {
  run_as_written()  // If the signal were lost, the program would rightly keep running.
  Signals.after(1s, :term)
  _ = main()
  expect Terminal.mode is :normal and Signals.exit_signal == :term
}

test "the game says so if there's no terminal" {
  Terminal.attached = false
  expect main() == 1 and Log.lines.any(line => line.contains("can't use the terminal"))
}

test "--seed chooses the season" {
  run_as_written()
  Env.arguments = ["--seed", "4821"]
  Stdin.after(1s, " " + quick_season)
  Stdin.after(2s, "q")
  expect main() == 0 and Stdout.out.contains("--seed 4821")
}

test "a seed that isn't a number from 0 up is refused" {
  run_as_written()
  Env.arguments = ["--seed", each("-1", "soon", "18446744073709551616")]
  expect main() == 2
}

const digits = ascii_set("0123456789")

fn last_seed_shown() -> Text {
  shown = Stdout.out.utf8_lossy()
  rest = shown.split_text("--seed ").last() else panic("nothing was shown")
  rest[..rest.skip(0, digits)]
}

test "without --seed, each game has other houses" {
  run_as_written()
  var seeds = Set<Text>()
  for _ in 0..3 {
    Stdin.after(1s, " " + quick_season)
    Stdin.after(2s, "q")
    expect main() == 0
    seeds.add(last_seed_shown())
  }

  expect seeds.size == 3
}

test "in mid-season, q and then y is a success, and Ctrl-C isn't, with or without the question" {
  run_as_written()
  Env.arguments = ["--seed", "18446744073709551615"]
  (asking, ending, status) = each(("q", "y", 0), ("q", ctrl_c, 130), ("", ctrl_c, 130))
  Stdin.after(1s, " v{asking}")
  Stdin.after(2s, ending)
  expect main() == status and Terminal.mode is :normal
  expect Stdout.out.contains("--seed 18446744073709551615") == (asking == "q")
}

test "the seed that the question shows deals the same houses again" {
  run_as_written()
  Stdin.after(1s, " v")
  Stdin.after(2s, "q")
  Stdin.after(3s, "y")
  expect main() == 0
  first_game = Stdout.out.utf8_lossy()
  expect first_game.contains("you found")

  Env.arguments = ["--seed", last_seed_shown()]
  Stdin.after(1s, " v")
  Stdin.after(2s, "q")
  Stdin.after(3s, "y")
  expect main() == 0 and Stdout.out.utf8_lossy() == first_game.repeat(2)
}

const tourist_11 = "Seed 11, 6 of 6 families: me $1,150, the expert $6,010. My rank: tourist.\n"
const two_of_11 = "Seed 11, 2 of 6 families: me $670, the expert $2,615.\n"

// Leaves the rules, and types a run of keys each second. Returns the exit status, and all that was
// printed once the terminal was back to normal.
fn play(runs: [Text], seed: Str = "11") -> (u8, Text) {
  run_as_written()
  Env.arguments = ["--seed", seed]
  Stdin.after(500ms, " ")
  for at, keys in runs { Stdin.after(1s * (at + 1), keys) }
  status = main()
  output = Stdout.out.utf8_lossy()
  after = output.split_text(leave_screen).last() else panic("nothing was shown")
  expect Terminal.mode is :normal and output.count("Seed") == after.count("Seed")
  (status, after)
}

test "README.md's first family plays as it says" {
  expect play(["v", "{down}v", "b\r", "qy"])
    == (0, "Seed 11, 1 of 6 families: me $630, the expert $1,305.\n")
}

test "a whole season is left on the terminal with its rank, even from the sixth debrief" {
  ending = each("nq", "qy", "n?q", "npq")
  expect play([quick_family.repeat(5), "vb\r", ending]) == (0, tourist_11)
}

test "part of a season has no rank, and leaves out the family that I'm searching for" {
  searching = each("", "v", "vb", "v?", "tv", "va")
  (ending, status) = each(("qy", 0), (ctrl_c, 130), ("q{ctrl_c}", 130))
  expect play([quick_family.repeat(2) + searching + ending]) == (u8(status), two_of_11)
}

test "nothing is printed if I've housed nobody" {
  (keys, status) = each(("q", 0), ("vqy", 0), ("vbqy", 0), ("tv{ctrl_c}", 130))
  expect play([keys]) == (u8(status), "")
}

test "a family counts once it's booked, and going back from the question prints nothing" {
  expect play([view_all, "b\rq", escape, "qy"])
    == (0, "Seed 11, 1 of 6 families: me -$135, the expert $1,305.\n")
}

test "suspending the game prints nothing" {
  expect play([quick_family.repeat(2), ctrl_z, "qy"]) == (0, two_of_11)
  expect Stdout.out.utf8_lossy().count(leave_screen) == 2
}

test "each season is printed, oldest first, but not one with nobody housed" {
  tourist_12 = "Seed 12, 6 of 6 families: me $2,700, the expert $4,910. My rank: tourist.\n"
  expect play([quick_season, "p", quick_season, "p", "vqy"]) == (0, tourist_11 + tourist_12)
}

test "the expert's own moves, made unaided, are printed as its equal" {
  var state = Game.new(11), runs = List<Text>()
  while not state.is_over() {
    var row = 0
    for viewing in expert.play(state.round.search).known.viewings {
      arrow = if viewing.house > row { down } else { up }
      runs.push("{arrow.repeat((viewing.house - row).abs())}v")
      row = viewing.house
    }

    runs.push("b\rn")
    state.round.view(0)
    state.round.book(0)
    state.advance()
  }

  expect play(runs + ["q"])
    == (0, "Seed 11, 6 of 6 families: me $6,010, the expert $6,010. My rank: the expert's equal.\n")
}

test "the lines are whole in a window that's too small, and so is the largest seed" {
  Terminal.after(2500ms, 40, 10)
  Signals.after(2500ms, :winch)
  (status, printed) = play([quick_season, "pvb\r", "q"], seed: "18446744073709551615")

  // The screen skips over its spaces, so this looks for one word of "Make the window at least…".
  expect status == 0 and Stdout.out.contains("window")
  expect printed
    == "Seed 18446744073709551615, 6 of 6 families: me $2,210, the expert $5,350. My rank: tourist.\n"
      + "Seed 0, 1 of 6 families: me $660, the expert $750.\n"
}

test "a tip or advice marks the line of that season, and of no other" {
  asking = each("t{home}", "a{escape}")
  (_, printed) = play([asking, quick_season, "p", quick_season, "p", asking, "vb\rqy"])
  [first, second, third] = printed.lines() else panic("it printed {printed}")
  expect first.ends_with("$6,010. My rank, with coaching for 1 of 6 families: tourist.")
  expect second.ends_with("$4,910. My rank: tourist.")
  expect third.starts_with("Seed 13, 1 of 6")
    and third.ends_with(" With coaching for 1 of 1 family.")
}

test "the results are printed after SIGTERM, which is still how it exits" {
  Signals.after(2s, :term)
  expect play([quick_family.repeat(2)]).1 == two_of_11 and Signals.exit_signal == :term
}

test "the game says so, once, if the results can't be written" {
  season = Summary { seed: 1, families: 1, coached: 0, player: Ledger {}, expert: Ledger {} }
  Stdout.write_unbuffered.answer_next(:failed(:closed))
  print_results([season, season])
  expect Stdout.out.is_empty()
  expect Log.lines.count(line => line.contains("can't print the results")) == 1
}

// Returns what the terminal showed just before the game ended.
fn last_frame() -> tui.Frame {
  output = Stdout.out.utf8_lossy()
  [.., screens, _] = output.split_text(leave_screen).list() else panic("nothing was shown")
  var pane = tui.Pane.new(80, 24, 0)
  _ = pane.push(screens)
  pane.frame(0)
}

fn last_screen() -> Text { last_frame().text() }

const anchor_house = "★ Anchor House $670 - fees $40 = $630 if you stop now"

test "a quick Esc closes the booking dialog, so nothing is booked" {
  Stdin.after(2s, escape)
  Stdin.after(2s + each(0ms, 40ms, 500ms), down)
  expect play(["vb", "", "\r", ctrl_c]) == (130, "")
  expect last_screen().contains(anchor_house)
}

test "a quick Esc closes the advice, and the next key then views a house" {
  expect play(["v{down}a", "{escape}v", ctrl_c]) == (130, "")
  expect last_screen().contains(anchor_house) and not last_screen().contains("Best move")
}

test "a quick Esc closes the question, so y doesn't quit" {
  expect play(["vq", "{escape}y", ctrl_c]) == (130, "")
  expect not last_screen().contains("Quit this season?")
}

test "a terminal's reply isn't read as keys" {
  _ = play(["v", ctrl_c])
  before = last_frame()
  expect before.text().contains("★ Alder Villa")
  expect play(["v", "{escape}]11;rgb:1a1a/1a1a/1a1a\x07", ctrl_c]) == (130, "")
  expect last_frame().runs() == before.runs()
}

test "the booking dialog is just as it was after Ctrl-Z, and then books the highlighted house" {
  choosing = "v{down}vb{down}"
  expect play([choosing, ctrl_z, ctrl_c]) == (130, "")
  expect Stdout.out.utf8_lossy().count(leave_screen) == 2
  expect last_screen().contains("Book which house?")
  expect ui.highlighted_text(last_frame()).lines().any(line => line.starts_with("Alder Villa "))
  expect play([choosing, ctrl_z, "\rqy"])
    == (0, "Seed 11, 1 of 6 families: me $420, the expert $1,305.\n")
}

test "in a window that's too small, Ctrl-Z suspends, and q prints nothing if nobody is housed" {
  Terminal.after(1500ms, 79, 24)
  Signals.after(1500ms, :winch)
  expect play([each("v", "vq", "va"), ctrl_z, "q"]) == (0, "")
  expect Stdout.out.utf8_lossy().count(leave_screen) == 2
}
