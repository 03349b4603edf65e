// Plays the longest possible season in the built program, PROGRAM, on a terminal of its own: every
// house is viewed for every family, and q is pressed by mistake before each booking. Then it plays
// another, in which the coach is asked for a tip and for advice before every viewing. Both seasons'
// results have to be left on the terminal, though the window is too small by the time it quits.
import exec
import net
import settings
import tasks
import extra/tui

// Plays the program's output on `screen`, which is a terminal emulator, until that shows `text`.
fn wait_for(terminal: net.Conn, edit screen: tui.Pane, text: Str) {
  while not screen.frame(0).text().contains(text) {
    output = tasks.limit_waits(10s, () => terminal.next()) catch _ { none }
    _ = screen.push(output else panic("it didn't show {text}, but {screen.frame(0).text()}"))
  }
}

fn is_result(line: Str, rank: Str) -> Bool {
  line.starts_with("Seed ")
    and line.contains(", 6 of 6 families: me ")
    and line.ends_with(". {rank}tourist.")
}

fn main() {
  program = settings.program("PROGRAM") else panic("PROGRAM isn't set")
  options = exec.Start {
    input: :terminal,
    output: :terminal,
    rows: 24,
    columns: 80,
    input_permit: exec.any_input(),
  }

  :started(child) = exec.start(program, options) else panic("it didn't start")
  terminal = Exec.stream(child, :input) else panic("it has no terminal")
  var screen = tui.Pane.new(80, 24, 0)
  wait_for(terminal, edit screen, "The job")
  terminal.add(" ".bytes)
  for family in 1..=6 {
    wait_for(terminal, edit screen, "Family {family} of 6")
    for _ in 0..40 {
      wait_for(terminal, edit screen, "% ■")
      terminal.add("v".bytes)
      wait_for(terminal, edit screen, "you found")
      terminal.add("\x1b[B".bytes)
    }

    terminal.add("bq".bytes)
    wait_for(terminal, edit screen, "Quit this season?")
    terminal.add("\x1b".bytes)
    wait_for(terminal, edit screen, "one more viewing")
    terminal.add("\r".bytes)
    wait_for(terminal, edit screen, "Poor judgment")
    terminal.add("n".bytes)
  }

  wait_for(terminal, edit screen, "Your rank, on judgment alone")
  terminal.add("p".bytes)
  for family in 1..=6 {
    wait_for(terminal, edit screen, "Family {family} of 6")
    for _ in 0..40 {
      terminal.add("ta".bytes)
      wait_for(terminal, edit screen, "Viewing it now")
      wait_for(terminal, edit screen, "\nescape go back")
      terminal.add("\x1b".bytes)
      wait_for(terminal, edit screen, "f fit needs")
      terminal.add("v".bytes)
      wait_for(terminal, edit screen, "you found")
    }

    terminal.add("t".bytes)
    wait_for(terminal, edit screen, "Nothing is left to view.")
    terminal.add("b\rn".bytes)
  }

  wait_for(terminal, edit screen, "Your rank, with coaching for 6 of 6 families")
  screen.resize(40, 10)
  :done = Exec.resize(terminal, 10, 40) else panic("the window wasn't resized")
  wait_for(terminal, edit screen, "Make the window")
  terminal.add("q".bytes)

  // Read to the end, since it can't end while the terminal's buffer is full.
  while tasks.limit_waits(10s, () => terminal.next()) is some(output) { _ = screen.push(output) }
  if not exec.wait_for_end(child) is :exited(0) { panic("it didn't end cleanly") }

  // A terminal joins the rows of a line that it wrapped itself, once there's room.
  screen.resize(160, 10)
  left = screen.frame(0).text().trim()
  [first, second] = left.lines() else panic("it left {left}")
  if not is_result(first, "My rank: ")
      or not is_result(second, "My rank, with coaching for 6 of 6 families: ") {
    panic("it left {left}")
  }
}
