// Runs the built program, PROGRAM, on a terminal of its own, with its output added to a real file,
// and then with its input from one.
import exec
import io
import settings
import tasks

// Types the keys once the rules are shown. Returns the exit status, and all that the terminal got.
fn play(input: exec.Stdio, keys: Str) -> (Int, Text) {
  program = settings.program("PROGRAM") else panic("PROGRAM isn't set")
  command = exec.any_command(program.words() + ["--seed", "11"])
  options = exec.Start {
    input,
    output: :file("scores.txt", :append),
    error: :terminal,
    rows: 24,
    columns: 80,
    input_permit: exec.any_input(),
  }

  :started(child) = exec.start(command, options) else panic("it didn't start")
  terminal = Exec.stream(child, if input is :terminal { :input } else { :error })
    else panic("it has no terminal")
  var shown = List<u8>(), has_typed = false
  while tasks.limit_waits(10s, () => terminal.next()) is some(output) {
    shown.extend(output)
    if not has_typed and shown.contains("The job") {
      terminal.add(keys.bytes)
      has_typed = true
    }
  }

  :exited(status) = exec.wait_for_end(child) else panic("it was killed")
  (Int(status), shown.utf8_lossy())
}

fn main() {
  for (keys, expected) in [(" tvb\rqy", 0), (" q", 0), (" vb\r\x03", 130)] {
    (status, shown) = play(:terminal, keys)
    if status != expected or shown.contains("Seed") { panic("it ended with {status}: {shown}") }
  }

  io.save("keys.txt", "")
  (status, shown) = play(:file("keys.txt", :read), "")
  if status != 1 or not shown.starts_with("one-more-viewing: keys must come from the terminal") {
    panic("with input from a file, it ended with {status}: {shown}")
  }

  scores = io.read_text("scores.txt")
  if scores
      != "Seed 11, 1 of 6 families: me $660, the expert $1,305. With coaching for 1 of 1 family.\n"
        + "Seed 11, 1 of 6 families: me $430, the expert $1,305.\n" {
    panic("the file has {scores}")
  }
}
