// These tests run the real main in a scene, which keeps the terminal apart from a pipe.
import server/scenarios {
  CommandResult, HostProcess, becomes_true, run_command, start_command, wait,
}
import ./keystrokes { ctrl_c, quick_family, quick_season }
import ./main as program
import ./player { leave_screen }

// Starts the game at a terminal, leaves the rules, and types the keys.
fn start_playing(keys: Str, has_piped_output: Bool) -> HostProcess {
  app = start_command("--seed 11", has_piped_output: has_piped_output, has_terminal: true)
  expect becomes_true(2s, () => app.terminal_output().contains("The job"))
  app.type_text(" {keys}")
  wait(1s)
  app
}

test "a pipe gets just the results, and the screens go to the terminal" with scenarios {
  (keys, ending, status, lines) = each(
    ("vb\r", ctrl_c, 130, "Seed 11, 1 of 6 families: me $430, the expert $1,305.\n"),
    ("", "q", 0, ""),
  )

  scenarios.run(program.main, autostart: false, () => {
    app = start_playing(keys, has_piped_output: true)
    app.type_text(ending)
    expect app.wait_for_exit(2s) == status and app.stdout() == lines
    expect not app.terminal_output().contains("Seed")
  })
}

test "piped input is refused, with a message that says what to do" with scenarios {
  (input, has_piped_output) = (each("v\n", ""), each(true, false))
  scenarios.run(program.main, autostart: false, () => {
    app = start_command("--seed 11", "main", input.bytes, has_piped_output, has_terminal: true)
    expect app.wait_for_exit(2s) == 1 and app.stdout() == ""
    expect app.stderr()
      == "one-more-viewing: keys must come from the terminal, so don't pipe or redirect the input\n"
  })
}

test "however I quit, a pipe gets what the terminal would be left with" with scenarios {
  keys = each("v", "tvb\r", "{quick_season}p{quick_family}vb")
  ending = each("qy", ctrl_c, "q{ctrl_c}", "a small window", "SIGTERM", "SIGHUP")
  scenarios.run(program.main, autostart: false, () => {
    apps = [start_playing(keys, false), start_playing(keys, true)]
    for app in apps {
      match ending {
        "SIGTERM" => app.signal(:term)
        "SIGHUP" => app.signal(:hup)
        "a small window" => {
          app.resize(40, 10)
          expect becomes_true(2s, () => app.terminal_output().contains("window"))
          app.type_text("q")
        }
        else => app.type_text(ending)
      }
    }

    [plain, piped] = apps
    expect plain.wait_for_exit(2s) is some(status) and piped.wait_for_exit(2s) == status
    (screens, some(printed)) =
      plain.terminal_output().cut_text(leave_screen) else panic("it's stuck")
    expect piped.stdout() == printed.replace("\r\n", "\n") and printed.is_empty() == (keys == "v")
    expect piped.terminal_output() == screens + leave_screen
  })
}

test "with no terminal at all, the game says that there's none, whatever its input is"
    with scenarios {
  scenarios.run(program.main, autostart: false, () => {
    stderr = "one-more-viewing: can't use the terminal: there's no terminal to read keys from or to draw on\n"
    expect run_command("", input: each("", "v\n")) == CommandResult { exit_code: 1, stderr }
  })
}
