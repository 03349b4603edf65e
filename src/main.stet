// one-more-viewing [--seed N]
//
// Runs the game on the terminal until the player quits, and then prints each season's result.
import cli
import io
import screen_io { ScreenIo }
import terminal
import extra/term_ui as ui
import ./game { Game, Summary }
import ./result_line
import ./view

// Find each family a vacation rental, and know when to stop looking.
data Options {
  seed: u64?,  // play the same houses as another game with this number
}

Options is cli.Cli { seed as "--seed N" }

// A fresh seed is below this, so that it's easy to pass on to a friend.
const fresh_seeds = 1_000_000

// How long the program has to finish after a signal such as SIGTERM.
const time_to_stop = 5s

// There's a terminal, but standard input is a pipe or a file.
type RedirectedInput {}

RedirectedInput is Shown {
  fn text(self) -> LogLine {
    "keys must come from the terminal, so don't pipe or redirect the input"
  }
}

// Takes over the terminal, runs the view until it ends, and then puts the terminal back. Nothing
// goes to standard output if that's a file or a pipe, which is left for the results.
fn run_on_screen(edit state: Game) -> ui.Ending {
  (ending, received) = terminal.take_over_output(() => {
    if not Terminal.is_terminal(:input) { fail RedirectedInput {} }
    terminal.full_screen(time_to_stop, screen => with ScreenIo = screen.io() {
      ui.run(edit state, view.options, (edit draft, edit provider) => with ui.View = edit provider {
        view.show(edit draft)
      })
    })
  })

  // If a signal stopped the program, it exits by that signal once main has returned.
  if received is some(signal) { Signals.exit_with_signal(signal) }
  ending
}

// The terminal may have been closed by now, which mustn't change the exit status. So this doesn't
// fail, and isn't buffered, since a program that loses buffered output exits with 101.
fn print_results(seasons: [Summary]) {
  for season in seasons {
    io.write_stdout("{result_line.of(season)}\n") catch e {
      Log.line("one-more-viewing: can't print the results: {e}")
      return
    }
  }
}

fn main() -> u8 {
  options = cli.read<Options>("one-more-viewing") catch e { return cli.report(e) }
  var state = Game.new(options.seed else u64(Random.below(fresh_seeds)))
  state.screen.shows_help = true
  ending = run_on_screen(edit state) catch e {
    return match e {
      RedirectedInput(_) => io.report(1, "one-more-viewing: {e}")
      else => io.report(1, "one-more-viewing: can't use the terminal: {e}")
    }
  }

  print_results(state.results())
  match ending {
    :quit => 0
    :interrupted => 130  // as a shell reports Ctrl-C
  }
}
