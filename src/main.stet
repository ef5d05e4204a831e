// Eyes Past the Firelight: reads the command line, and runs the game on the terminal.
import cli
import io
import screen_io { ScreenIo }
import terminal
import extra/term_ui as ui
import ./app { App, Seed }
import ./view

// Fetch scattered goats from the dark, where animals are only pairs of shining eyes.
data Options {
  hill: Seed?,  // the number of a hillside to play, in place of a random one
}

Options is cli.Cli { hill as "HILL" }

// A random hillside gets a number that's short enough to pass on.
const random_hills = 100_000

// How long the program has to finish after a signal such as SIGTERM.
const time_to_stop = 5s

// Takes over the terminal, runs the view until it ends, and then puts the terminal back.
fn run_on_screen(edit app: App) -> ui.Ending {
  palette = terminal.palette(:output)
  (ending, received) = terminal.full_screen(time_to_stop, screen => with ScreenIo = screen.io() {
    ui.run(
      edit app,
      ui.Options { uses_mouse: false, uses_alt: false },
      (edit draft, edit provider) => with ui.View = edit provider {
        view.show(edit draft, palette)
      },
    )
  })

  // If a signal stopped the program, it exits by that signal once main has returned.
  if received is some(signal) { Signals.exit_with_signal(signal) }
  ending
}

fn main() -> u8 {
  options = cli.read<Options>("firelight") catch e { return cli.report(e) }
  var app = App.new(options.hill else Seed(Random.below(random_hills)))
  ending = run_on_screen(edit app) catch e {
    return io.report(1, "firelight: can't use the terminal: {e}")
  }

  match ending {
    :quit => 0
    :interrupted => 130  // as a shell reports Ctrl-C
  }
}
