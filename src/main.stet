// Eyes Past the Firelight: reads the command line, and runs the game on the terminal.
import cli
import colors { ColorSupport }
import io
import screen_io { ScreenIo }
import terminal
import extra/term_ui as ui
import ./app { App }
import ./file_problem { Problem }
import ./hill { HillNumber }
import ./season_file { SeasonFile }
import ./view

// Fetch scattered goats from the dark, where animals are only pairs of shining eyes.
data Options {
  hill_number: HillNumber?,  // the number of a hillside to play, in place of a random one
  season: cli.File?,         // play a season of five nights that's saved in FILE, or resume it
}

Options is cli.Cli { hill_number as "HILL", season as "--season FILE" }

// A random hillside gets a number that's short enough to pass on.
const random_hills = 100_000

// How long the program has to finish after a signal such as SIGTERM.
const time_to_stop = 5s

const ui_options = ui.Options { uses_mouse: false, uses_alt: false }

fn hill_or_random(hill_number: HillNumber?) -> HillNumber {
  hill_number else HillNumber(Random.below(random_hills))
}

// Takes over the terminal, runs `play` until it ends, and then puts the terminal back.
fn on_screen(play: fn(terminal.Screen, ColorSupport) -> ui.Ending) -> u8 {
  palette = terminal.palette(:output)
  (ending, received) = terminal.full_screen(time_to_stop, screen => play(screen, palette)) catch e {
    return io.report(1, "firelight: can't use the terminal: {e}")
  }

  // If a signal stopped the program, it exits by that signal once main has returned.
  if received is some(signal) { Signals.exit_with_signal(signal) }
  match ending {
    :quit => 0
    :interrupted => 130  // as a shell reports Ctrl-C
  }
}

fn play_nights(hill_number: HillNumber?) -> u8 {
  var app = App.new(hill_or_random(hill_number))
  on_screen((screen, palette) => with ScreenIo = screen.io() {
    ui.run(edit app, ui_options, (edit draft, edit provider) => with ui.View = edit provider {
      view.show(edit draft, palette)
    })
  })
}

fn open_season(path: Path, hill_number: HillNumber?) -> (SeasonFile, App) {
  if season_file.resume(path) is some(resumed) {
    if hill_number is not none { fail Problem.already_begun }
    return resumed
  }

  app = App.new_season(hill_or_random(hill_number))
  (season_file.create(path, app), app)
}

// The view can't fail, so a save's problem is kept here until the terminal has been put back.
type Saver { file: SeasonFile, problem: Problem? = none }

// Returns whether all is well. After one step has failed, the file is left alone.
fn Saver.attempt(edit self, step: fn(edit SeasonFile) fails Problem) -> Bool {
  if @problem is not none { return false }
  step(edit @file) catch problem {
    @problem = problem
    return false
  }

  true
}

// A frame is drawn only after the view has returned, and not once it has quit. So **a move is saved
// before it's shown.** The view runs without undo, since only then can it edit the file. A panic
// ends the game, and leaves the last save.
fn play_season(path: Path, hill_number: HillNumber?) -> u8 {
  var (opened, app) = open_season(path, hill_number)
  var saver = Saver { file: opened }
  code = on_screen((screen, palette) => with ScreenIo = screen.io() {
    ending = ui.run_without_undo(ui_options, (edit provider) => with ui.View = edit provider {
      view.show(edit app, palette)
      if not saver.attempt((edit file) => file.save(app)) { ui.quit() }
    })

    // While the game has the screen, a signal waits for this.
    _ = saver.attempt((edit file) => file.put_down())
    ending
  })

  if saver.problem is some(problem) { fail problem }
  code
}

pub fn main() -> u8 {
  options = cli.read<Options>("firelight") catch e { return cli.report(e) }
  file = options.season else return play_nights(options.hill_number)
  path = file.path()
  play_season(path, options.hill_number) catch problem {
    io.report(1, "firelight: {problem.message(path)}")
  }
}
