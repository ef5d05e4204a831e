// Starts and plays whole copies of the game on a simulated machine. The season's file is "flock".
import file_details
import io
import extra/tui
import server/scenarios { HostProcess, becomes_true, main_host, start_command }
import ./app { App }
import ./main
import ./save_format
import ./screen_fixtures { squeezed }
import ./season_fixtures { go_out }

// Runs a test's steps on a fresh machine, where the game is installed but isn't running.
pub fn on_machine(steps: fn()) { scenarios.run(main.main, autostart: false, steps) }

// Each row of the game's screen, squeezed.
pub fn lines_of(game: HostProcess) -> List<Text> {
  var pane = tui.Pane.new(80, 24, 0)
  _ = pane.push(game.terminal_output().bytes)
  pane.frame(0).text().split('\n').map(row => squeezed(row))
}

pub fn shows(game: HostProcess, text: Str) -> Bool { lines_of(game).any(row => row.contains(text)) }

// Types the keys, and waits for the screen to show the text.
pub fn press(game: HostProcess, keys: Str, expected: Str) {
  game.type_text(keys)
  expect becomes_true(1s, () => shows(game, expected))
}

pub fn start(arguments: Str, expected: Str) -> HostProcess {
  game = start_command(arguments, has_terminal: true)
  expect becomes_true(1s, () => shows(game, expected))
  game
}

pub fn begin_season(hill_number: Int) -> HostProcess {
  start("--season flock {hill_number}", "FIRELIGHT")
}

// A new season on hill 29, at turn 5 and still running.
pub fn play_flock() -> HostProcess {
  game = begin_season(29)
  press(game, "{go_out}     ", "Hill 29, turn 5")
  game
}

// Resumes the season in this file, leaves it again, and returns its hill and its turn.
pub fn resumed_at(file: Path) -> (Int, Int) {
  quit(start_command("--season {file.display()}", has_terminal: true))
  state = save_format.decode(saved_in(file))
  (state.hill_number, state.night.turn)
}

pub fn quit(game: HostProcess) {
  game.type_text("q")
  expect game.wait_for_exit(1s) == 0 and game.stderr() == ""
}

pub fn kill(game: HostProcess) {
  game.signal(:kill)
  expect game.wait_for_exit(1s) is not none
}

// The file of a season that was left on hill 120 at turn 9.
pub fn other_season() -> List<u8> {
  var state = App.new_season(120)
  state.screen = :hillside
  for _ in 0..9 { state.act(:wait) }
  save_format.encode(state)
}

// Does something to the machine's files, as the player might from another terminal.
pub fn in_shell<R: Owned>(command: fn() -> R fails io.Error) -> R {
  main_host().run_function(() => command() catch e { panic("{e}") })
}

pub fn saved_in(file: Path) -> List<u8> { in_shell(() => io.read(file)) }

pub fn everything_here() -> List<Text> {
  in_shell(() => io.walk(".", _ => true)).map(entry => entry.name)
}

pub fn mode_of(file: Path) -> Int? { in_shell(() => file_details.metadata(file, true)?.mode) }
