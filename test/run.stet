// Types into the built program, PROGRAM, on a terminal of its own, and checks what it draws.
//
// Keep this to what only the real system shows. Test whole screens with a ui.Session.
import exec
import file_details
import io
import settings
import tasks
import extra/tui

// `screen` is a terminal emulator, on which the program's output is played.
type Game { child: exec.Child, screen: tui.Pane }

fn Game.start(command: exec.Command) -> Game {
  options = exec.Start {
    input: :terminal,
    output: :terminal,
    rows: 24,
    columns: 80,
    input_permit: exec.any_input(),
  }

  :started(child) = exec.start(command, options) else panic("it didn't start")
  Game { child, screen: tui.Pane.new(80, 24, 0) }
}

// Types the keys, and waits until the screen shows `text`.
fn Game.press(edit self, keys: Str, text: Str) {
  terminal = Exec.stream(@child, :input) else panic("it has no terminal")
  terminal.add(keys.bytes)
  while not @screen.frame(0).text().contains(text) {
    output = tasks.limit_waits(10s, () => terminal.next()) catch _ { none }
    _ = @screen.push(output else panic("it didn't show {text}, but {@screen.frame(0).text()}"))
  }
}

fn Game.expect_end(edit self, keys: Str, result: exec.StopResult) {
  terminal = Exec.stream(@child, :input) else panic("it has no terminal")
  terminal.add(keys.bytes)

  // Read to the end, since it can't end while the terminal's buffer is full.
  while tasks.limit_waits(10s, () => terminal.next()) is not none {}
  if exec.wait_for_end(@child) != result { panic("it didn't end as it should") }
}

fn play_a_night(program: Setting) {
  var game = Game.start("{program} 7")
  game.press("", "EYES PAST THE FIRELIGHT")
  game.press("\r", "Hill 7, turn 0")
  game.press("s", "Hill 7, turn 1")
  game.expect_end("qy", :exited(0))
}

// The lock and the kill are the system's own here.
fn play_a_season(program: Setting) {
  var first = Game.start("{program} --season flock 29")
  first.press("", "EYES PAST THE FIRELIGHT")
  first.press("\r\rdddd", "Hill 29, turn 4")

  // A whole night of calls, with a pin on every pair of eyes, is a save for each key.
  for turn in 5..180 { first.press("c1\t2\t3\t4\t", "Hill 29, turn {turn}") }
  Game.start("{program} --season flock").expect_end("", :exited(1))
  _ = Exec.signal(first.child, :kill, false)
  first.expect_end("", :killed(9))

  var second = Game.start("{program} --season flock")
  second.press("", "Hill 29, turn 179")
  second.expect_end(" nq", :exited(0))

  var third = Game.start("{program} --season flock")
  third.press("", "1      clear     29")
  third.expect_end("q", :exited(0))
}

// So are the file's permissions, its links and the signal.
fn change_a_season(program: Setting) {
  file_details.make_symlink("barn/herd", "link")
  Game.start("{program} --season link").expect_end("", :exited(1))
  io.make_folders("barn")

  var first = Game.start("{program} --season link 29")
  first.press("", "EYES PAST THE FIRELIGHT")
  first.press("\r\r     ", "Hill 29, turn 5")
  io.remove("barn/herd")
  _ = Exec.signal(first.child, :term, false)
  first.expect_end("", :killed(15))
  if file_details.metadata("barn/herd", follow: false)?.mode != 0o600 { panic("it isn't private") }

  var second = Game.start("{program} --season link")
  second.press("", "Hill 29, turn 5")
  io.open_to_write("barn/herd").write_at(0, "Mine")
  second.expect_end(" ", :exited(1))
  if not io.read("barn/herd").starts_with("Mine") { panic("it was overwritten") }
}

// A real pipe keeps whoever opens it waiting.
fn put_a_pipe_in_its_place(program: Setting) {
  for keys in [" ", "q"] {
    var game = Game.start("{program} --season piped 29")
    game.press("", "EYES PAST THE FIRELIGHT")
    game.press("\r\r     ", "Hill 29, turn 5")
    io.remove("piped")
    file_details.make_pipe("piped", 0o600)
    game.expect_end(keys, :exited(1))
    if io.stat("piped")?.kind != :pipe { panic("the pipe is gone") }
    io.remove("piped")
  }
}

fn main() {
  program = settings.text("PROGRAM") else panic("PROGRAM isn't set")
  play_a_night(program)
  play_a_season(program)
  change_a_season(program)
  put_a_pipe_in_its_place(program)
}
