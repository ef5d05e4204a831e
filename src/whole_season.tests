// These tests run whole copies of the game on a simulated machine. The season's file is "flock".
import server/scenarios {
  becomes_true, main_host, power_loss, set_disk_fault, start_command, wait, write_file,
}
import ./app { App }
import ./game_fixtures {
  begin_season, kill, lines_of, on_machine, play_flock, press, quit, resumed_at, shows, start,
}
import ./screen_fixtures { screen_after }
import ./season_fixtures { go_out, keys_for_season }

with scenarios

// The fire is drawn in one of these shapes.
fn without_flicker(rows: [Text]) -> List<Text> {
  rows.map(row => row.replace(")\\", "/\\").replace("/(", "/\\").replace(")(", "/\\"))
}

test "without --season, nothing is saved" {
  on_machine(() => {
    before = main_host().edit_disk(disk => disk.files.keys())
    game = start("120", "FIRELIGHT")
    press(game, "\rs", "Hill 120, turn 1")
    press(game, "q", "Leave the goats")
    game.type_text("y")
    expect game.wait_for_exit(1s) == 0
      and main_host().edit_disk(disk => disk.files.keys()) == before
  })
}

test "on a terminal that has become too small, q quits a lone night without asking" {
  on_machine(() => {
    game = start("29", "FIRELIGHT")
    press(game, "\r  ", "Hill 29, turn 2")
    game.resize(80, 23)
    press(game, "", "Please enlarge")
    quit(game)
    expect not game.terminal_output().contains("Leave the goats")
  })
}

test "a season with no HILL begins on a random one, and stays there" {
  on_machine(() => {
    game = start("--season flock", "FIRELIGHT")
    press(game, go_out, ", turn 0")
    hill = lines_of(game)[20]
    quit(game)
    quit(start("--season flock", hill))
  })
}

test "Shift-Tab, Shift-Up and Ctrl-D stay at dusk, but Tab or a capital Q goes out" {
  way_out = each("\t", "Q")
  on_machine(() => {
    game = begin_season(29)
    press(game, "\r", "NIGHT 1 OF 5")
    dusk = lines_of(game)
    for key in ["\x1b[Z", "\x1b[1;2A", "\x04"] {
      game.type_text(key)
      wait(1s)
      expect game.exit_code() is none and lines_of(game) == dusk
    }

    press(game, way_out, "Hill 29, turn 0")
  })
}

test "a killed season resumes with its pin and chosen eyes, and later reopens at its end" {
  on_machine(() => {
    first = begin_season(29)
    press(first, "{go_out}ddddc3\t", "> •• mid green 9S 1E")
    kill(first)

    second = start("--season flock", "Hill 29, turn 5")
    expect shows(second, "deer? 9S") and shows(second, "> •• mid green 9S 1E")
    press(second, "1{" ".repeat(175)}", "2 of 2 guesses right")
    expect shows(second, "0 of 7 goats home") and shows(second, "0 kept")
    press(second, "n", "1 clear 29 0 of 7")
    closing = lines_of(second)
    quit(second)

    expect lines_of(start("--season flock", "THE SEASON IS OVER")) == closing
  })
}

test "the last sound ages only by turns, and outlasts a kill" {
  on_machine(() => {
    first = begin_season(29)
    press(first, "{go_out}{" ".repeat(25)}", "Hill 29, turn 25")
    press(first, "f", "You have no wood")
    press(first, "\tu", "You have no pins out")
    press(first, "?", "FIRELIGHT")
    press(first, "\r", "Heard bleat SE, 5 ago")
    kill(first)

    second = start("--season flock", "Heard bleat SE, 5 ago")
    press(second, " ", "Heard bleat SE, 6 ago")
  })
}

test "a season from before the Heard line resumes without one, until the next sound" {
  on_machine(() => {
    write_file("flock", season_fixtures.before_heard)
    game = start("--season flock", "Hill 29, turn 25")
    expect not shows(game, "Heard")
    press(game, " ".repeat(14), "Hill 29, turn 39")
    expect not shows(game, "Heard")
    press(game, " ", "Heard bleat SE, now")
  })
}

test "five nights that stop at each dusk, mid-night and dawn look as if they never had" {
  set_time_limit(120s)
  on_machine(() => {
    var straight = App.new_season(3), game = begin_season(3)
    for number, keys in keys_for_season(3) {
      // The machine's terminal has 16 colors.
      expected = without_flicker(screen_after(keys, edit straight, :ansi16).lines())
      game.type_text(keys)
      expect becomes_true(1s, () => without_flicker(lines_of(game)) == expected)
      if number % 2 == 0 { quit(game) } else { kill(game) }
      game = start_command("--season flock", has_terminal: true)
      expect becomes_true(1s, () => without_flicker(lines_of(game)) == expected)
    }

    expect shows(game, "THE SEASON IS OVER") and shows(game, "5 hunger 7")
  })
}

test "Ctrl-C or a signal puts the season down as q does, safe from a power cut" {
  how = each(0..3)
  on_machine(() => {
    game = begin_season(120)
    press(game, "{go_out}ss", "turn 2")
    if how == 0 {
      game.signal(:term)
    } else {
      game.type_text(if how == 1 { "\x03" } else { "q" })
    }

    expect game.wait_for_exit(1s) is not none and game.stderr() == ""
    power_loss()
    _ = start("--season flock", "Hill 120, turn 2")
  })
}

test "a save that fails stops the game without showing the move, and leaves the last" {
  on_machine(() => {
    game = begin_season(120)
    press(game, "{go_out}s", "turn 1")
    set_disk_fault(:full)
    shown = game.terminal_output().size
    game.type_text("ss")
    expect game.wait_for_exit(1s) == 1
    expect game.stderr().lines() is [line] and line.contains("can't save the season")

    // All that's sent after the key puts the terminal back.
    sent = copy game.terminal_output()[shown..]
    expect sent.contains("\x1b[?1049l") and not sent.contains("@")
    set_disk_fault(:ok)
    _ = start("--season flock", "Hill 120, turn 1")
  })
}

test "a signal that comes while a save waits for the disk lets it finish" {
  on_machine(() => {
    game = play_flock()
    set_disk_fault(:slow(200ms))
    game.type_text(" ")
    wait(each(100ms, 300ms))
    game.signal(:term)
    expect game.wait_for_exit(2s) == 143 and game.stderr() == ""
    set_disk_fault(:ok)
    expect resumed_at("flock") == (29, 6)
  })
}
