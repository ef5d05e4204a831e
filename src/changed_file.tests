// These tests change a season's file behind the back of a running game.
import file_details
import io
import system { FileTime }
import server/scenarios { HostProcess, read_file_bytes, write_file }
import ./game_fixtures { in_shell, mode_of, other_season, play_flock, press, quit, resumed_at }
import ./main

fn saved_in(file: Str) -> List<u8> { read_file_bytes(file) else panic("there's no such file") }

fn with_byte_changed(contents: [u8], at: Int) -> List<u8> {
  var changed = copy contents
  changed[at] ^= 1
  changed
}

fn expect_told_of_change(game: HostProcess) {
  expect game.stderr().lines() is [line]
    and line.contains("the file has changed")
    and line.contains("the season wasn't saved")
  expect game.terminal_output().contains("\x1b[?1049l")  // This puts the terminal back.
}

test "a season that's copied or moved over mine is left alone, as is one changed byte"
    with scenarios {
  how = each("cp", "mv", "one byte")
  scenarios.run(main.main, autostart: false, () => {
    game = play_flock()
    theirs = if how == "one byte" {
      with_byte_changed(saved_in("flock"), 99)
    } else {
      other_season()
    }

    write_file(if how == "mv" { "other" } else { "flock" }, theirs)
    if how == "mv" { in_shell(() => io.rename("other", "flock")) }
    game.type_text(" ")
    expect game.wait_for_exit(1s) == 1 and saved_in("flock") == theirs
    expect_told_of_change(game)
  })
}

test "reading the file, or changing its time or permissions, isn't a change" with scenarios {
  scenarios.run(main.main, autostart: false, () => {
    game = play_flock()
    in_shell(() => {
      file_details.set_times("flock", FileTime.from_seconds(1), FileTime.from_seconds(1))
      io.copy_file("flock", "spare")
      file_details.chmod("flock", 0o640)
    })

    press(game, " ", "turn 6")
    quit(game)
    expect mode_of("flock") == 0o640 and resumed_at("flock") == (29, 6)
  })
}
