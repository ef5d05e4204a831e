// These tests check who can read a season's file, on a simulated machine.
import file_details
import io
import server/scenarios { main_host, remove_file, write_file }
import ./game_fixtures {
  begin_season, in_shell, mode_of, on_machine, play_flock, press, quit, start,
}
import ./season_fixtures { go_out }

with scenarios

fn set_umask(umask: Int) { main_host().edit_disk(disk => disk.default_umask = umask) }

test "only its owner can read a new season's file, even one behind a link" {
  (umask, is_link) = (each(0o022, 0o000), each(false, true))
  on_machine(() => {
    set_umask(umask)
    if is_link {
      in_shell(() => io.make_folders("gone"))
      in_shell(() => file_details.make_symlink("gone/flock", "flock"))
    }

    game = begin_season(29)
    expect mode_of("flock") == 0o600
    press(game, "{go_out} ", "turn 1")
    expect mode_of("flock") == 0o600
    quit(game)
    expect mode_of("flock") == 0o600
  })
}

test "only its owner can read a file that's saved again after being removed" {
  (umask, moves) = (each(0o022, 0o000), each("", " "))
  on_machine(() => {
    set_umask(umask)
    game = play_flock()
    in_shell(() => file_details.chmod("flock", 0o644))
    remove_file("flock")
    game.type_text(moves)
    quit(game)
    expect mode_of("flock") == 0o600
  })
}

test "a file that exists keeps its permissions, even if it's emptied" {
  (mode, is_emptied) = (each(0o644, 0o666), each(false, true))
  on_machine(() => {
    quit(play_flock())
    in_shell(() => file_details.chmod("flock", mode))
    game = start("--season flock", "turn 5")
    if is_emptied { write_file("flock", "") }
    press(game, " ", "turn 6")
    quit(game)
    expect mode_of("flock") == mode
  })
}
