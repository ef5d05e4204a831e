// These tests check when the game refuses a season's file, and that its reason is the true one.
import file_details
import io
import sim
import server/scenarios { main_host, read_file_bytes, start_command, wait, write_file }
import ./game_fixtures {
  begin_season, everything_here, in_shell, on_machine, other_season, press, quit, resumed_at,
  saved_in, shows, start,
}
import ./season_fixtures { go_out, with_byte_changed }

with scenarios

fn link(target: Path, at: Path) { in_shell(() => file_details.make_symlink(target, at)) }

fn expect_refusal(arguments: Str, reason: Str) {
  before = read_file_bytes("flock")
  game = start_command(arguments, has_terminal: true)
  expect game.wait_for_exit(1s) == 1 and read_file_bytes("flock") == before
  expect game.stderr().lines() is [line] and line.contains(reason)
  expect not game.terminal_output().contains("\x1b")
}

test "a file that can't be played is refused in one line, and left as it was" {
  on_machine(() => {
    game = begin_season(120)
    press(game, "{go_out}ddddswwwwww{" ".repeat(169)}n\r", "Hill 121, turn 0")
    expect_refusal("--season flock", "another copy of the game is playing")
    quit(game)
    expect_refusal("--season flock 120", "leave out HILL")

    saved = read_file_bytes("flock") else panic("it was saved")
    for damaged in [copy saved[..saved.size - 1], with_byte_changed(saved, saved.size / 2)] {
      write_file("flock", damaged)
      expect_refusal("--season flock", "cut short or damaged")
    }

    for other in ["hello", ""] {
      write_file("flock", other)
      expect_refusal("--season flock", "isn't a season")
    }

    write_file("flock", saved)
    main_host().edit_disk(disk => disk.denied = ["flock"])
    game_denied = start_command("--season flock", has_terminal: true)
    expect game_denied.wait_for_exit(1s) == 1 and game_denied.stderr().contains("can't open")
  })
}

test "a file in a folder that doesn't exist is refused, and no folder is made" {
  on_machine(() => {
    expect_refusal("--season barn/flock", "can't create the season")
    expect_refusal("--season barn/flock", "no such file or folder")
  })
}

test "of three copies that start at once, just one plays" {
  is_new = each(true, false)
  on_machine(() => {
    if not is_new { quit(begin_season(120)) }
    games = List.filled_by(3, _ => start_command("--season flock", has_terminal: true))
    wait(1s)
    expect games.count(game => game.exit_code() is none and shows(game, "FIRELIGHT")) == 1
    expect games.count(game => game.exit_code() == 1 and game.stderr().contains("another copy"))
      == 2
  })
}

test "a link into a missing folder is refused as missing, until there is such a folder" {
  on_machine(() => {
    link("gone/flock", "link")
    link("link", "second")
    before = everything_here()
    for arguments in ["link", "link 29", "second", "second 29"] {
      expect_refusal("--season {arguments}", "no such file or folder")
    }

    expect everything_here() == before

    in_shell(() => io.make_folders("gone"))
    game = start("--season link 29", "FIRELIGHT")
    expect_refusal("--season link", "another copy of the game is playing")
    quit(game)
    expect resumed_at("gone/flock") == (29, 0)
    expect in_shell(() => file_details.link_target("link")) == "gone/flock".bytes
  })
}

test "a name that can't be a season's gets its own reason, and so does a link to it" {
  (name, reason): (Path, Str) = each(
    ("gone/flock", "no such file or folder"),
    ("gone/deeper/flock", "no such file or folder"),
    ("gone/", "no such file or folder"),
    ("gone/..", "no such file or folder"),
    ("barn", "it's a folder"),
    ("barn/", "it's a folder"),
    ("letter", "isn't a season"),
    ("letter/flock", "isn't a folder"),
    ("loop", "invalid"),
  )
  is_link = each(false, true)
  on_machine(() => {
    in_shell(() => io.make_folders("barn"))
    write_file("letter", "Dear herder")
    link("loop", "loop")
    link(name, "link")
    before = everything_here()
    expect_refusal("--season {if is_link { "link" } else { name.display() }}", reason)
    expect everything_here() == before
  })
}

test "a file that's moved into place at any step of starting isn't blamed on another copy" {
  most_steps = 40
  (step, is_new) = (each(1..=most_steps), each(true, false))
  on_machine(() => {
    if not is_new { quit(begin_season(29)) }
    write_file("other", other_season())
    (game, moved) = sim.pause_at_file_operation(
      step,
      1m,
      () => {
        started = start_command("--season flock", has_terminal: true)
        wait(100ms)
        started
      },
      _ => in_shell(() => io.rename("other", "flock", durable: false)),
    )

    if step == most_steps { expect moved is none }  // So no step was left out.
    if moved is not none { expect saved_in("flock") == other_season() }
    if game.wait_for_exit(1s) is not none {
      expect game.stderr().contains(if is_new { "already exists" } else { "changed" })
    }
  })
}

test "a link whose folder goes missing during play stops the game as missing" {
  key = each("\r", "q")
  on_machine(() => {
    in_shell(() => io.make_folders("gone"))
    link("gone/flock", "link")
    game = start("--season link 29", "FIRELIGHT")
    in_shell(() => io.remove_tree("gone"))
    game.type_text(key)
    expect game.wait_for_exit(1s) == 1 and game.stderr().contains("no such file or folder")
  })
}
