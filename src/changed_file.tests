// These tests change a season's file behind the back of a running game.
import file_details
import io
import system { FileKind, FileTime }
import unix { SignalKind }
import server/scenarios {
  HostProcess, main_host, power_loss, remove_file, set_disk_fault, wait, write_file,
}
import ./game_fixtures {
  everything_here, in_shell, kill, mode_of, on_machine, other_season, play_flock, press, quit,
  resumed_at, saved_in, start,
}
import ./season_fixtures { with_byte_changed }

with scenarios

fn expect_told_of_change(game: HostProcess) {
  expect game.stderr().lines() is [line]
    and line.contains("the file has changed")
    and line.contains("the season wasn't saved")
  expect game.terminal_output().contains("\x1b[?1049l")  // This puts the terminal back.
}

type Contents = same | empty | other | first_byte_changed | last_byte_changed | cut_short | longer
type Route = in_place | moved_over | linked_to
type Meddling = removed | touched | given(Contents, Route)

fn every_meddling() -> List<Meddling> {
  given = Contents.all.flat_map(contents => Route.all.map(route => Meddling.given(contents, route)))
  given + [Meddling.removed, Meddling.touched]
}

fn Contents.bytes(self, mine: [u8]) -> List<u8> {
  match self {
    :same => copy mine
    :empty => []
    :other => other_season()
    :first_byte_changed => with_byte_changed(mine, 0)
    :last_byte_changed => with_byte_changed(mine, mine.size - 1)
    :cut_short => copy mine[..mine.size - 1]
    :longer => mine + [0]
  }
}

// Does this to the file "flock", or to the link of that name. Returns what the game has to leave
// there, or none if it should save the season.
fn Meddling.apply(self) -> List<u8>? {
  mine = saved_in("flock")
  in_shell(() => match self {
    :removed => io.remove("flock", durable: false)
    :touched => file_details.set_times("flock", FileTime.from_seconds(1), FileTime.from_seconds(1))
    :given(contents, route) => route.put(contents.bytes(mine))
  })

  match self {
    :removed | :touched | :given(:same | :empty, _) => none
    :given(contents, _) => contents.bytes(mine)
  }
}

// Like a shell's commands, it syncs nothing. A file keeps its time, as with `cp -p`.
fn Route.put(self, contents: [u8]) {
  match self {
    :in_place => {
      file = io.open_to_write("flock", create: false)
      modified = file.stat().modified
      file.resize(0)
      file.write_at(0, contents)
      file_details.set_times("flock", modified, modified)
    }
    :moved_over => {
      io.save("new", contents, durable: false)
      io.rename("new", "flock", durable: false)
    }
    :linked_to => {
      io.save("new", contents, durable: false)
      io.remove("flock", durable: false)
      file_details.make_symlink("new", "flock")
    }
  }
}

// Plays flock, which may be a link.
fn play(is_link: Bool) -> HostProcess {
  if is_link { in_shell(() => file_details.make_symlink("behind", "flock")) }
  play_flock()
}

// Types the key, and returns while its save is waiting for the disk.
fn begin_slow_save(game: HostProcess, key: Str = " ") {
  set_disk_fault(:slow(200ms))
  game.type_text(key)
  wait(100ms)
  set_disk_fault(:ok)
}

// A way to leave the game, and the exit code that it gives if all is well.
type Leaving = by_key(Text, exit_code: Int) | by_signal(SignalKind, exit_code: Int)

fn every_leaving() -> List<Leaving> {
  [
    :by_key("q", 0),
    :by_key("\x03", 130),
    :by_signal(:hup, 129),
    :by_signal(:int, 130),
    :by_signal(:term, 143),
  ]
}

// Returns the exit code that the game should give. A signal ends it even if it hasn't saved.
fn Leaving.apply(self, game: HostProcess, is_saved: Bool) -> Int {
  match self {
    :by_key(key, exit_code) => {
      game.type_text(key)
      if is_saved { exit_code } else { 1 }
    }
    :by_signal(signal, exit_code) => {
      game.signal(signal)
      exit_code
    }
  }
}

test "a season that's copied or moved over mine is left alone, as is one changed byte" {
  (how, key) = (each("cp", "mv", "one byte"), each(" ", "q", "\x03"))
  on_machine(() => {
    game = play_flock()
    theirs = if how == "one byte" {
      with_byte_changed(saved_in("flock"), 99)
    } else {
      other_season()
    }

    write_file(if how == "mv" { "other" } else { "flock" }, theirs)
    if how == "mv" { in_shell(() => io.rename("other", "flock")) }
    game.type_text(key)
    expect game.wait_for_exit(1s) == 1 and saved_in("flock") == theirs
    expect_told_of_change(game)
  })
}

test "a file that's removed or emptied after the last move is saved again on leaving" {
  is_removed = each(true, false)
  (keys, exit_code, turn) = each(("q", 0, 5), ("\x03", 130, 5), (" q", 0, 6))
  on_machine(() => {
    game = play_flock()
    if is_removed { remove_file("flock") } else { write_file("flock", "") }
    game.type_text(keys)
    expect game.wait_for_exit(1s) == exit_code and game.stderr() == ""
    expect resumed_at("flock") == (29, turn)
  })
}

test "a folder or a pipe in the file's place is a change, and is left alone" {
  (kind, key) = (each(FileKind.folder, FileKind.pipe), each(" ", "q"))
  on_machine(() => {
    game = play_flock()
    before = everything_here()
    remove_file("flock")
    in_shell(() => if kind is :folder {
      io.make_folders("flock")
    } else {
      file_details.make_pipe("flock", 0o600)
    })

    game.type_text(key)
    expect game.wait_for_exit(1s) == 1
    expect_told_of_change(game)
    expect in_shell(() => file_details.metadata("flock", follow: false))?.kind == kind
    expect everything_here() == before
  })
}

test "once its link is removed, the season goes on in a plain, private file of that name" {
  on_machine(() => {
    game = play(is_link: true)
    in_shell(() => io.remove("flock"))
    game.type_text(" ")
    quit(game)
    expect in_shell(() => file_details.metadata("flock", follow: false)) is some(flock)
      and flock.kind is :file
      and flock.mode == 0o600
    expect resumed_at("flock") == (29, 6) and resumed_at("behind") == (29, 5)
  })
}

test "reading the file, or changing its time or permissions, isn't a change" {
  on_machine(() => {
    game = play_flock()
    in_shell(() => {
      file_details.set_times("flock", FileTime.from_seconds(1), FileTime.from_seconds(1))
      io.copy_file("flock", "spare")
      file_details.chmod("flock", 0o640)
    })

    press(game, " ", "turn 6")
    quit(game)
    expect mode_of("flock") == 0o640 and resumed_at("flock") == (29, 6)
  })
}

test "whatever is done to the file, a move is saved in it unless it has other contents" {
  (meddling, is_link, is_during_save) =
    (each(every_meddling()), each(false, true), each(false, true))
  on_machine(() => {
    game = play(is_link)
    if is_during_save { begin_slow_save(game) }
    theirs = meddling.apply()
    if not is_during_save { game.type_text(" ") }
    if theirs is some(contents) {
      expect game.wait_for_exit(1s) == 1 and saved_in("flock") == contents
      expect_told_of_change(game)
    } else {
      press(game, "", "turn 6")
      press(game, " ", "turn 7")
      kill(game)
      expect resumed_at("flock") == (29, 7)
    }
  })
}

test "however I leave, the file holds my season for good, or it's left alone and I'm told" {
  (meddling, is_link, leaving) = (each(every_meddling()), each(false, true), each(every_leaving()))
  on_machine(() => {
    game = play(is_link)
    theirs = meddling.apply()
    exit_code = leaving.apply(game, is_saved: theirs is none)
    expect game.wait_for_exit(1s) == exit_code
    if theirs is some(contents) {
      expect saved_in("flock") == contents
      expect_told_of_change(game)
    } else {
      expect game.stderr() == ""
      power_loss()
      expect resumed_at("flock") == (29, 5)
    }
  })
}

test "however I leave, I'm told if a file that's gone can't be saved again" {
  leaving = each(every_leaving())
  on_machine(() => {
    game = play_flock()
    remove_file("flock")
    set_disk_fault(:full)
    exit_code = leaving.apply(game, is_saved: false)
    expect game.wait_for_exit(1s) == exit_code and game.stderr().contains("can't save the season")
  })
}

test "a signal that comes as the game is left doesn't stop the season from being saved again" {
  on_machine(() => {
    game = play_flock()
    remove_file("flock")
    begin_slow_save(game, "q")
    game.signal(:term)
    expect game.wait_for_exit(1s) == 143 and resumed_at("flock") == (29, 5)
  })
}

test "a file that can no longer be read or written is still known to hold the season" {
  mode = each(0o000, 0o200, 0o400)
  on_machine(() => {
    game = play_flock()
    in_shell(() => file_details.chmod("flock", mode))
    quit(game)
    expect mode_of("flock") == mode
  })
}

test "permissions that are changed while a save waits for the disk are kept" {
  on_machine(() => {
    game = play_flock()
    begin_slow_save(game)
    in_shell(() => file_details.chmod("flock", 0o640))
    press(game, "", "turn 6")
    expect mode_of("flock") == 0o640
    expect main_host().edit_disk(disk => disk.files.keys()) == ["flock"]
  })
}

test "a copy of the season that another game has opened in its place is left to that game" {
  on_machine(() => {
    first = play_flock()
    _ = Meddling.given(:same, :moved_over).apply()
    second = start("--season flock", "Hill 29, turn 5")
    first.type_text(" ")
    expect first.wait_for_exit(1s) == 1 and first.stderr().contains("can't save the season")
    quit(second)
    expect resumed_at("flock") == (29, 5)
  })
}
