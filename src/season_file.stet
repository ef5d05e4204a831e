// The file that a season is kept in. It's created or resumed, saved at each move, and put down.
import io
import system { Overwrite }
import ./app { App }
import ./draft { Draft, sync_file, sync_name, target_of }
import ./file_change { Found }
import ./file_lock { is_due_to_another_copy }
import ./file_problem { Problem }
import ./save_format

// `path` is the name that the player gave, which may be a link. `locked` is the file that it led to
// when it was last looked at, and `contents` is the last save.
pub type SeasonFile { path: Path, locked: io.File, contents: List<u8> }

// Returns none if there's no such file. It changes nothing.
pub fn resume(path: Path) -> (SeasonFile, App)? {
  (locked, contents) = read_locked(path) catch e {
    if e.reason is :missing { return none }
    fail if is_due_to_another_copy(e, path) { Problem.in_use } else { Problem.cannot_open(e) }
  }

  state = save_format.decode(contents) catch flaw { fail Problem.flawed(flaw) }
  file = SeasonFile { path, locked, contents }

  // It may have just been copied here, or saved by a game that was killed before the disk was done.
  file.sync() catch e { fail Problem.cannot_open(e) }
  (file, state)
}

fn read_locked(path: Path) -> (io.File, List<u8>) {
  file = file_lock.open(path)

  // Some other file could be of any size, and its start is enough to refuse it.
  start = file.read_exact(0, save_format.signature.size) else []
  contents = if start == save_format.signature.bytes { file.read_all() } else { start }
  (file, contents)
}

pub fn create(path: Path, state: App) -> SeasonFile {
  contents = save_format.encode(state)
  locked = Draft.write(target_of(path), contents, :nothing).publish() catch e {
    fail if is_due_to_another_copy(e, path) { Problem.in_use } else { Problem.cannot_create(e) }
  }

  SeasonFile { path, locked, contents }
}

// Does nothing if this state is saved already. A signal doesn't cut a save short.
pub fn SeasonFile.save(edit self, state: App) {
  contents = save_format.encode(state)
  if contents == @contents { return }
  as_cleanup(() => @write(contents)) catch e { fail Problem.cannot_save(e) }
  @contents = contents
}

// Makes sure that the file still holds the last save, as the game is left. One that looks intact
// may be a copy that hasn't reached the disk.
pub fn SeasonFile.put_down(edit self) {
  as_cleanup(() => if @hold_named_file().condition is :intact {
    @sync()
  } else {
    @write(@contents)
  }) catch e {
    fail Problem.cannot_save(e)
  }
}

// The file can change during the wait for the disk, so this looks at it again afterward, and starts
// over if the draft no longer suits it.
fn SeasonFile.write(edit self, contents: [u8]) {
  loop {
    before = @hold_named_file()
    overwrite: Overwrite = if before.condition is :removed { :nothing } else { :writable }
    draft = Draft.write(target_of(@path), contents, overwrite)
    after = @hold_named_file() catch e {
      draft.discard()
      fail e
    }

    if after == before {
      @locked = draft.publish()
      return
    }

    draft.discard()
  }
}

// Moves the lock to whichever file has the name now, and returns what's found there. Fails with
// `changed` if that's been given other contents.
fn SeasonFile.hold_named_file(edit self) -> Found {
  (found, replacement) = file_change.inspect(@path, @locked, @contents)
  if take replacement is some(file) {
    file_lock.lock_replacement(file)
    @locked = file
  }

  found
}

fn SeasonFile.sync(self) {
  // A sync says that a file is missing if it has just been replaced, too.
  sync_file(@locked) catch io.Error { reason: :missing, .. } { fail io.error(@path, :changed) }
  sync_name(target_of(@path))
}
