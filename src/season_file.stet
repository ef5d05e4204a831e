// The file that a season is kept in. The copy of the game that's playing holds a lock on whichever
// file has the name.
import file_details
import io
import system { Overwrite }
import ./app { App }
import ./draft { Draft, sync_file, sync_name, target_of }
import ./file_problem { Problem }
import ./save_format

// `path` is the name that the player gave, which may be a link. `locked` is the file that it led to
// when it was last looked at, and `contents` is the last save.
pub type SeasonFile { path: Path, locked: io.File, contents: List<u8> }

// Returns none if there's no such file. It changes nothing.
pub fn resume(path: Path) -> (SeasonFile, App)? {
  (locked, contents) = read_locked(path) catch e {
    if e.reason is :missing { return none }
    fail if is_due_to_another_copy(e, path) { Problem.in_use } else { Problem.cannot_open(e) }
  }

  state = save_format.decode(contents) catch flaw { fail Problem.flawed(flaw) }
  file = SeasonFile { path, locked, contents }

  // It may have just been copied here, or saved by a game that was killed before the disk was done.
  file.sync() catch e { fail Problem.cannot_open(e) }
  (file, state)
}

fn read_locked(path: Path) -> (io.File, List<u8>) {
  file = io.open_to_write(path, create: false)
  file.lock(wait: 0s)

  // If another copy has saved since the file was opened, this is the lock that it has let go of.
  if is_replaced(file, path) { fail file.error(:changed) }

  // Some other file could be of any size, and its start is enough to refuse it.
  start = file.read_exact(0, save_format.signature.size) else []
  contents = if start == save_format.signature.bytes { file.read_all() } else { start }
  (file, contents)
}

// Whether some other file has the name now.
fn is_replaced(file: io.File, path: Path) -> Bool {
  io.stat(path) is some(named) and not named.is_same_file(file.stat())
}

// Any program could have put a file at the name. Only a lock on it shows that it was the game.
fn is_due_to_another_copy(failure: io.Error, path: Path) -> Bool {
  failure.reason is :busy or (failure.reason is :exists | :changed and is_locked(path))
}

fn is_locked(path: Path) -> Bool {
  io.open(path).lock(wait: 0s, shared: true) catch e { return e.reason is :busy }
  false
}

pub fn create(path: Path, state: App) -> SeasonFile {
  contents = save_format.encode(state)
  locked = Draft.write(target_of(path), contents, :nothing).publish() catch e {
    fail if is_due_to_another_copy(e, path) { Problem.in_use } else { Problem.cannot_create(e) }
  }

  SeasonFile { path, locked, contents }
}

// Does nothing if this state is saved already. A signal doesn't cut a save short.
pub fn SeasonFile.save(edit self, state: App) {
  contents = save_format.encode(state)
  if contents == @contents { return }
  as_cleanup(() => @write(contents)) catch e { fail Problem.cannot_save(e) }
  @contents = contents
}

// Makes sure that the file still holds the last save, as the game is left. One that looks intact
// may be a copy that hasn't reached the disk.
pub fn SeasonFile.put_down(edit self) {
  as_cleanup(() => if @inspect().condition is :intact {
    @sync()
  } else {
    @write(@contents)
  }) catch e {
    fail Problem.cannot_save(e)
  }
}

// The file can change during the wait for the disk, so this looks at it again afterward, and starts
// over if the draft no longer suits it.
fn SeasonFile.write(edit self, contents: [u8]) {
  loop {
    before = @inspect()
    overwrite: Overwrite = if before.condition is :removed { :nothing } else { :writable }
    draft = Draft.write(target_of(@path), contents, overwrite)
    after = @inspect() catch e {
      draft.discard()
      fail e
    }

    if after == before {
      @locked = draft.publish()
      return
    }

    draft.discard()
  }
}

// What a save may find in place of the last one, and still go ahead.
type Condition = intact | emptied | removed

// A draft is made beside `target`, with the permissions in `mode`.
type Found { condition: Condition, target: Text, mode: Int? }

// Fails with `changed` if the file has been given other contents.
fn SeasonFile.inspect(edit self) -> Found {
  target = target_of(@path).display()
  named = file_details.metadata(@path, follow: true)
    else return Found { condition: :removed, target, mode: none }

  // Some other file could be of any size, and a pipe would keep the game waiting.
  if named.kind is not :file or (named.size != 0 and named.size != @contents.size) {
    fail io.error(@path, :changed)
  }

  // The file that's held can be read whatever its permissions have become.
  is_held = named.is_same_file(file_details.metadata_of(@locked))
  condition = if is_held { @condition_of(@locked) } else { @adopt_replacement() }
  Found { condition, target, mode: named.mode }
}

fn SeasonFile.condition_of(self, file: io.File) -> Condition {
  size = file.size()
  if size == 0 { return :emptied }
  if file.read_exact(0, size) != @contents { fail file.error(:changed) }
  :intact
}

// Takes on the file that has replaced the held one, unless another copy of the game is playing it.
// A shared lock is enough to keep other copies out, and needs no right to write.
fn SeasonFile.adopt_replacement(edit self) -> Condition {
  file = io.open(@path)
  condition = @condition_of(file)
  file.lock(wait: 0s, shared: true)
  @locked = file
  condition
}

fn SeasonFile.sync(self) {
  // A sync says that a file is missing if it has just been replaced, too.
  sync_file(@locked) catch io.Error { reason: :missing, .. } { fail io.error(@path, :changed) }
  sync_name(target_of(@path))
}
