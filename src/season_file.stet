// The file that a season is kept in. A save writes a new file, waits for the disk and renames it
// over the old one, so a kill, a power cut or a failure leaves a whole save. The copy of the game
// that's playing holds a lock on whichever file has the name.
import io
import system { Overwrite }
import ./app { App }
import ./save_format { Flaw }

pub type Problem =
  | flawed(Flaw)
  | in_use
  | already_begun
  | cannot_open(io.Error)
  | cannot_create(io.Error)
  | cannot_save(io.Error)

pub fn Problem.message(self, path: Path) -> LogLine {
  match self {
    :flawed(:not_a_season) => "{path} isn't a season"
    :flawed(:damaged) => "the season in {path} has been cut short or damaged"
    :in_use => "another copy of the game is playing {path}"
    :already_begun => "{path} already exists, so leave out HILL to resume it"
    :cannot_open(e) => "can't open the season: {e}"
    :cannot_create(e) => "can't create the season: {e}"
    :cannot_save(e) => "can't save the season, so the game has stopped: {e}"
  }
}

// `locked` is the file that has the name, and `contents` is what it holds.
pub type SeasonFile { path: Path, locked: io.File, contents: List<u8> }

// Returns none if there's no such file. It changes nothing.
pub fn resume(path: Path) -> (SeasonFile, App)? {
  (locked, contents) = read_locked(path) catch e {
    if e.reason is :missing { return none }
    fail if e.reason is :busy { Problem.in_use } else { Problem.cannot_open(e) }
  }

  state = save_format.decode(contents) catch flaw { fail Problem.flawed(flaw) }
  file = SeasonFile { path: target_of(path), locked, contents }

  // It may have just been copied here, or saved by a game that was killed before the disk was done.
  file.sync() catch e { fail Problem.cannot_open(e) }
  (file, state)
}

fn read_locked(path: Path) -> (io.File, List<u8>) {
  file = io.open_to_write(path, create: false)
  file.lock(wait: 0s)

  // If another copy has saved since the file was opened, this is the lock that it has let go of.
  if is_replaced(file, path) { fail file.error(:busy) }

  // Some other file could be of any size, and its start is enough to refuse it.
  start = file.read_exact(0, save_format.signature.size) else []
  contents = if start == save_format.signature.bytes { file.read_all() } else { start }
  (file, contents)
}

// Whether some other file has the name now.
fn is_replaced(file: io.File, path: Path) -> Bool {
  io.stat(path) is some(named) and not named.is_same_file(file.stat())
}

pub fn create(path: Path, state: App) -> SeasonFile {
  (target, contents) = (target_of(path), save_format.encode(state))
  locked = publish(target, contents, :nothing) catch e {
    fail if e.reason is :exists | :busy { Problem.in_use } else { Problem.cannot_create(e) }
  }

  SeasonFile { path: target, locked, contents }
}

// Does nothing if the file holds this state already. A signal doesn't cut a save short.
pub fn SeasonFile.save(edit self, state: App) {
  contents = save_format.encode(state)
  if contents == @contents { return }
  {
    // The player may have removed this season, and begun another in its place.
    if is_replaced(@locked, @path) { fail @locked.error(:changed) }
    @locked = as_cleanup(() => publish(@path, contents, :writable))
  } catch e {
    fail Problem.cannot_save(e)
  }

  @contents = contents
}

// Puts the season down, and lets another copy have it.
pub fn SeasonFile.close(take self) {
  as_cleanup(() => @sync()) catch e { fail Problem.cannot_save(e) }
}

fn SeasonFile.sync(self) {
  io.sync(@path)
  sync_name(@path)
}

// A save replaces the file that a link leads to, and not the link. The program's limits still keep
// it to the file that was named.
fn target_of(path: Path) -> Path {
  if Disk.save_target(path) is :other(target) { system.any_path(target) } else { path }
}

// These are the steps of `io.save`, except that the new file is locked before it gets the name.
// Otherwise another copy could take the season between a save and the next lock.
fn publish(path: Path, contents: [u8], overwrite: Overwrite) -> io.File {
  name = path.name() else fail io.error(path, :is_folder)
  if path.display().ends_with("/") { fail io.error(path, :is_folder) }
  folder = match Disk.open_to_change(:path(path)) {
    :ok(opened) => opened
    :failed(reason) => fail io.error(path, reason)
  }

  draft = match Disk.draft(folder, name.bytes, overwrite, none) {
    :ok(opened) => io.File.of(opened, path.display())
    :failed(reason) => fail io.error(path, reason)
  }

  {
    draft.lock(wait: 0s)
    draft.write_at(0, contents)
    sync_file(draft)
  } catch e {
    _ = Disk.unlink(draft.handle)
    fail e
  }

  match Disk.publish(draft.handle, even_if_canceled: true, stays_open: true) {
    :done => {}
    :failed(reason) => fail draft.error(reason)
    else => fail draft.error(:other)
  }

  sync_name(path)
  draft
}

// These two block, unlike io's syncs, since nothing else may happen until a move is saved.
fn sync_file(file: io.File) {
  if Disk.sync(file.handle, whole: true) is :failed(reason) { fail file.error(reason) }
}

fn sync_name(path: Path) {
  match Disk.sync_parent(path) {
    :done => {}
    :failed(:invalid | :unsupported | :denied) => {}  // Not every folder can be synced.
    :failed(reason) => fail io.error(path, reason)
  }
}
