// Writes a file beside the season's, waits for the disk and renames it over the old one. So a kill,
// a power cut or a failure leaves a whole save.
import io
import system { OpenFile, Overwrite }

// Only its owner can read a new file. One that exists passes its own permissions on to each save.
const new_file_mode = 0o600

// A save replaces the file that a link leads to, and not the link. The program's limits still keep
// it to the file that was named.
pub fn target_of(path: Path) -> Path {
  if Disk.save_target(path) is :other(target) { return system.any_path(target) }

  // A link into a missing folder has no target.
  if io.exists(path) and io.stat(path) is none { fail io.error(path, :missing) }
  path
}

// A save that's on the disk, but doesn't have the name `path` yet. Its folder has to stay open.
//
// These are the steps of `io.save`, except that the new file is locked before it gets the name.
// Otherwise another copy could take the season between a save and the next lock.
pub type Draft { path: Path, folder: OpenFile, file: io.File }

pub fn Draft.write(path: Path, contents: [u8], overwrite: Overwrite) -> Draft {
  // Such a path could only be a folder's, and a folder that's there has been refused already.
  name = path.name() else fail io.error(path, :missing)
  if path.display().ends_with("/") { fail io.error(path, :missing) }

  folder = match Disk.open_to_change(:path(path)) {
    :ok(opened) => opened
    :failed(reason) => fail io.error(path, reason)
  }

  file = match Disk.draft(folder, name.bytes, overwrite, new_file_mode) {
    :ok(opened) => io.File.of(opened, path.display())
    :failed(reason) => fail io.error(path, reason)
  }

  draft = Draft { path, folder, file }
  {
    draft.file.lock(wait: 0s)
    draft.file.write_at(0, contents)
    sync_file(draft.file)
  } catch e {
    draft.discard()
    fail e
  }

  draft
}

pub fn Draft.discard(take self) { _ = Disk.unlink(@file.handle) }

pub fn Draft.publish(take self) -> io.File {
  match Disk.publish(@file.handle, even_if_canceled: true, stays_open: true) {
    :done => {}
    :failed(reason) => fail @file.error(reason)
    else => fail @file.error(:other)
  }

  sync_name(@path)
  @file
}

// These two block, unlike io's syncs, since nothing else may happen until a move is saved.
pub fn sync_file(file: io.File) {
  if Disk.sync(file.handle, whole: true) is :failed(reason) { fail file.error(reason) }
}

pub fn sync_name(path: Path) {
  match Disk.sync_parent(path) {
    :done => {}
    :failed(:invalid | :unsupported | :denied) => {}  // Not every folder can be synced.
    :failed(reason) => fail io.error(path, reason)
  }
}
