// Keeps a season to one copy of the game. That copy holds a lock on whichever file has the name.
import io
import ./file_change

// Fails with `busy` if another copy is playing the file.
pub fn open(path: Path) -> io.File {
  file = io.open_to_write(path, create: false)
  file.lock(wait: 0s)

  // If another copy has saved since the file was opened, this is the lock that it has let go of.
  if file_change.is_replaced(file, path) { fail file.error(:changed) }
  file
}

// Locks a file that has replaced the held one, unless another copy is playing it. A shared lock is
// enough to keep other copies out, and needs no right to write.
pub fn lock_replacement(file: io.File) { file.lock(wait: 0s, shared: true) }

// Any program could have put a file at the name. Only a lock on it shows that it was the game.
pub fn is_due_to_another_copy(failure: io.Error, path: Path) -> Bool {
  failure.reason is :busy or (failure.reason is :exists | :changed and is_locked(path))
}

fn is_locked(path: Path) -> Bool {
  io.open(path).lock(wait: 0s, shared: true) catch e { return e.reason is :busy }
  false
}
