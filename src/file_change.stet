// Notices what other programs have done to a season's file. It only looks, and changes nothing.
import file_details
import io
import unix { Metadata }
import ./draft { target_of }

// What a save may find in place of the last one, and still go ahead.
pub type Condition = intact | emptied | removed

// A draft is made beside `target`, with the permissions in `mode`.
pub data Found { condition: Condition, target: Text, mode: Int? }

// Also returns the file that has the name, if that's no longer `held`. Fails with `changed` if it
// has been given other contents than `last_save`.
pub fn inspect(path: Path, held: io.File, last_save: [u8]) -> (Found, io.File?) {
  target = target_of(path).display()
  named = named_by(path) else return (Found { condition: :removed, target, mode: none }, none)

  // Some other file could be of any size, and a pipe would keep the game waiting.
  if named.kind is not :file or (named.size != 0 and named.size != last_save.size) {
    fail io.error(path, :changed)
  }

  // The file that's held can be read whatever its permissions have become.
  replacement: io.File? = if is_other_than(held, named) { io.open(path) } else { none }
  condition = condition_of(replacement else held, last_save)
  (Found { condition, target, mode: named.mode }, replacement)
}

// Whether some other file has the name now.
pub fn is_replaced(held: io.File, path: Path) -> Bool {
  named_by(path) is some(named) and is_other_than(held, named)
}

fn named_by(path: Path) -> Metadata? { file_details.metadata(path, follow: true) }

fn is_other_than(held: io.File, named: Metadata) -> Bool {
  not named.is_same_file(file_details.metadata_of(held))
}

fn condition_of(file: io.File, last_save: [u8]) -> Condition {
  size = file.size()
  if size == 0 { return :emptied }
  if file.read_exact(0, size) != last_save { fail file.error(:changed) }
  :intact
}
