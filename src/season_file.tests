import system { FakeDisk }

with Fs, Disk, FileInfo, FileControl = FakeDisk.new()

fn after_waiting(turns: Int) -> App {
  var state = App.new_season(120)
  for _ in 0..turns { state.act(:wait) }
  state
}

// As the game does when it's left.
fn SeasonFile.close(take self) { @put_down() }

fn saved_turn() -> Size {
  (resume("season") else panic("there's no season")).1.night.turn
}

type Few = Int where 0 <= it <= 3
type Changes = Int where 0 <= it <= 20

// A fault comes after that many changes to the disk, or else after the sitting's last move.
type Ending = left | killed | failing_disk(Changes) | power_cut(Changes, loss: u8)

// Before a sitting that `is_restored`, the file is put back from a copy, which `cp` doesn't sync.
type Sitting { is_restored: Bool, moves: Few, ending: Ending }

// The last turn that the player has been shown, and the last that a key has led to.
type Progress { shown: Int? = none, reached: Int = 0 }

fn Progress.play(edit self, sitting: Sitting) {
  var (file, state) = resume("season") else (create("season", after_waiting(0)), after_waiting(0))
  @shown = state.night.turn
  for _ in 0..sitting.moves {
    state.act(:wait)
    @reached = max(@reached, state.night.turn)
    file.save(state)
    @shown = state.night.turn
  }

  if sitting.ending is :left { file.close() }
}

test "a season is resumed from its last save, and no other file is left" {
  expect resume("season") is none and Fs.files.is_empty()
  var file = create("season", after_waiting(0))
  file.save(after_waiting(2))
  file.close()
  expect saved_turn() == 2 and Fs.files.keys() == ["season"]
}

test "a season can't be resumed or created again while it's being played, even after a save" {
  var file = create("season", after_waiting(0))
  for turn in 1..3 {
    expect resume("season") fails :in_use
    expect create("season", after_waiting(0)) fails :in_use
    file.save(after_waiting(turn))
  }

  file.close()
  _playing = resume("season")
  expect resume("season") fails :in_use
}

test "a state that hasn't changed isn't written again" {
  var file = create("season", after_waiting(1))
  file.save(after_waiting(1))
  expect Disk.publish.calls.size == 1
}

test "a save that fails leaves the last good one, and no other file" {
  var file = create("season", after_waiting(1))
  Fs.free_bytes = each(0, 100)
  expect file.save(after_waiting(2)) fails :cannot_save(io.Error { reason: :full, .. })
  _ = take file
  expect saved_turn() == 1 and Fs.files.keys() == ["season"]
}

test "a file that's removed during play is saved again, unless another season has taken its place" {
  var first = create("season", after_waiting(0))
  io.remove("season")
  first.save(after_waiting(1))
  expect Fs.files.has("season")

  io.remove("season")
  create("season", after_waiting(5)).close()
  expect first.save(after_waiting(2)) fails :cannot_save(io.Error { reason: :changed, .. })
  expect saved_turn() == 5
}

test "a file that's removed after the last move is saved again when the game is left" {
  file = create("season", after_waiting(1))
  io.remove("season")
  expect file.close() succeeds
  expect saved_turn() == 1
}

test "a name that ends in a slash can't be a season's" {
  expect create("season/", after_waiting(0)) fails :cannot_create(_)
  expect Fs.files.is_empty()
}

test "whichever step of a save fails, the file has that save or the one before" {
  var file = create("season", after_waiting(0))
  changes_before = Fs.changes_tried
  file.save(after_waiting(1))
  steps_in_a_save = Fs.changes_tried - changes_before

  step = each(0..=steps_in_a_save)
  Fs.failing_changes = [step]
  var is_saved = true
  file.save(after_waiting(2)) catch _ { is_saved = false }
  Fs.failing_changes = []
  _ = take file

  // The last step syncs the folder, when the new save already has the name.
  has_folder_sync_failed = Disk.sync_parent.calls.any(call => call.result is :failed(_))
  expect has_folder_sync_failed == (step == steps_in_a_save - 1)
  if has_folder_sync_failed { expect not is_saved }
  expect saved_turn() == if is_saved or has_folder_sync_failed { 2 } else { 1 }
}

test "a season that has been put down outlasts a power cut" {
  var file = create("season", after_waiting(0))
  file.save(after_waiting(3))
  file.close()
  Disk.restart(each(0..10))
  expect saved_turn() == 3
}

test "a season that's put down in an exact copy that wasn't yet synced outlasts a power cut" {
  file = create("season", after_waiting(3))
  io.save("season", io.read("season"), durable: false)
  file.close()
  Disk.restart(each(0..10))
  expect saved_turn() == 3
}

test "however sittings end, a power cut takes back nothing that was shown" (
  sittings: List<Sitting>,
  last_loss: u8,
) {
  var progress = Progress {}
  for sitting in sittings.first_items(8) {
    if sitting.is_restored and io.exists("season") {
      io.save("season", io.read("season"), durable: false)
      _ = resume("season")
    }

    if sitting.ending is :failing_disk(changes) { Fs.failing_changes = [changes] }
    if sitting.ending is :power_cut(changes, _) { Disk.power_loss_after = changes }
    progress.play(sitting) catch _ { expect sitting.ending is :failing_disk(_) | :power_cut(_, _) }
    Fs.failing_changes = []
    if sitting.ending is :power_cut(_, loss) { Disk.restart(loss) }
  }

  Disk.restart(last_loss)
  if progress.shown is not none or io.exists("season") {
    expect (progress.shown else 0) <= saved_turn() <= progress.reached
  }
}
