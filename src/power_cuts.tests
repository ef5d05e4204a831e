// These tests cut the power while the game runs on a simulated machine.
import file_details
import server/scenarios { main_host, read_file_bytes, start_command, wait }
import ./game_fixtures { in_shell, on_machine, play_flock, quit, resumed_at }

with scenarios

// More changes than any of these sittings makes to the disk.
const most_changes = 30

// Plays a sitting in which the power fails after that many changes to the disk, or else once the
// game has ended. `loss` chooses what's lost. Returns whether the game was left before the cut.
fn play_until_cut(arguments: Str, keys: Str, changes: Int, loss: Int) -> Bool {
  main_host().edit_disk(disk => disk.power_loss_after = changes)
  game = start_command(arguments, has_terminal: true)
  for key in keys.chars {
    wait(50ms)
    if game.exit_code() is none { game.type_text("{key}") }
  }

  exit_code = game.wait_for_exit(1s) else panic("the game went on")
  main_host().edit_disk(disk => disk.restart(loss))
  if changes == most_changes { expect exit_code == 0 }  // So no step was left out.
  exit_code == 0
}

test "a power cut at any step of a sitting takes back no earlier one" {
  (changes, loss) = (each(0..=most_changes), each(0..10))
  on_machine(() => {
    quit(play_flock())
    was_left = play_until_cut("--season flock", "  q", changes, loss)
    expect resumed_at("flock") is (29, turn) and if was_left { turn == 7 } else { 5 <= turn <= 7 }
  })
}

test "a season that a power cut interrupts before it's first left resumes, or has no file" {
  (changes, loss) = (each(0..=most_changes), each(0..10))
  on_machine(() => {
    was_left = play_until_cut("--season flock 29", "\r\r q", changes, loss)
    if was_left or read_file_bytes("flock") is not none {
      expect resumed_at("flock") is (29, turn) and if was_left { turn == 1 } else { turn <= 1 }
    }
  })
}

test "a season can still be played where its folder can't be synced" {
  is_unlisted = each(true, false)
  on_machine(() => {
    if is_unlisted {
      in_shell(() => file_details.chmod(".", 0o300))
    } else {
      main_host().edit_disk(disk => disk.can_sync_folders = false)
    }

    quit(play_flock())
    expect resumed_at("flock") == (29, 5)
  })
}
