// These tests check that the game's reason for refusing a season's file is the true one.
import file_details
import io
import server/scenarios
import ./game_fixtures { expect_refusal, in_shell, quit, resumed_at, start }
import ./main

fn link(target: Path, at: Path) { in_shell(() => file_details.make_symlink(target, at)) }

fn everything_here() -> List<Text> {
  in_shell(() => io.walk(".", _ => true)).map(entry => entry.name)
}

test "a link into a missing folder is refused as missing, until there is such a folder"
    with scenarios {
  scenarios.run(main.main, autostart: false, () => {
    link("gone/flock", "link")
    link("link", "second")
    before = everything_here()
    for arguments in ["link", "link 29", "second", "second 29"] {
      expect_refusal("--season {arguments}", "no such file or folder")
    }

    expect everything_here() == before

    in_shell(() => io.make_folders("gone"))
    game = start("--season link 29", "FIRELIGHT")
    expect_refusal("--season link", "another copy of the game is playing")
    quit(game)
    expect resumed_at("gone/flock") == (29, 0)
    expect in_shell(() => file_details.link_target("link")) == "gone/flock".bytes
  })
}
