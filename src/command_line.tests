// Whole copies of the game, started with a HILL that can't be one.
import server/scenarios { start_command }
import ./game_fixtures { everything_here, on_machine }

with scenarios

test "a HILL that's out of range or isn't a number exits with 2, and makes no file" {
  (hill, reason) = each(
    ("4294967296", "HILL must be from 0 to 4294967295"),
    ("-1", "HILL must be from 0 to 4294967295"),
    ("goat", "HILL has to be an integer"),
  )
  options = each("", "--season flock ")
  on_machine(() => {
    before = everything_here()
    game = start_command("{options}{hill}", has_terminal: true)
    expect game.wait_for_exit(1s) == 2 and game.stderr().contains(reason)
    expect everything_here() == before
  })
}
