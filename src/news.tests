// The news at the foot of the screen.
import random
import ./app { App }
import ./hill { hearth }
import ./night_fixtures { Layout, outpost }
import ./screen_fixtures { screen_after, text_of }
import ./species { Kind }
import ./tiles { Tile, all_tiles }
import ./wildlife { Animal, Status }

// All the news that the footer gives, pressing Enter for as long as it offers more.
fn read_news(take state: App) -> Text {
  var lines = List<Text>(), keys = ""
  loop {
    footer = screen_after(keys, edit state).rows[21..].map(row => copy text_of(row).trim())
    has_more = footer[2] == "Enter: more"
    lines += footer.filter(line => line != "Enter: more" and not line.starts_with("←↑↓→"))
    if not has_more { return lines.join(" ").trim().replace("- ", "-") }
    keys = "\r"
  }
}

test "the end of an eventful turn's news can be read" {
  flock = [(9, 4), (9, 5), (9, 6), (8, 3), (8, 7)].map(((x, y)) => Animal {
    kind: :nanny,
    at: Tile { x: tiles.Column(x), y: tiles.Row(y) },
    gaze: :west,
  })

  var state = Layout { animals: flock }.begin()
  _ = screen_after("1\t2\t3\t4d", edit state)
  expect state.pins.settled.size == 4 and state.news.size > 3 * 78
  expect read_news(state) == state.news
}

test "all the news can be read, however many pins a turn settles, and at dawn too" (seed: u32) {
  var rng = random.new(seed)
  next_step = Tile { x: outpost.x + 1, y: outpost.y }
  just_ahead =
    all_tiles.filter(tile => tile.is_within(3, next_step) and not tile.is_within(3, outpost))
  animals = rng.sample(just_ahead, rng.between(3, 7)).map(at => Animal {
    kind: Kind.all[rng.below(Kind.all.size)],
    at,
    gaze: at.direction_to(outpost),
  })

  var state = Layout { animals }.begin()
  for _ in state.eyes() { _ = screen_after("{rng.between(1, 4)}\t", edit state) }
  for keys in ["d", "d", "c", "d", ".".repeat(180)] {
    _ = screen_after(keys, edit state)
    expect read_news(state) == state.news
  }
}

test "when the last goat comes home, the news ends by whether the wolf took any" {
  (other_goat, ending) = each(
    (Status.home, "Every goat is home. You mend the hurdle, and sleep until dawn."),
    (Status.taken, "There are no more goats to find. At dawn you count them, and count again."),
  )
  animals = [
    Animal { kind: :kid, at: Tile { ..hearth, x: hearth.x - 2 }, status: other_goat },
    Animal { kind: :nanny, at: Tile { ..hearth, x: hearth.x + 3 } },
  ]
  var state = Layout { animals, has_far_goat: false }.begin()
  _ = screen_after(" ", edit state)
  expect state.night.is_over() and read_news(state) == "A nanny settles by the fire. {ending}"
}
