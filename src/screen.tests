// The whole screen, set beside what the night's proved rules say can be seen.
import random
import ./app { App }
import ./hardship { Hardship }
import ./hill { hearth }
import ./night_fixtures { Layout, boulders_at, far_goat, far_wolf, outpost }
import ./screen_fixtures { follow, out_on, screen_after, text_of, wander }
import ./species { Kind, Species }
import ./tiles { Direction, Tile, all_tiles }
import ./wildlife { Animal, Status }

test "the panel gives the true fuel, flock, wolf and way to each pin" {
  wander(u32(each(0..8)), (state, screen) => {
    (night, all) = (state.night, state.night.wildlife)
    rows = screen.panel_lines()
    expect rows[0].starts_with("Stick") and rows[0].ends_with(" {night.flames.stick}")
    expect rows[1].starts_with("Fire") and rows[1].ends_with(" {night.flames.fire}")
    expect rows[2].count("-<") == night.flames.branches
    expect follow(night.herder, rows[3].words().list()[1..]) == hearth
    expect rows[4] == "Goats {all.count_goats(:home)} home, {all.count_goats(:following)} following"
    expect rows[5].starts_with("{all.count_goats(:loose)} astray")
    expect rows[5].ends_with(", {all.count_goats(:taken)} taken") == (all.count_goats(:taken) > 0)
    expect rows[6] == match night.hunger {
      0..70 => "Wolf quiet"
      70..105 => "Wolf hunting, strikes in {105 - night.hunger}"
      else => "Wolf ready to strike"
    }

    for number, pin in state.pins.open.last_items(4) {
      listed = rows[16 + number].words().list()
      expect listed[0] == "{pin.guess.name}?"
      expect follow(night.herder, listed[1..].filter(leg => leg != "here")) == pin.eyes.at
    }
  })
}

test "on the night of hunger, the panel counts down to the strike from turn 30" {
  var state = Layout { animals: [far_wolf], hardship: :hunger }.begin()
  expect screen_after(" ".repeat(29), edit state).panel_lines().has("Wolf quiet")
  expect screen_after(" ", edit state).panel_lines().has("Wolf hunting, strikes in 35")
  expect state.news.contains("The wolf howls")
  expect screen_after(" ".repeat(35), edit state).panel_lines().has("Wolf ready to strike")
}

test "once the night is over, the wolf is quiet" {
  var state = out_on(29)
  expect screen_after(" ".repeat(179), edit state).panel_lines().has("Wolf hunting, strikes in 32")
  expect screen_after(" ", edit state).panel_lines().has("Wolf quiet")
}

test "so is one that was ready to strike, at a goat that it couldn't reach" {
  var state = Layout { animals: [far_wolf], ground: boulders_at(far_goat.at.neighbors()) }.begin()
  expect screen_after(" ".repeat(179), edit state).panel_lines().has("Wolf ready to strike")
  expect screen_after(" ", edit state).panel_lines().has("Wolf quiet")
}

test "the guide says how far a call carries tonight" {
  tonight = each(Hardship.all)
  var state = Layout { hardship: tonight }.begin()
  carries = if tonight is :wind { 10 } else { 16 }
  expect screen_after("?", edit state)
    .shows("A call carries {carries} tiles, and a sharp whistle 10.")
}

fn panel_at_dawn(take state: App) -> List<Text> {
  screen_after(" ".repeat(180), edit state).panel_lines()
}

test "a stag that's pinned three times as it ambles shows three pins, and counts once" {
  var state = out_on(55)
  expect screen_after("aaaac3    3  3", edit state).panel_lines()[15..19]
    == ["3 pins (u: pull up last)", "deer? 6N 5W", "deer? 5N 5W", "deer? 4N 5W"]
  expect panel_at_dawn(state).has("1 of 1 guesses right")
}

test "a wrong pin spoils its animal unless it's pulled up or replaced, and two animals are two" {
  (hill, keys, score) = each(
    (55, "aaaac3    1  3", "0 of 1"),
    (55, "aaaac3    3  1u", "1 of 1"),
    (55, "aaaac3    13  3", "1 of 1"),
    (29, "ddddc3\t1", "2 of 2"),
  )
  var state = out_on(u32(hill))
  _ = screen_after(keys, edit state)
  expect panel_at_dawn(state).has("{score} guesses right")
}

test "dawn counts each pinned animal once, as right only if all of its pins are" (seed: u32) {
  var state = Layout.crowded(seed).begin(), rng = random.new(seed)

  // Most guesses are right, so that an animal with several pins can go either way.
  for _ in 0..30 {
    for eyes in state.eyes() {
      truth = state.night.wildlife.animals[eyes.id].kind.species
      state.pin(if rng.chance(0.8) { truth } else { Species.all[rng.below(4)] })
      if rng.chance(0.1) { state.pull_pin() }
      state.choose_next()
    }

    state.act(if rng.chance(0.3) { :whistle(:call) } else { :walk(Direction.all[rng.below(4)]) })
  }

  while not state.night.is_over() { state.act(:wait) }
  var pinned = 0, right = 0
  for id, animal in state.night.wildlife.animals {
    pins = (state.pins.open + state.pins.settled).filter(pin => pin.eyes.id == id)
    if pins.is_empty() { continue }
    pinned += 1
    if pins.all(pin => pin.guess == animal.kind.species) { right += 1 }
  }

  expect screen_after("", edit state).panel_lines().has("{right} of {pinned} guesses right")
}

// All the news that the footer gives, pressing Enter for as long as it offers more.
fn read_news(take state: App) -> Text {
  var lines = List<Text>(), keys = ""
  loop {
    footer = screen_after(keys, edit state).rows[21..].map(row => copy text_of(row).trim())
    has_more = footer[2] == "Enter: more"
    lines += footer.filter(line => line != "Enter: more" and not line.starts_with("←↑↓→"))
    if not has_more { return lines.join(" ").trim().replace("- ", "-") }
    keys = "\r"
  }
}

test "the end of an eventful turn's news can be read" {
  flock = [(9, 4), (9, 5), (9, 6), (8, 3), (8, 7)].map(((x, y)) => Animal {
    kind: :nanny,
    at: Tile { x: tiles.Column(x), y: tiles.Row(y) },
    gaze: :west,
  })

  var state = Layout { animals: flock }.begin()
  _ = screen_after("1\t2\t3\t4d", edit state)
  expect state.pins.settled.size == 4 and state.news.size > 3 * 78
  expect read_news(state) == state.news
}

test "so can all the news, however many pins a turn settles, and at dawn too" (seed: u32) {
  var rng = random.new(seed)
  next_step = Tile { x: outpost.x + 1, y: outpost.y }
  just_ahead =
    all_tiles.filter(tile => tile.is_within(3, next_step) and not tile.is_within(3, outpost))
  animals = rng.sample(just_ahead, rng.between(3, 7)).map(at => Animal {
    kind: Kind.all[rng.below(Kind.all.size)],
    at,
    gaze: at.direction_to(outpost),
  })

  var state = Layout { animals }.begin()
  for _ in state.eyes() { _ = screen_after("{rng.between(1, 4)}\t", edit state) }
  for keys in ["d", "d", "c", "d", ".".repeat(180)] {
    _ = screen_after(keys, edit state)
    expect read_news(state) == state.news
  }
}

test "when the last goat comes home, the news ends by whether the wolf took any" {
  (other_goat, ending) = each(
    (Status.home, "Every goat is home. You mend the hurdle, and sleep until dawn."),
    (Status.taken, "There are no more goats to find. At dawn you count them, and count again."),
  )
  animals = [
    Animal { kind: :kid, at: Tile { ..hearth, x: hearth.x - 2 }, status: other_goat },
    Animal { kind: :nanny, at: Tile { ..hearth, x: hearth.x + 3 } },
  ]
  var state = Layout { animals, has_far_goat: false }.begin()
  _ = screen_after(" ", edit state)
  expect state.night.is_over() and read_news(state) == "A nanny settles by the fire. {ending}"
}
