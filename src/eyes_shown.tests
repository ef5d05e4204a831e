// The eyes on the map and in the panel, set beside those that the proved rules say are shining.
import ./app { App }
import ./night_fixtures { Layout }
import ./screen_fixtures {
  Pair, Screen, follow, height_drawn, screen_after, text_of, tint_of_all, wander,
}
import ./species { Kind, Tint }
import ./tiles { Tile }
import ./wildlife { Animal }

// Reads each row such as "> •• mid amber  3N 7W  goat?", and says whether it's the chosen one.
fn Screen.pairs_in_panel(self) -> List<(Pair, Bool)> {
  @panel().filter_map(row => {
    height = try height_drawn(text_of(row[2..4]))
    tint = tint_of_all(row[2..16])
    expect text_of(row[5..16]).trim() == "{height.name} {tint.name}"
    at = follow(@herder, text_of(row[16..23]).words().list())
    (Pair { at, height, tint }, row[0].glyph == '>')
  })
}

// Taken from the animals themselves, in the order that Tab goes through them.
fn pairs_shining(state: App) -> List<Pair> {
  state.eyes().map(eyes => {
    animal = state.night.wildlife.animals[eyes.id]
    Pair { at: animal.at, height: animal.kind.height, tint: animal.kind.tint }
  })
}

test "each kind's eyes have the field guide's height and tint, on the map and in the panel" {
  (kind, glyphs, words, tint) = each(
    (Kind.kid, "..", "low amber", Tint.amber),
    (Kind.nanny, "••", "mid amber", Tint.amber),
    (Kind.billy, "••", "mid green", Tint.green),
    (Kind.vixen, "..", "low amber", Tint.amber),
    (Kind.dog_fox, "..", "low red", Tint.red),
    (Kind.yearling, "••", "mid green", Tint.green),
    (Kind.hind, "°°", "high green", Tint.green),
    (Kind.stag, "°°", "high white", Tint.white),
    (Kind.wolf, "••", "mid amber", Tint.amber),
  )
  animal = Animal { kind, at: Tile { x: 12, y: 2 }, gaze: :west }
  var state = Layout { animals: [animal] }.begin()
  screen = screen_after("", edit state)
  expect text_of(screen.rows[7][37..41]) == "[{glyphs}]"
    and tint_of_all(screen.rows[7][38..40]) == tint
  expect screen.panel_lines().has("> {glyphs} {words} 3N 7E")
}

test "the four tints differ with 256 colors and with 16, from each other and from what's behind" {
  animals = [
    (Kind.kid, 12, 2),
    (Kind.billy, 12, 5),
    (Kind.dog_fox, 12, 8),
    (Kind.stag, 13, 11),
  ].map(((kind, x, y)) => Animal {
    kind,
    at: Tile { x: tiles.Column(x), y: tiles.Row(y) },
    gaze: :west,
  })

  var state = Layout { animals }.begin()
  unpinned_or_pinned = each("", "1\t1\t1\t1")
  drawn = screen_after(unpinned_or_pinned, edit state, each(:ansi256, :ansi16)).map()
  styles = animals.map(animal => drawn[animal.at][0].style)
  expect state.eyes().size == 4
  expect styles.all(one => styles.count(other => other.color == one.color) == 1)
  expect styles.all(style => style.color != style.background)
}

test "the map shows every pair that shines and no other, by place, height and tint" {
  wander(u32(each(0..8)), (state, screen) => {
    expect screen.pairs_on_map() == Set.of(pairs_shining(state))
  })
}

test "the panel gives the chosen pair's page in words, colors and bearings" {
  wander(u32(each(0..8)), (state, screen) => {
    shining = pairs_shining(state)
    page = shining[state.chosen / 4 * 4..].first_items(4)
    expect screen.pairs_in_panel() == page.map(pair => (pair, pair == shining[state.chosen]))
  })
}

test "Tab reaches every pair, and a pin goes on the one that's marked" (seed: u32) {
  var state = Layout.crowded(seed).begin()
  shining = pairs_shining(state)
  for number, pair in shining {
    screen = screen_after("1", edit state)
    expect screen.pairs_in_panel().has((pair, true))
    expect screen.panel()
      .any(row => text_of(row).starts_with("Eyes, {number + 1} of {shining.size} "))
    expect state.pins.open.map(pin => pin.eyes.at)
      == shining[..number + 1].map(each_pair => each_pair.at)
    _ = screen_after("\t", edit state)
  }

  expect state.chosen == 0 and state.night.turn == 0
}
