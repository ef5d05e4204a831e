// The whole screen, set beside what the night's proved rules say can be seen.
import ./app { App }
import ./hill { Hill }
import ./night_fixtures { outpost }
import ./screen_fixtures { Cell, Layout, Screen, screen_after, text_of, tint_of, wander }
import ./species { Height, Kind, Tint }
import ./tiles { Tile }
import ./wildlife { Animal }

table height_drawn(glyphs: Str) -> Height? {
  ".." => :low
  "••" => :mid
  "°°" => :high
  else => none
}

// A pair of eyes, as the player reads it.
data Pair { at: Tile, height: Height, tint: Tint }

fn tint_of_all(cells: [Cell]) -> Tint {
  expect cells.all(cell => cell.style.color == cells[0].style.color)
  tint_of(cells[0].style.color) else panic("{text_of(cells)} has no eye's color")
}

fn Screen.pairs_on_map(self) -> Set<Pair> {
  Set.of(@map().filter_map((at, cells) => Pair {
    at,
    height: try height_drawn(text_of(cells)),
    tint: tint_of_all(cells),
  }))
}

// Follows directions such as ["3N", "12W"].
fn follow(from: Tile, legs: [Str]) -> Tile {
  var x = Int(from.x), y = Int(from.y)
  for leg in legs {
    steps = leg.first_bytes(leg.size - 1).to_int() else panic("{leg} has no number")
    match leg.last_bytes(1) {
      "N" => y -= steps
      "S" => y += steps
      "W" => x -= steps
      "E" => x += steps
      else => panic("{leg} has no direction")
    }
  }

  tiles.tile_at(x, y) else panic("the directions lead off the hill")
}

// Reads each row such as "> •• mid amber  3N 7W  goat?", and says whether it's the chosen one.
fn Screen.pairs_in_panel(self) -> List<(Pair, Bool)> {
  @panel().filter_map(row => {
    height = try height_drawn(text_of(row[2..4]))
    tint = tint_of_all(row[2..16])
    expect text_of(row[5..16]).trim() == "{height.name} {tint.name}"
    at = follow(@herder, text_of(row[16..23]).words().list())
    (Pair { at, height, tint }, row[0].glyph == '>')
  })
}

// Taken from the animals themselves, in the order that Tab goes through them.
fn pairs_shining(state: App) -> List<Pair> {
  state.eyes().map(eyes => {
    animal = state.night.wildlife.animals[eyes.id]
    Pair { at: animal.at, height: animal.kind.height, tint: animal.kind.tint }
  })
}

test "each kind's eyes have the field guide's height and tint, on the map and in the panel" {
  (kind, glyphs, words, tint) = each(
    (Kind.kid, "..", "low amber", Tint.amber),
    (Kind.nanny, "••", "mid amber", Tint.amber),
    (Kind.billy, "••", "mid green", Tint.green),
    (Kind.vixen, "..", "low amber", Tint.amber),
    (Kind.dog_fox, "..", "low red", Tint.red),
    (Kind.yearling, "••", "mid green", Tint.green),
    (Kind.hind, "°°", "high green", Tint.green),
    (Kind.stag, "°°", "high white", Tint.white),
    (Kind.wolf, "••", "mid amber", Tint.amber),
  )
  animal = Animal { kind, at: Tile { x: 12, y: 2 }, gaze: :west }
  var state =
    Layout { ground: Hill.bare(), herder: outpost, branches: [], animals: [animal] }.begin()
  screen = screen_after("", edit state)
  expect text_of(screen.rows[7][37..41]) == "[{glyphs}]"
    and tint_of_all(screen.rows[7][38..40]) == tint
  expect screen.panel()
    .any(row => text_of(row).words().list().join(" ") == "> {glyphs} {words} 3N 7E")
}

test "the map shows every pair that shines and no other, by place, height and tint" {
  wander(u32(each(0..16)), (state, screen) => {
    expect screen.pairs_on_map() == Set.of(pairs_shining(state))
  })
}

test "the panel gives the chosen pair's page in words, colors and bearings" {
  wander(u32(each(0..16)), (state, screen) => {
    shining = pairs_shining(state)
    page = shining[state.chosen / 4 * 4..].first_items(4)
    expect screen.pairs_in_panel() == page.map(pair => (pair, pair == shining[state.chosen]))
  })
}

test "Tab reaches every pair, and a pin goes on the one that's marked" (seed: u32) {
  var state = Layout.crowded(seed).begin()
  shining = pairs_shining(state)
  for number, pair in shining {
    screen = screen_after("1", edit state)
    expect screen.pairs_in_panel().has((pair, true))
    expect screen.panel()
      .any(row => text_of(row).starts_with("Eyes, {number + 1} of {shining.size} "))
    expect state.pins.open.map(pin => pin.eyes.at)
      == shining[..number + 1].map(each_pair => each_pair.at)
    _ = screen_after("\t", edit state)
  }

  expect state.chosen == 0 and state.night.turn == 0
}
