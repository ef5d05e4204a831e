// The whole screen, set beside what the night's proved rules say can be seen.
import colors { ColorSupport }
import random
import extra/tui { Color }
import ./app { App }
import ./hardship { Hardship }
import ./hill { hearth }
import ./night { Night }
import ./paint
import ./night_fixtures { Layout, boulders_at, east_of_outpost, far_goat, far_wolf, outpost }
import ./screen_fixtures { Cell, Screen, out_on, screen_after, text_of, tint_of, wander }
import ./species { Height, Kind, Species, Tint }
import ./tiles { Direction, Tile, all_tiles }
import ./wildlife { Animal, Status }

table height_drawn(glyphs: Str) -> Height? {
  ".." => :low
  "••" => :mid
  "°°" => :high
  else => none
}

// A pair of eyes, as the player reads it.
data Pair { at: Tile, height: Height, tint: Tint }

fn tint_of_all(cells: [Cell]) -> Tint {
  expect cells.all(cell => cell.style.color == cells[0].style.color)
  tint_of(cells[0].style.color) else panic("{text_of(cells)} has no eye's color")
}

fn Screen.pairs_on_map(self) -> Set<Pair> {
  Set.of(@map().filter_map((at, cells) => Pair {
    at,
    height: try height_drawn(text_of(cells)),
    tint: tint_of_all(cells),
  }))
}

// Follows directions such as ["3N", "12W"].
fn follow(from: Tile, legs: [Str]) -> Tile {
  var x = Int(from.x), y = Int(from.y)
  for leg in legs {
    steps = leg.first_bytes(leg.size - 1).to_int() else panic("{leg} has no number")
    match leg.last_bytes(1) {
      "N" => y -= steps
      "S" => y += steps
      "W" => x -= steps
      "E" => x += steps
      else => panic("{leg} has no direction")
    }
  }

  tiles.tile_at(x, y) else panic("the directions lead off the hill")
}

// Reads each row such as "> •• mid amber  3N 7W  goat?", and says whether it's the chosen one.
fn Screen.pairs_in_panel(self) -> List<(Pair, Bool)> {
  @panel().filter_map(row => {
    height = try height_drawn(text_of(row[2..4]))
    tint = tint_of_all(row[2..16])
    expect text_of(row[5..16]).trim() == "{height.name} {tint.name}"
    at = follow(@herder, text_of(row[16..23]).words().list())
    (Pair { at, height, tint }, row[0].glyph == '>')
  })
}

// Taken from the animals themselves, in the order that Tab goes through them.
fn pairs_shining(state: App) -> List<Pair> {
  state.eyes().map(eyes => {
    animal = state.night.wildlife.animals[eyes.id]
    Pair { at: animal.at, height: animal.kind.height, tint: animal.kind.tint }
  })
}

test "each kind's eyes have the field guide's height and tint, on the map and in the panel" {
  (kind, glyphs, words, tint) = each(
    (Kind.kid, "..", "low amber", Tint.amber),
    (Kind.nanny, "••", "mid amber", Tint.amber),
    (Kind.billy, "••", "mid green", Tint.green),
    (Kind.vixen, "..", "low amber", Tint.amber),
    (Kind.dog_fox, "..", "low red", Tint.red),
    (Kind.yearling, "••", "mid green", Tint.green),
    (Kind.hind, "°°", "high green", Tint.green),
    (Kind.stag, "°°", "high white", Tint.white),
    (Kind.wolf, "••", "mid amber", Tint.amber),
  )
  animal = Animal { kind, at: Tile { x: 12, y: 2 }, gaze: :west }
  var state = Layout { animals: [animal] }.begin()
  screen = screen_after("", edit state)
  expect text_of(screen.rows[7][37..41]) == "[{glyphs}]"
    and tint_of_all(screen.rows[7][38..40]) == tint
  expect screen.panel_lines().has("> {glyphs} {words} 3N 7E")
}

test "the four tints differ with 256 colors and with 16, from each other and from what's behind" {
  animals = [
    (Kind.kid, 12, 2),
    (Kind.billy, 12, 5),
    (Kind.dog_fox, 12, 8),
    (Kind.stag, 13, 11),
  ].map(((kind, x, y)) => Animal {
    kind,
    at: Tile { x: tiles.Column(x), y: tiles.Row(y) },
    gaze: :west,
  })

  var state = Layout { animals }.begin()
  unpinned_or_pinned = each("", "1\t1\t1\t1")
  drawn = screen_after(unpinned_or_pinned, edit state, each(:ansi256, :ansi16)).map()
  styles = animals.map(animal => drawn[animal.at][0].style)
  expect state.eyes().size == 4
  expect styles.all(one => styles.count(other => other.color == one.color) == 1)
  expect styles.all(style => style.color != style.background)
}

test "the map shows every pair that shines and no other, by place, height and tint" {
  wander(u32(each(0..8)), (state, screen) => {
    expect screen.pairs_on_map() == Set.of(pairs_shining(state))
  })
}

test "the panel gives the chosen pair's page in words, colors and bearings" {
  wander(u32(each(0..8)), (state, screen) => {
    shining = pairs_shining(state)
    page = shining[state.chosen / 4 * 4..].first_items(4)
    expect screen.pairs_in_panel() == page.map(pair => (pair, pair == shining[state.chosen]))
  })
}

test "Tab reaches every pair, and a pin goes on the one that's marked" (seed: u32) {
  var state = Layout.crowded(seed).begin()
  shining = pairs_shining(state)
  for number, pair in shining {
    screen = screen_after("1", edit state)
    expect screen.pairs_in_panel().has((pair, true))
    expect screen.panel()
      .any(row => text_of(row).starts_with("Eyes, {number + 1} of {shining.size} "))
    expect state.pins.open.map(pin => pin.eyes.at)
      == shining[..number + 1].map(each_pair => each_pair.at)
    _ = screen_after("\t", edit state)
  }

  expect state.chosen == 0 and state.night.turn == 0
}

// The pair that the map shows at a place such as "5N 8W".
fn Screen.pair_at(self, way: Str) -> (Height, Tint)? {
  at = follow(@herder, way.words().list())
  pair = try @pairs_on_map().keys().first_where(one => one.at == at)
  (pair.height, pair.tint)
}

test "a sharp whistle tells a deer from the billy beside it, 9 tiles off" {
  var state = out_on(29)
  called = screen_after("ddddc", edit state)
  expect called.pair_at("9S") == (:mid, :green) and called.pair_at("9S 1E") == (:mid, :green)
  whistled = screen_after("x", edit state)
  expect whistled.pair_at("9S") is none and whistled.pair_at("9S 1E") == (:mid, :green)
}

test "it sends off deer that are as far away as eyes shine" {
  var state = out_on(14)
  called = screen_after("awwwwwc", edit state)
  expect called.pair_at("5N 8W") == (:high, :green) and called.pair_at("10N") == (:mid, :green)
  whistled = screen_after("x", edit state)
  expect whistled.pair_at("5N 8W") is none and whistled.pair_at("10N") is none
}

// The lit ground, worked out afresh from the fuel that's left.
fn lit_ground(night: Night) -> Set<Tile> {
  (stick, fire) = (night.flames.stick, night.flames.fire)
  stick_glow = [0, 20, 55].count(turns => stick > turns)
  fire_glow = 1 + [0, 50, 120].count(turns => fire > turns)
  Set.of(all_tiles.filter(tile => {
    is_by_stick = stick > 0 and distance(tile, night.herder) < F64(stick_glow) + 0.5
    distance(tile, hearth) < F64(fire_glow) + 0.5
      or (is_by_stick and not night.ground.hides(night.herder, tile))
  }))
}

fn distance(one: Tile, other: Tile) -> F64 {
  (F64(one.x - other.x).powi(2) + F64(one.y - other.y).powi(2)).sqrt()
}

// Whether the herder, a pin or a pair of eyes is drawn over this tile.
fn is_marked(tile: Tile, state: App) -> Bool {
  tile == state.night.herder
    or state.pins.open.any(pin => pin.eyes.at == tile)
    or state.night.sightings().any(eyes => eyes.at == tile)
}

// The cells that the map has at a place such as "5N 8W".
fn Screen.cells_at(self, way: Str) -> List<Cell> { @map()[follow(@herder, way.words().list())] }

fn has_light_mark(cells: [Cell]) -> Bool { cells.any(cell => cell.glyph == '`') }

test "with 16 colors or none, a mark shows where the light ends" {
  var state = out_on(42)
  palette: ColorSupport = each(:ansi16, :no_color)
  long = screen_after("ssssss", edit state, palette)

  // The fire lights 7N 2E, and 3W is in a juniper's shadow.
  expect ["3S", "7N 2E"].all(way => has_light_mark(long.cells_at(way)))
  expect not ["4S", "3W"].any(way => has_light_mark(long.cells_at(way)))

  half = screen_after(" ".repeat(49), edit state, palette)
  expect state.night.flames.stick == 55
  expect has_light_mark(half.cells_at("2S")) and not has_light_mark(half.cells_at("3S"))
}

test "with 256 colors, the glow ends where the light does, and there's no mark" {
  var state = out_on(42)
  screen = screen_after("ssssss", edit state, :ansi256)
  expect screen.cells_at("3S")[0].style.background != screen.cells_at("4S")[0].style.background
  expect not ["3S", "4S"].any(way => has_light_mark(screen.cells_at(way)))
}

test "with 256 colors or more, lit ground never has a background that the dark has" {
  var in_light = List<Color>(), in_dark = List<Color>()
  wander(u32(each(0..4)), each(:true_color, :ansi256), (state, screen) => {
    lit = lit_ground(state.night)
    for tile, cells in screen.map() {
      if is_marked(tile, state) { continue }
      for cell in cells.filter(cell => cell.glyph is not '[' | ']') {
        edit seen = if lit.has(tile) { in_light } else { in_dark }
        _ = seen.push_unique(cell.style.background)
      }
    }
  })

  expect not in_light.is_empty() and in_dark.size == 1 and not in_light.has(in_dark[0])
}

fn expect_mark_on_lit_ground(state: App, screen: Screen, palette: ColorSupport) {
  (night, lit) = (state.night, lit_ground(state.night))
  for tile, cells in screen.map() {
    is_bare = night.ground.is_open(tile)
      and not night.fallen_branches.has(tile)
      and not night.wildlife.is_occupied(tile)
      and not is_marked(tile, state)
    has_no_glow = palette is not :true_color | :ansi256
    expect has_light_mark(cells) == (has_no_glow and is_bare and lit.has(tile))
    if palette is :ansi16 and cells.first_where(cell => cell.glyph == '`') is some(mark) {
      expect mark.style.color != mark.style.background
    }
  }
}

test "where there's no glow, all bare ground in the light has the mark, and nothing else does" {
  palette = each(ColorSupport.all)
  wander(
    u32(each(0..4)),
    palette,
    (state, screen) => expect_mark_on_lit_ground(state, screen, palette),
  )
}

test "that goes for the hill's edge, and for a tile that's half under a bracket" {
  (x, y) = each((1, 0), (9, 0), (1, 5), (9, 5))
  herder = Tile { x: 5, y: tiles.Row(y) }
  at = Tile { ..herder, x: tiles.Column(x) }
  wolf = Animal { kind: :wolf, at, gaze: at.direction_to(herder) }
  var state = Layout { animals: [wolf], herder }.begin()
  palette = each(ColorSupport.all)
  screen = screen_after("", edit state, palette)
  expect screen.shows("[••]")
  expect_mark_on_lit_ground(state, screen, palette)
  if y == 0 { expect text_of(screen.cells_at("1E")).contains("~") }
}

test "dawn's map has the same shapes on every terminal" {
  var state = Layout.crowded(u32(each(0..4))).begin()
  _ = screen_after(".".repeat(180), edit state)
  shapes = ColorSupport.all.map(palette => screen_after("", edit state, palette).rows.map(text_of))
  expect state.night.is_over() and shapes.all(rows => rows == shapes[0])
}

test "ground that has never been lit is blank, and the rest shows what's really there" {
  var ever_lit = Set<Tile>()
  wander(u32(each(0..8)), (state, screen) => {
    (night, lit) = (state.night, lit_ground(state.night))
    ever_lit.add_all(lit)
    chosen = state.chosen_eyes()
    for tile, cells in screen.map() {
      if is_marked(tile, state) { continue }
      expect cells.any(cell => cell.style.background != paint.dark.on(paint.dark).background)
        == lit.has(tile)

      // The brackets round the chosen eyes take half of the tile on each side.
      drawn = text_of(cells)
      is_bracketed =
        chosen is some(eyes) and eyes.at.y == tile.y and (eyes.at.x - tile.x).abs() == 1
      if not ever_lit.has(tile) {
        expect drawn == "  " or (is_bracketed and drawn is " [" | "] ")
      } else if not is_bracketed and not (lit.has(tile) and night.wildlife.is_occupied(tile)) {
        expect (drawn == "▟▙") == (night.ground.obstacles.get(tile) == :boulder)
        expect (drawn == "♣♣") == (night.ground.obstacles.get(tile) == :juniper)
        expect (drawn == "-<") == night.fallen_branches.has(tile)
      }
    }
  })
}

test "each animal in the light is drawn on its own tile as what it is, and each pin on its spot" {
  wander(u32(each(0..8)), (state, screen) => {
    (night, lit) = (state.night, lit_ground(state.night))
    for tile, cells in screen.map() {
      if tile == night.herder {
        expect cells[0].glyph == '@'
        continue
      }

      body = night.wildlife.animals.first_where(
        animal => animal.is_present() and animal.at == tile and lit.has(tile)
      )
      is_shining = night.sightings().any(eyes => eyes.at == tile)
      pin = state.pins.open.first_where(one => one.eyes.at == tile and not is_shining)
      drawn = text_of(cells).lower_ascii()
      letters =
        "{drawn.chars.filter(glyph => glyph is 'a'..='z' | '?').map(glyph => "{glyph}").join("")}"
      expect letters
        == if body is some(animal) {
          "{animal.kind.species.name.first_bytes(1)}"
        } else {
          pin.map(one => "{one.guess.name.first_bytes(1)}?") else ""
        }
    }
  })
}

test "an animal in the light shows which way it faces" {
  (gaze, drawn) = each(
    (Direction.north, "G^"),
    (Direction.east, "G›"),
    (Direction.south, "G¸"),
    (Direction.west, "‹G"),
  )
  goat = Animal { ..east_of_outpost(:nanny, 2), gaze }
  var state = Layout { animals: [goat] }.begin()
  expect text_of(screen_after("", edit state).map()[goat.at]) == drawn
}

test "dawn shows every animal in view, lit or not" {
  var state = Layout.crowded(u32(each(0..4))).begin()
  screen = screen_after(".".repeat(180), edit state)
  expect state.night.is_over()
  for tile, cells in screen.map() {
    has_body = cells.any(cell => cell.glyph.lower_ascii() is 'g' | 'f' | 'd' | 'w')
    if tile != state.night.herder { expect has_body == state.night.wildlife.is_occupied(tile) }
  }
}

test "the panel gives the true fuel, flock, wolf and way to each pin" {
  wander(u32(each(0..8)), (state, screen) => {
    (night, all) = (state.night, state.night.wildlife)
    rows = screen.panel_lines()
    expect rows[0].starts_with("Stick") and rows[0].ends_with(" {night.flames.stick}")
    expect rows[1].starts_with("Fire") and rows[1].ends_with(" {night.flames.fire}")
    expect rows[2].count("-<") == night.flames.branches
    expect follow(night.herder, rows[3].words().list()[1..]) == hearth
    expect rows[4] == "Goats {all.count_goats(:home)} home, {all.count_goats(:following)} following"
    expect rows[5].starts_with("{all.count_goats(:loose)} astray")
    expect rows[5].ends_with(", {all.count_goats(:taken)} taken") == (all.count_goats(:taken) > 0)
    expect rows[6] == match night.hunger {
      0..70 => "Wolf quiet"
      70..105 => "Wolf hunting, strikes in {105 - night.hunger}"
      else => "Wolf ready to strike"
    }

    for number, pin in state.pins.open.last_items(4) {
      listed = rows[16 + number].words().list()
      expect listed[0] == "{pin.guess.name}?"
      expect follow(night.herder, listed[1..].filter(leg => leg != "here")) == pin.eyes.at
    }
  })
}

test "on the night of hunger, the panel counts down to the strike from turn 30" {
  var state = Layout { animals: [far_wolf], hardship: :hunger }.begin()
  expect screen_after(" ".repeat(29), edit state).panel_lines().has("Wolf quiet")
  expect screen_after(" ", edit state).panel_lines().has("Wolf hunting, strikes in 35")
  expect state.news.contains("The wolf howls")
  expect screen_after(" ".repeat(35), edit state).panel_lines().has("Wolf ready to strike")
}

test "once the night is over, the wolf is quiet" {
  var state = out_on(29)
  expect screen_after(" ".repeat(179), edit state).panel_lines().has("Wolf hunting, strikes in 32")
  expect screen_after(" ", edit state).panel_lines().has("Wolf quiet")
}

test "so is one that was ready to strike, at a goat that it couldn't reach" {
  var state = Layout { animals: [far_wolf], ground: boulders_at(far_goat.at.neighbors()) }.begin()
  expect screen_after(" ".repeat(179), edit state).panel_lines().has("Wolf ready to strike")
  expect screen_after(" ", edit state).panel_lines().has("Wolf quiet")
}

test "the guide says how far a call carries tonight" {
  tonight = each(Hardship.all)
  var state = Layout { hardship: tonight }.begin()
  carries = if tonight is :wind { 10 } else { 16 }
  expect screen_after("?", edit state)
    .shows("A call carries {carries} tiles, and a sharp whistle 10.")
}

fn panel_at_dawn(take state: App) -> List<Text> {
  screen_after(" ".repeat(180), edit state).panel_lines()
}

test "a stag that's pinned three times as it ambles shows three pins, and counts once" {
  var state = out_on(55)
  expect screen_after("aaaac3    3  3", edit state).panel_lines()[15..19]
    == ["3 pins (u: pull up last)", "deer? 6N 5W", "deer? 5N 5W", "deer? 4N 5W"]
  expect panel_at_dawn(state).has("1 of 1 guesses right")
}

test "a wrong pin spoils its animal unless it's pulled up or replaced, and two animals are two" {
  (hill, keys, score) = each(
    (55, "aaaac3    1  3", "0 of 1"),
    (55, "aaaac3    3  1u", "1 of 1"),
    (55, "aaaac3    13  3", "1 of 1"),
    (29, "ddddc3\t1", "2 of 2"),
  )
  var state = out_on(u32(hill))
  _ = screen_after(keys, edit state)
  expect panel_at_dawn(state).has("{score} guesses right")
}

test "dawn counts each pinned animal once, as right only if all of its pins are" (seed: u32) {
  var state = Layout.crowded(seed).begin(), rng = random.new(seed)

  // Most guesses are right, so that an animal with several pins can go either way.
  for _ in 0..30 {
    for eyes in state.eyes() {
      truth = state.night.wildlife.animals[eyes.id].kind.species
      state.pin(if rng.chance(0.8) { truth } else { Species.all[rng.below(4)] })
      if rng.chance(0.1) { state.pull_pin() }
      state.choose_next()
    }

    state.act(if rng.chance(0.3) { :whistle(:call) } else { :walk(Direction.all[rng.below(4)]) })
  }

  while not state.night.is_over() { state.act(:wait) }
  var pinned = 0, right = 0
  for id, animal in state.night.wildlife.animals {
    pins = (state.pins.open + state.pins.settled).filter(pin => pin.eyes.id == id)
    if pins.is_empty() { continue }
    pinned += 1
    if pins.all(pin => pin.guess == animal.kind.species) { right += 1 }
  }

  expect screen_after("", edit state).panel_lines().has("{right} of {pinned} guesses right")
}

// All the news that the footer gives, pressing Enter for as long as it offers more.
fn read_news(take state: App) -> Text {
  var lines = List<Text>(), keys = ""
  loop {
    footer = screen_after(keys, edit state).rows[21..].map(row => copy text_of(row).trim())
    has_more = footer[2] == "Enter: more"
    lines += footer.filter(line => line != "Enter: more" and not line.starts_with("←↑↓→"))
    if not has_more { return lines.join(" ").trim().replace("- ", "-") }
    keys = "\r"
  }
}

test "the end of an eventful turn's news can be read" {
  flock = [(9, 4), (9, 5), (9, 6), (8, 3), (8, 7)].map(((x, y)) => Animal {
    kind: :nanny,
    at: Tile { x: tiles.Column(x), y: tiles.Row(y) },
    gaze: :west,
  })

  var state = Layout { animals: flock }.begin()
  _ = screen_after("1\t2\t3\t4d", edit state)
  expect state.pins.settled.size == 4 and state.news.size > 3 * 78
  expect read_news(state) == state.news
}

test "so can all the news, however many pins a turn settles, and at dawn too" (seed: u32) {
  var rng = random.new(seed)
  next_step = Tile { x: outpost.x + 1, y: outpost.y }
  just_ahead =
    all_tiles.filter(tile => tile.is_within(3, next_step) and not tile.is_within(3, outpost))
  animals = rng.sample(just_ahead, rng.between(3, 7)).map(at => Animal {
    kind: Kind.all[rng.below(Kind.all.size)],
    at,
    gaze: at.direction_to(outpost),
  })

  var state = Layout { animals }.begin()
  for _ in state.eyes() { _ = screen_after("{rng.between(1, 4)}\t", edit state) }
  for keys in ["d", "d", "c", "d", ".".repeat(180)] {
    _ = screen_after(keys, edit state)
    expect read_news(state) == state.news
  }
}

test "when the last goat comes home, the news ends by whether the wolf took any" {
  (other_goat, ending) = each(
    (Status.home, "Every goat is home. You mend the hurdle, and sleep until dawn."),
    (Status.taken, "There are no more goats to find. At dawn you count them, and count again."),
  )
  animals = [
    Animal { kind: :kid, at: Tile { ..hearth, x: hearth.x - 2 }, status: other_goat },
    Animal { kind: :nanny, at: Tile { ..hearth, x: hearth.x + 3 } },
  ]
  var state = Layout { animals, has_far_goat: false }.begin()
  _ = screen_after(" ", edit state)
  expect state.night.is_over() and read_news(state) == "A nanny settles by the fire. {ending}"
}
