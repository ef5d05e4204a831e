// The light, the ground and the animals on the map, set beside what's really there.
import colors { ColorSupport }
import extra/tui { Color }
import ./app { App }
import ./hill { hearth }
import ./night { Night }
import ./night_fixtures { Layout, east_of_outpost }
import ./paint
import ./screen_fixtures { Cell, Screen, follow, out_on, screen_after, text_of, wander }
import ./tiles { Direction, Tile, all_tiles }
import ./wildlife { Animal }

// The lit ground, worked out afresh from the fuel that's left.
fn lit_ground(night: Night) -> Set<Tile> {
  (stick, fire) = (night.flames.stick, night.flames.fire)
  stick_glow = [0, 20, 55].count(turns => stick > turns)
  fire_glow = 1 + [0, 50, 120].count(turns => fire > turns)
  Set.of(all_tiles.filter(tile => {
    is_by_stick = stick > 0 and distance(tile, night.herder) < F64(stick_glow) + 0.5
    distance(tile, hearth) < F64(fire_glow) + 0.5
      or (is_by_stick and not night.ground.hides(night.herder, tile))
  }))
}

fn distance(one: Tile, other: Tile) -> F64 {
  (F64(one.x - other.x).powi(2) + F64(one.y - other.y).powi(2)).sqrt()
}

// Whether the herder, a pin or a pair of eyes is drawn over this tile.
fn is_marked(tile: Tile, state: App) -> Bool {
  tile == state.night.herder
    or state.pins.open.any(pin => pin.eyes.at == tile)
    or state.night.sightings().any(eyes => eyes.at == tile)
}

// The cells that the map has at a place such as "5N 8W".
fn Screen.cells_at(self, way: Str) -> List<Cell> { @map()[follow(@herder, way.words().list())] }

fn has_light_mark(cells: [Cell]) -> Bool { cells.any(cell => cell.glyph == '`') }

fn expect_mark_on_lit_ground(state: App, screen: Screen, palette: ColorSupport) {
  (night, lit) = (state.night, lit_ground(state.night))
  for tile, cells in screen.map() {
    is_bare = night.ground.is_open(tile)
      and not night.fallen_branches.has(tile)
      and not night.wildlife.is_occupied(tile)
      and not is_marked(tile, state)
    has_no_glow = palette is not :true_color | :ansi256
    expect has_light_mark(cells) == (has_no_glow and is_bare and lit.has(tile))
    if palette is :ansi16 and cells.first_where(cell => cell.glyph == '`') is some(mark) {
      expect mark.style.color != mark.style.background
    }
  }
}

test "with 16 colors or none, a mark shows where the light ends" {
  var state = out_on(42)
  palette: ColorSupport = each(:ansi16, :no_color)
  long = screen_after("ssssss", edit state, palette)

  // The fire lights 7N 2E, and 3W is in a juniper's shadow.
  expect ["3S", "7N 2E"].all(way => has_light_mark(long.cells_at(way)))
  expect not ["4S", "3W"].any(way => has_light_mark(long.cells_at(way)))

  half = screen_after(" ".repeat(49), edit state, palette)
  expect state.night.flames.stick == 55
  expect has_light_mark(half.cells_at("2S")) and not has_light_mark(half.cells_at("3S"))
}

test "with 256 colors, the glow ends where the light does, and there's no mark" {
  var state = out_on(42)
  screen = screen_after("ssssss", edit state, :ansi256)
  expect screen.cells_at("3S")[0].style.background != screen.cells_at("4S")[0].style.background
  expect not ["3S", "4S"].any(way => has_light_mark(screen.cells_at(way)))
}

test "with 256 colors or more, lit ground never has a background that the dark has" {
  var in_light = List<Color>(), in_dark = List<Color>()
  wander(u32(each(0..4)), each(:true_color, :ansi256), (state, screen) => {
    lit = lit_ground(state.night)
    for tile, cells in screen.map() {
      if is_marked(tile, state) { continue }
      for cell in cells.filter(cell => cell.glyph is not '[' | ']') {
        edit seen = if lit.has(tile) { in_light } else { in_dark }
        _ = seen.push_unique(cell.style.background)
      }
    }
  })

  expect not in_light.is_empty() and in_dark.size == 1 and not in_light.has(in_dark[0])
}

test "where there's no glow, all bare ground in the light has the mark, and nothing else does" {
  palette = each(ColorSupport.all)
  wander(
    u32(each(0..4)),
    palette,
    (state, screen) => expect_mark_on_lit_ground(state, screen, palette),
  )
}

test "the light's mark shows at the hill's edge, and on a tile that's half under a bracket" {
  (x, y) = each((1, 0), (9, 0), (1, 5), (9, 5))
  herder = Tile { x: 5, y: tiles.Row(y) }
  at = Tile { ..herder, x: tiles.Column(x) }
  wolf = Animal { kind: :wolf, at, gaze: at.direction_to(herder) }
  var state = Layout { animals: [wolf], herder }.begin()
  palette = each(ColorSupport.all)
  screen = screen_after("", edit state, palette)
  expect screen.shows("[••]")
  expect_mark_on_lit_ground(state, screen, palette)
  if y == 0 { expect text_of(screen.cells_at("1E")).contains("~") }
}

test "dawn's map has the same shapes on every terminal" {
  var state = Layout.crowded(u32(each(0..4))).begin()
  _ = screen_after(".".repeat(180), edit state)
  shapes = ColorSupport.all.map(palette => screen_after("", edit state, palette).rows.map(text_of))
  expect state.night.is_over() and shapes.all(rows => rows == shapes[0])
}

test "ground that has never been lit is blank, and the rest shows what's really there" {
  var ever_lit = Set<Tile>()
  wander(u32(each(0..8)), (state, screen) => {
    (night, lit) = (state.night, lit_ground(state.night))
    ever_lit.add_all(lit)
    chosen = state.chosen_eyes()
    for tile, cells in screen.map() {
      if is_marked(tile, state) { continue }
      expect cells.any(cell => cell.style.background != paint.dark.on(paint.dark).background)
        == lit.has(tile)

      // The brackets round the chosen eyes take half of the tile on each side.
      drawn = text_of(cells)
      is_bracketed =
        chosen is some(eyes) and eyes.at.y == tile.y and (eyes.at.x - tile.x).abs() == 1
      if not ever_lit.has(tile) {
        expect drawn == "  " or (is_bracketed and drawn is " [" | "] ")
      } else if not is_bracketed and not (lit.has(tile) and night.wildlife.is_occupied(tile)) {
        expect (drawn == "▟▙") == (night.ground.obstacles.get(tile) == :boulder)
        expect (drawn == "♣♣") == (night.ground.obstacles.get(tile) == :juniper)
        expect (drawn == "-<") == night.fallen_branches.has(tile)
      }
    }
  })
}

test "each animal in the light is drawn on its own tile as what it is, and each pin on its spot" {
  wander(u32(each(0..8)), (state, screen) => {
    (night, lit) = (state.night, lit_ground(state.night))
    for tile, cells in screen.map() {
      if tile == night.herder {
        expect cells[0].glyph == '@'
        continue
      }

      body = night.wildlife.animals.first_where(
        animal => animal.is_present() and animal.at == tile and lit.has(tile)
      )
      is_shining = night.sightings().any(eyes => eyes.at == tile)
      pin = state.pins.open.first_where(one => one.eyes.at == tile and not is_shining)
      drawn = text_of(cells).lower_ascii()
      letters =
        "{drawn.chars.filter(glyph => glyph is 'a'..='z' | '?').map(glyph => "{glyph}").join("")}"
      expect letters
        == if body is some(animal) {
          "{animal.kind.species.name.first_bytes(1)}"
        } else {
          pin.map(one => "{one.guess.name.first_bytes(1)}?") else ""
        }
    }
  })
}

test "an animal in the light shows which way it faces" {
  (gaze, drawn) = each(
    (Direction.north, "G^"),
    (Direction.east, "G›"),
    (Direction.south, "G¸"),
    (Direction.west, "‹G"),
  )
  goat = Animal { ..east_of_outpost(:nanny, 2), gaze }
  var state = Layout { animals: [goat] }.begin()
  expect text_of(screen_after("", edit state).map()[goat.at]) == drawn
}

test "dawn shows every animal in view, lit or not" {
  var state = Layout.crowded(u32(each(0..4))).begin()
  screen = screen_after(".".repeat(180), edit state)
  expect state.night.is_over()
  for tile, cells in screen.map() {
    has_body = cells.any(cell => cell.glyph.lower_ascii() is 'g' | 'f' | 'd' | 'w')
    if tile != state.night.herder { expect has_body == state.night.wildlife.is_occupied(tile) }
  }
}
