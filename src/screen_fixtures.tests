// Reads the whole screen back as a player would.
import colors { ColorSupport }
import random
import extra/term_ui as ui
import extra/tui { Color, Display, Modes, Pane, Style }
import ./app { App }
import ./night_fixtures { Layout }
import ./species { Height, Tint }
import ./tiles { Tile }
import ./view

pub data Cell { glyph: Char, style: Style }

// On 80 by 24, the smallest screen that the game allows, the map is 25 tiles by 21, around the
// herder.
pub data Screen { rows: List<List<Cell>>, herder: Tile }

const map_rows = 21
const map_columns = 50

// A terminal that shows the game. Most tests need only `screen_after`.
pub type Window { session: ui.Session, palette: ColorSupport }

pub fn Window.new(size: (Int, Int) = (80, 24), palette: ColorSupport = :true_color) -> Window {
  Window { session: ui.Session.new(size), palette }
}

pub fn Window.resize(edit self, size: (Int, Int)) { @session.resize(size) }

pub fn Window.has_quit(self) -> Bool { @session.has_quit() }

// Types these keys, and returns what the terminal shows afterward.
pub fn Window.press(edit self, keys: Str, edit state: App) -> Screen {
  palette = @palette
  @session.advance(180ms * state.night.turn)  // Each turn catches the flames at another flicker.
  @session.send_keys(keys)
  frame = @session.render((edit provider) => with ui.View = edit provider {
    view.show(edit state, palette)
  })

  var display = Display.new(Modes { palette }), terminal = Pane.new(frame.columns, frame.rows, 0)
  _ = terminal.push(display.draw(frame).bytes)
  rows = terminal.frame(0).runs().map(runs => {
    var cells =
      runs.flat_map(run => run.text.char_list().map(glyph => Cell { glyph, style: run.style }))
    cells.grow_to(frame.columns, Cell { glyph: ' ', style: Style {} })
    cells
  })

  Screen { rows, herder: state.night.herder }
}

pub fn screen_after(keys: Str, edit state: App, palette: ColorSupport = :true_color) -> Screen {
  var window = Window.new(palette: palette)
  window.press(keys, edit state)
}

// A lone night on this hill, with the field guide closed.
pub fn out_on(hill_number: u32) -> App {
  var state = App.new(hill_number)
  state.screen = :hillside
  state
}

pub fn text_of(cells: [Cell]) -> Text { cells.map(cell => "{cell.glyph}").join("") }

// The same words, with one space between them.
pub fn squeezed(text: Str) -> Text { text.words().list().join(" ") }

// Just as it's drawn, but for the spaces at the end of each row.
pub fn Screen.text(self) -> Text { @rows.map(row => copy text_of(row).trim_end()).join("\n") }

// Each row, squeezed.
pub fn Screen.lines(self) -> List<Text> { @rows.map(row => squeezed(text_of(row))) }

// All the words, without their line breaks.
pub fn Screen.words(self) -> Text { squeezed(@text()) }

pub fn Screen.shows(self, text: Str) -> Bool { @lines().any(line => line.contains(text)) }

// The two cells of each tile that's in view.
pub fn Screen.map(self) -> Map<Tile, List<Cell>> {
  var drawn = Map<Tile, List<Cell>>()
  for row in 0..map_rows {
    for column in 0..map_columns by 2 {
      tile = tiles.tile_at(@herder.x + column / 2 - 12, @herder.y + row - 10) else continue
      drawn[tile] = copy @rows[row][column..column + 2]
    }
  }

  drawn
}

pub fn Screen.panel(self) -> List<List<Cell>> {
  @rows[..map_rows].map(row => copy row[map_columns + 1..])
}

// Each row of the panel, squeezed.
pub fn Screen.panel_lines(self) -> List<Text> { @panel().map(row => squeezed(text_of(row))) }

// What anyone would call this color.
fn tint_of(color: Color) -> Tint? {
  :rgb(red, green, blue) = color else return none
  match (red, green, blue) {
    (220..=255, 220..=255, 220..=255) => :white
    (220..=255, 150..=210, 0..=90) => :amber
    (220..=255, 0..=90, 0..=90) => :red
    (0..=140, 220..=255, 0..=160) => :green
    else => none
  }
}

pub table height_drawn(glyphs: Str) -> Height? {
  ".." => :low
  "••" => :mid
  "°°" => :high
  else => none
}

// A pair of eyes, as the player reads it.
pub data Pair { at: Tile, height: Height, tint: Tint }

pub fn tint_of_all(cells: [Cell]) -> Tint {
  expect cells.all(cell => cell.style.color == cells[0].style.color)
  tint_of(cells[0].style.color) else panic("{text_of(cells)} has no eye's color")
}

pub fn Screen.pairs_on_map(self) -> Set<Pair> {
  Set.of(@map().filter_map((at, cells) => Pair {
    at,
    height: try height_drawn(text_of(cells)),
    tint: tint_of_all(cells),
  }))
}

// Follows directions such as ["3N", "12W"].
pub fn follow(from: Tile, legs: [Str]) -> Tile {
  var x = Int(from.x), y = Int(from.y)
  for leg in legs {
    steps = leg.first_bytes(leg.size - 1).to_int() else panic("{leg} has no number")
    match leg.last_bytes(1) {
      "N" => y -= steps
      "S" => y += steps
      "W" => x -= steps
      "E" => x += steps
      else => panic("{leg} has no direction")
    }
  }

  tiles.tile_at(x, y) else panic("the directions lead off the hill")
}

// The pair that the map shows at a place such as "5N 8W".
pub fn Screen.pair_at(self, way: Str) -> (Height, Tint)? {
  at = follow(@herder, way.words().list())
  pair = try @pairs_on_map().keys().first_where(one => one.at == at)
  (pair.height, pair.tint)
}

// Plays a crowded night with random keys until dawn, and shows `watch` the screen after each one.
pub fn wander(seed: u32, palette: ColorSupport = :true_color, watch: fn(App, Screen)) {
  var state = Layout.crowded(seed).begin(), rng = random.new(seed)
  at_dusk = screen_after("", edit state, palette)
  watch(state, at_dusk)
  loop {
    keys = rng.choice(["wwww", "aaaa", "ssss", "dddd", "c1", "x\t2", "c\t\t3", "c\t\t\t\t4", "u"])
      else panic("there are keys")
    for key in keys.chars {
      screen = screen_after("{key}", edit state, palette)
      if state.night.is_over() { return }
      watch(state, screen)
    }
  }
}
