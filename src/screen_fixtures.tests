// Reads the whole screen back as a player would, and sets up nights that give it plenty to show.
import colors { ColorSupport }
import random
import extra/term_ui as ui
import extra/tui { Color, Display, Modes, Pane, Style }
import ./app { App }
import ./night_fixtures { Layout }
import ./species { Tint }
import ./tiles { Tile }
import ./view

pub data Cell { glyph: Char, style: Style }

// The smallest screen that the game allows. Its map is 25 tiles by 21, around the herder.
pub data Screen { rows: List<List<Cell>>, herder: Tile }

const map_rows = 21
const map_columns = 50

// Types these keys, and returns what a terminal with this palette shows afterward.
pub fn screen_after(keys: Str, edit state: App, palette: ColorSupport = :true_color) -> Screen {
  var session = ui.Session.new((80, 24))
  state.screen = :hillside
  session.advance(180ms * state.night.turn)  // Each turn catches the flames at another flicker.
  session.send_keys(keys)
  frame = session.render((edit provider) => with ui.View = edit provider {
    view.show(edit state, palette)
  })

  var display = Display.new(Modes { palette }), terminal = Pane.new(80, 24, 0)
  _ = terminal.push(display.draw(frame).bytes)
  rows = terminal.frame(0).runs().map(runs => {
    var cells =
      runs.flat_map(run => run.text.char_list().map(glyph => Cell { glyph, style: run.style }))
    cells.grow_to(80, Cell { glyph: ' ', style: Style {} })
    cells
  })

  Screen { rows, herder: state.night.herder }
}

pub fn text_of(cells: [Cell]) -> Text { cells.map(cell => "{cell.glyph}").join("") }

// The two cells of each tile that's in view.
pub fn Screen.map(self) -> Map<Tile, List<Cell>> {
  var drawn = Map<Tile, List<Cell>>()
  for row in 0..map_rows {
    for column in 0..map_columns by 2 {
      tile = tiles.tile_at(@herder.x + column / 2 - 12, @herder.y + row - 10) else continue
      drawn[tile] = copy @rows[row][column..column + 2]
    }
  }

  drawn
}

pub fn Screen.panel(self) -> List<List<Cell>> {
  @rows[..map_rows].map(row => copy row[map_columns + 1..])
}

// What anyone would call this color.
pub fn tint_of(color: Color) -> Tint? {
  :rgb(red, green, blue) = color else return none
  match (red, green, blue) {
    (220..=255, 220..=255, 220..=255) => :white
    (220..=255, 150..=210, 0..=90) => :amber
    (220..=255, 0..=90, 0..=90) => :red
    (0..=140, 220..=255, 0..=160) => :green
    else => none
  }
}

// Plays a crowded night with random keys until dawn, and shows `watch` the screen after each one.
pub fn wander(seed: u32, palette: ColorSupport = :true_color, watch: fn(App, Screen)) {
  var state = Layout.crowded(seed).begin(), rng = random.new(seed)
  at_dusk = screen_after("", edit state, palette)
  watch(state, at_dusk)
  loop {
    keys = rng.choice(["wwww", "aaaa", "ssss", "dddd", "c1", "x\t2", "c\t\t3", "c\t\t\t\t4", "u"])
      else panic("there are keys")
    for key in keys.chars {
      screen = screen_after("{key}", edit state, palette)
      if state.night.is_over() { return }
      watch(state, screen)
    }
  }
}
