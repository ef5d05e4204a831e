// Reads the whole screen back as a player would, and sets up nights that give it plenty to show.
import colors { ColorSupport }
import random
import extra/term_ui as ui
import extra/tui { Color, Display, Modes, Pane, Style }
import ./app { App }
import ./hardship { Hardship }
import ./hill { Hill }
import ./night { Night }
import ./night_fixtures { far_goat, outpost }
import ./species { Kind, Tint }
import ./tiles { Direction, Tile, all_tiles }
import ./view
import ./wildlife { Animal, Wildlife }

pub data Cell { glyph: Char, style: Style }

// The smallest screen that the game allows. Its map is 25 tiles by 21, around the herder.
pub data Screen { rows: List<List<Cell>>, herder: Tile }

const map_rows = 21
const map_columns = 50

// Types these keys, and returns what a terminal with this palette shows afterward.
pub fn screen_after(keys: Str, edit state: App, palette: ColorSupport = :true_color) -> Screen {
  var session = ui.Session.new((80, 24))
  state.screen = :hillside
  session.advance(180ms * state.night.turn)  // Each turn catches the flames at another flicker.
  session.send_keys(keys)
  frame = session.render((edit provider) => with ui.View = edit provider {
    view.show(edit state, palette)
  })

  var display = Display.new(Modes { palette }), terminal = Pane.new(80, 24, 0)
  _ = terminal.push(display.draw(frame).bytes)
  rows = terminal.frame(0).runs().map(runs => {
    var cells =
      runs.flat_map(run => run.text.char_list().map(glyph => Cell { glyph, style: run.style }))
    cells.grow_to(80, Cell { glyph: ' ', style: Style {} })
    cells
  })

  Screen { rows, herder: state.night.herder }
}

pub fn text_of(cells: [Cell]) -> Text { cells.map(cell => "{cell.glyph}").join("") }

// The two cells of each tile that's in view.
pub fn Screen.map(self) -> Map<Tile, List<Cell>> {
  var drawn = Map<Tile, List<Cell>>()
  for row in 0..map_rows {
    for column in 0..map_columns by 2 {
      tile = tiles.tile_at(@herder.x + column / 2 - 12, @herder.y + row - 10) else continue
      drawn[tile] = copy @rows[row][column..column + 2]
    }
  }

  drawn
}

pub fn Screen.panel(self) -> List<List<Cell>> {
  @rows[..map_rows].map(row => copy row[map_columns + 1..])
}

// What anyone would call this color.
pub fn tint_of(color: Color) -> Tint? {
  :rgb(red, green, blue) = color else return none
  match (red, green, blue) {
    (220..=255, 220..=255, 220..=255) => :white
    (220..=255, 150..=210, 0..=90) => :amber
    (220..=255, 0..=90, 0..=90) => :red
    (0..=140, 220..=255, 0..=160) => :green
    else => none
  }
}

// Where everything is at the start of a night, for a test to rearrange.
pub data Layout { ground: Hill, herder: Tile, branches: List<Tile>, animals: List<Animal> }

pub fn Layout.bare(animals: [Animal]) -> Layout {
  Layout { ground: Hill.bare(), herder: outpost, branches: [], animals: copy animals }
}

// A generated hill with branches and animals of every kind all round the herder. Half of the
// animals are looking that way.
pub fn Layout.crowded(seed: u32) -> Layout {
  var rng = random.new(seed)
  ground = Hill.generate(edit rng)
  herder = rng.choice(ground.open_ring(0, 20)) else panic("the clearing is open")
  near = all_tiles.filter(
    tile => ground.is_open(tile)
      and tile.is_within(12, herder)
      and tile != herder
      and tile != far_goat.at
  )

  var animals = List<Animal>()
  for number, at in rng.sample(near, 27) {
    gaze = if rng.chance(0.5) { at.direction_to(herder) } else { rng.choice(Direction.all) }
    animals.push(Animal { kind: Kind.all[number % Kind.all.size], at, gaze })
  }

  Layout { ground, herder, branches: rng.sample(near, 40), animals }
}

// The animals are listed by kind, as they are in a real night.
pub fn Layout.begin(self, tonight: Hardship = :clear) -> App {
  all = Wildlife.new((@animals + [far_goat]).sorted_by(animal => Int(animal.kind)))
  App.begin(0, Night.arrange(@ground, @herder, @branches, all, random.new(0), tonight))
}

// Plays a crowded night with random keys until dawn, and shows `watch` the screen after each one.
pub fn wander(seed: u32, palette: ColorSupport = :true_color, watch: fn(App, Screen)) {
  var state = Layout.crowded(seed).begin(), rng = random.new(seed)
  at_dusk = screen_after("", edit state, palette)
  watch(state, at_dusk)
  loop {
    keys = rng.choice(["wwww", "aaaa", "ssss", "dddd", "c1", "x\t2", "c\t\t3", "c\t\t\t\t4", "u"])
      else panic("there are keys")
    for key in keys.chars {
      screen = screen_after("{key}", edit state, palette)
      if state.night.is_over() { return }
      watch(state, screen)
    }
  }
}
