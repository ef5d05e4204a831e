// Draws the hillside around the herder. A tile is two cells wide, which makes it about square.
import colors { ColorSupport }
import extra/tui { Frame }
import ./app { App }
import ./flames { Light }
import ./hill { hearth }
import ./paint { Paint }
import ./species { Height, Kind, Species, Tint }
import ./tiles { Direction, Radius, Tile }

const flame_shapes = ["/\\", ")\\", "/(", ")("]
const tufts = ["  ", ", ", "  ", "  ", " ,", "  ", "  "]

// `beat` counts the flames' flickers.
pub data Scene { state: read App, beat: Size, palette: ColorSupport }

// Later layers cover earlier ones, so a pin or a bracket never hides an animal.
pub fn Scene.draw(self, edit frame: Frame) {
  @draw_ground(edit frame)
  @draw_marks(edit frame)
  @draw_animals(edit frame)

  (glyph, color) = match @state.night.light().stick {
    some(:long) => ("@/", paint.flame)
    some(:half) => ("@'", paint.flame)
    some(:stub) => ("@·", paint.flame)
    none => ("@ ", paint.muted)
  }

  @put_figure(edit frame, @state.night.herder, glyph, color)
}

// Dawn shows the whole hillside, and what each pair of eyes really was.
fn Scene.is_dawn(self) -> Bool { @state.night.is_over() }

fn Scene.draw_ground(self, edit frame: Frame) {
  unlit = paint.memory.on(paint.dark)
  for row in 0..frame.rows { frame.put(0, row, " ".repeat(frame.columns), unlit) }

  bracketed = @state.chosen_eyes()?.at.next(:east)
  for tile in tiles.all_tiles {
    if not @is_dawn() and not @state.explored.has(tile) { continue }
    (glyph, color) = @ground(tile, is_bracketed: tile == bracketed)
    @put(edit frame, tile, glyph, @light_on(tile).map(light => color.on(light)) else unlit)
  }
}

fn Scene.draw_marks(self, edit frame: Frame) {
  if @state.chosen_eyes() is some(eyes) {
    (column, row) = @cell_of(eyes.at, frame)
    frame.put(column - 1, row, "[  ]", paint.muted.on(paint.dark))
  }

  for pin in @state.pins.open {
    @put(edit frame, pin.eyes.at, pin_glyph(pin.guess), paint.coat(pin.guess).on(paint.pin))
  }
}

fn Scene.draw_animals(self, edit frame: Frame) {
  for animal in @state.night.wildlife.animals {
    if animal.is_present() and (@is_dawn() or @state.night.is_lit(animal.at)) {
      @put_figure(
        edit frame,
        animal.at,
        body_glyph(animal.kind, animal.gaze),
        paint.coat(animal.kind.species),
      )
    }
  }

  for eyes in @state.eyes() {
    backdrop = if @state.pins.guess_at(eyes.at) is none { paint.dark } else { paint.pin }
    style = paint.eyeshine(eyes.tint).on(backdrop, bold: true)
    @put(edit frame, eyes.at, eyes_glyph(eyes.height), style)
  }
}

// The column and row at which a tile is drawn.
fn Scene.cell_of(self, tile: Tile, frame: Frame) -> (Int, Int) {
  center = @state.center()
  (frame.columns / 2 - 1 + (tile.x - center.x) * 2, frame.rows / 2 + tile.y - center.y)
}

fn Scene.put(self, edit frame: Frame, tile: Tile, glyph: Str, style: tui.Style) {
  (column, row) = @cell_of(tile, frame)
  frame.put(column, row, glyph, style)
}

// Draws something that stands out from the ground, over whatever light falls there.
fn Scene.put_figure(self, edit frame: Frame, tile: Tile, glyph: Str, color: Paint) {
  @put(edit frame, tile, glyph, color.on(@light_on(tile) else paint.dark, bold: true))
}

// `is_bracketed` says that the bracket after the chosen eyes will cover the tile's left half.
fn Scene.ground(self, tile: Tile, is_bracketed: Bool) -> (Str, Paint) {
  match @state.night.ground.obstacles.get(tile) {
    some(:hearth) if @state.night.flames.fire == 0 => ("▁▁", paint.stone)
    some(:hearth) =>
      (flame_shapes[@beat % flame_shapes.size], paint.ember.mix(paint.flame, @flicker()))
    some(:boulder) => ("▟▙", paint.stone)
    some(:juniper) => ("♣♣", paint.leaf)
    none if @state.night.fallen_branches.has(tile) => ("-<", paint.wood)
    none if @needs_light_mark(tile) => (light_mark(is_bracketed, is_edge(tile)), paint.grass)
    none if is_edge(tile) => ("~~", paint.stone)
    none => (tufts[(tile.x * tile.x * 3 + tile.y * 5 + tile.x * tile.y) % tufts.size], paint.grass)
  }
}

fn is_edge(tile: Tile) -> Bool { tile.neighbors().size < 4 }

// With 16 colors or none, the rim of the glow comes out the same as the dark.
fn Scene.needs_light_mark(self, tile: Tile) -> Bool {
  @palette is :ansi16 | :no_color | :plain and not @is_dawn() and @state.night.is_lit(tile)
}

// It's one stroke, since a dot or a pair of anything could be taken for eyes.
table light_mark(is_bracketed: Bool, is_on_edge: Bool) -> Str {
  true  | _     => " `"
  false | true  => "`~"
  false | false => "` "
}

// The color of the light on a tile, or none if it's dark there.
fn Scene.light_on(self, tile: Tile) -> Paint? {
  if @is_dawn() { return paint.dawn }
  if not @state.night.is_lit(tile) { return none }
  share = warmth(tile, @state.night.light()) * (0.92 + 0.08 * @flicker())
  paint.dark.mix(paint.glow(@palette), share)
}

// Wavers unevenly between 0 and 1.
fn Scene.flicker(self) -> F64 {
  0.5 + ((F64(@beat) * 1.7).sin() + (F64(@beat) * 0.6).sin()) / 4.0
}

// From 1 at a flame, down to about a third at the edge of its light.
fn warmth(tile: Tile, light: Light) -> F64 {
  from_stick = light.stick.map(stick => falloff(tile, light.herder, stick.glow)) else 0.0
  from_fire = light.fire_glow.map(glow => falloff(tile, hearth, glow)) else 0.0
  max(from_stick, from_fire)
}

fn falloff(tile: Tile, flame: Tile, glow: Radius) -> F64 {
  1.0 - 0.7 * F64(tile.distance_squared(flame)).sqrt() / (F64(glow) + 0.5)
}

pub fn eyes_label(height: Height, tint: Tint) -> Text {
  "{eyes_glyph(height)} {height.name} {tint.name}"
}

table eyes_glyph(height: Height) -> Str {
  :low  => ".."
  :mid  => "••"
  :high => "°°"
}

fn pin_glyph(guess: Species) -> Text { "{guess.name.first_bytes(1)}?" }

// The species' initial, with a mark for where its head is.
pub fn body_glyph(kind: Kind, gaze: Direction?) -> Text {
  initial = kind.species.name.first_bytes(1)
  body: Text = if kind.height is :low { initial } else { initial.upper_ascii() }
  match gaze {
    some(:north) => "{body}^"
    some(:east) => "{body}›"
    some(:west) => "‹{body}"
    some(:south) | none => "{body}¸"
  }
}
