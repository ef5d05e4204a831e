// Hand-placed nights for tests.
import random { Rng }
import ./app { App }
import ./flames { Flames }
import ./hardship { Hardship }
import ./hill { Hill }
import ./night { Event, Night }
import ./species { Kind }
import ./tiles { Direction, Row, Tile, all_tiles }
import ./wildlife { Animal }

pub const outpost = Tile { x: 5, y: 5 }

// A night lasts only while a goat is out.
pub const far_goat = Animal { kind: :billy, at: Tile { x: 50, y: 38 } }

// It's near enough to reach the far goat before it's ready to strike.
pub const far_wolf = Animal { kind: :wolf, at: Tile { x: 45, y: 35 } }

// How things stand at turn 0. Unless a test says otherwise, the herder is far from the fire, on
// bare ground, and the far goat comes after `animals`.
pub data Layout {
  animals: List<Animal> = [],
  has_far_goat: Bool = true,
  ground: Hill = Hill.bare(),
  herder: Tile = outpost,
  branches: List<Tile> = [],
  flames: Flames = Flames.new(),
  hardship: Hardship = :clear,
  hunger: Size = 0,
  rng: Rng = random.new(0),
}

// A generated hill with branches and animals of every kind all round the herder. Half of the
// animals are looking that way.
pub fn Layout.crowded(seed: u32) -> Layout {
  var rng = random.new(seed)
  ground = Hill.generate(edit rng)
  herder = rng.choice(ground.open_ring(0, 20)) else panic("the clearing is open")
  near = all_tiles.filter(
    tile => ground.is_open(tile)
      and tile.is_within(12, herder)
      and tile != herder
      and tile != far_goat.at
  )

  var animals = List<Animal>()
  for number, at in rng.sample(near, 27) {
    gaze = if rng.chance(0.5) { at.direction_to(herder) } else { rng.choice(Direction.all) }
    animals.push(Animal { kind: Kind.all[number % Kind.all.size], at, gaze })
  }

  Layout { ground, herder, branches: rng.sample(near, 40), animals }
}

fn Layout.all_animals(self) -> List<Animal> {
  if @has_far_goat { @animals + [far_goat] } else { @animals }
}

pub fn Layout.night(self) -> Night { night.arranged(self, @all_animals()) }

// The game, with the field guide closed. The animals are listed by kind, as in a real night.
pub fn Layout.begin(self) -> App {
  animals = @all_animals().sorted_by(animal => Int(animal.kind))
  var state = App.begin(0, night.arranged(self, animals))
  state.screen = :hillside
  state
}

pub fn night_with(animals: [Animal], tonight: Hardship = :clear) -> Night {
  Layout { animals, hardship: tonight }.night()
}

pub fn east_of_outpost(kind: Kind, distance: Row) -> Animal {
  Animal { kind, at: Tile { x: outpost.x + distance, y: outpost.y } }
}

// Bare ground, but for these.
pub fn boulders_at(tiles: [Tile]) -> Hill {
  var ground = Hill.bare()
  for tile in tiles { ground.obstacles[tile] = :boulder }
  ground
}

// The flames of a night in which nobody has tended them, once the stick is down to this.
pub fn stick_at(turns: Int) -> Flames {
  var fuel = Flames.new()
  while fuel.stick > turns { fuel.burn() }
  fuel
}

pub fn fire_at(turns: Int, branches: flames.Load = 0) -> Flames {
  var fuel = Flames.new(branches)
  while fuel.fire > turns { fuel.burn() }
  fuel
}

pub fn walk_far(edit night: Night, direction: Direction, steps: Int) {
  for _ in 0..steps { _ = night.act(:walk(direction)) }
}

// Returns all that was noticed meanwhile.
pub fn wait_turns(edit night: Night, turns: Int) -> List<Event> {
  var events = List<Event>()
  for _ in 0..turns { events += night.act(:wait) }
  events
}
