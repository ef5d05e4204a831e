// What each animal chooses to do.
import random { Rng }
import ./flames { Light }
import ./habit_spec { Turn, leads_away }
import ./hill { Hill, hearth }
import ./species { Kind }
import ./tiles { Direction, Tile }
import ./wildlife { Animal, Move, Wildlife }

// How many turns an animal spends answering a whistle.
const attention_span = 4

// How many steps out of its way an animal will go to get round another, or round the light. To
// get home, a goat will walk right round the fold.
const short_detour = 4
const long_detour = 30
const last_resort = 255

// A goat this near the firelight walks home by itself.
const homing_margin = 2

// Goats that are being led stop for a mouthful once in this many turns.
const nibble_period = 6

// `quarry` is where the goat is that the wolf is after.
pub data Surroundings { light: Light, turn: Size, quarry: Tile? = none }

pub type Intent = avoid(Tile) | approach(Tile) | stalk(Tile) | watch(Tile) | go_home | graze | roam

// **Habits are fixed:** no chance goes into this. Fear of flame comes first, or for a goat the pull
// of it, then a whistle, then hunger, and then curiosity.
pub fn intent(animal: Animal, around: Surroundings) -> Intent {
  fear(animal, around.light)
    else homing(animal, around)
    else answer(animal, around.turn)
    else hunger(animal, around)
    else curiosity(animal, around.light)
    else :roam
}

// In the same spot and after the same whistle, all kinds of a species mean to do the same.
pub proof fn habits_go_by_species(animal: Animal, kin: Kind, around: Surroundings) {
  require kin.species == animal.kind.species
  claim intent(Animal { ..animal, kind: kin }, around) == intent(animal, around)
}

fn fear(animal: Animal, light: Light) -> Intent? {
  margin = try animal.kind.species.shyness
  if light.stick_covers(animal.at, margin) { return :avoid(light.herder) }
  if light.fire_covers(animal.at, margin) { :avoid(hearth) } else { none }
}

fn homing(animal: Animal, around: Surroundings) -> Intent? {
  if animal.kind.species is not :goat { return none }
  herder = around.light.herder
  match animal.status {
    :taken => :graze
    :home => :watch(hearth)
    _ if around.light.fire_covers(animal.at, homing_margin) => :go_home
    :following if animal.at.is_within(1, herder) => :watch(herder)
    :following if around.turn % nibble_period == 0 => :graze
    :following => :approach(herder)
    :loose => none
  }
}

fn answer(animal: Animal, turn: Size) -> Intent? {
  whistling = try animal.last_whistle
  if turn - whistling.turn >= attention_span { return none }
  match animal.kind.species.response_to(whistling.whistle) {
    :look_up => :watch(whistling.from)
    :move_away => :avoid(whistling.from)
    :come_closer => :approach(whistling.from)
  }
}

fn hunger(animal: Animal, around: Surroundings) -> Intent? {
  if animal.kind.species is :wolf { :stalk(try around.quarry) } else { none }
}

fn curiosity(animal: Animal, light: Light) -> Intent? {
  is_near = animal.at.is_within(animal.kind.species.curiosity, light.herder)
  if is_near and light.stick is not none { :watch(light.herder) } else { none }
}

fn is_too_bright(tile: Tile, animal: Animal, light: Light) -> Bool {
  animal.kind.species.shyness is some(margin) and light.covers(tile, margin)
}

// What the player reads from a move is true.
pub spec fn suits(
  move: Move,
  animal: Animal,
  around: Surroundings,
  all: Wildlife,
  ground: Hill,
) -> Bool {
  opaque

  // No wild animal steps out of the dark toward a flame that it fears.
  if move is :step(direction) and would_balk(animal, direction, around.light) { return false }

  match intent(animal, around) {
    :watch(target) => move is :look(gaze) and animal.at.faces(gaze, target)
    :avoid(threat) => match move {
      :step(direction) => leads_away(animal.at, direction, threat)
      :look(direction) if would_balk(animal, direction, around.light) =>
        leads_away(animal.at, direction, threat)
      :look(_) =>
        is_cornered(animal, threat, all, ground) and is_too_bright(animal.at, animal, around.light)
      :graze => is_cornered(animal, threat, all, ground)
    }
    :graze => move is :graze
    :approach(_) | :stalk(_) | :go_home | :roam => true
  }
}

spec fn would_balk(animal: Animal, direction: Direction, light: Light) -> Bool {
  animal.at.next(direction) is some(next)
    and animal.kind.species.shyness is some(margin)
    and light.covers(next, margin)
    and not light.covers(animal.at, margin)
}

spec fn is_cornered(animal: Animal, threat: Tile, all: Wildlife, ground: Hill) -> Bool {
  every way: Direction {
    if leads_away(animal.at, way, threat) and animal.at.next(way) is some(next) {
      all.is_occupied(next) or not ground.is_open(next)
    }
  }
}

// An animal that makes a move that suits it is seen to do as the field guide says.
pub proof fn suiting_moves_keep_habits(
  move: Move,
  before: Animal,
  after: Animal,
  around: Surroundings,
  all: Wildlife,
  turn: Turn,
) {
  require suits(move, before, around, all, turn.traffic.ground)
  require before.status is :taken or wildlife.has_made(move, before, after, turn.traffic)
  require after.last_whistle == before.last_whistle
  require turn.light == around.light and turn.number == around.turn
  require turn.is_wolf_hungry or around.quarry is none
  require turn.traffic.before == all.animals and turn.traffic.after.size == all.animals.size
  claim habit_spec.keeps_habits(before, after, turn)
}

pub fn choose_move(
  animal: Animal,
  around: Surroundings,
  all: Wildlife,
  ground: Hill,
  edit rng: Rng,
) -> Move {
  claim suits(result, animal, around, all, ground)

  move: Move = match intent(animal, around) {
    :avoid(threat) => step_away(animal, threat, around.light, all, ground)
    :approach(goal) | :stalk(goal) => step_toward(animal, goal, around.light, all, ground)
    :watch(target) => :look(animal.at.direction_to(target))
    :go_home => step_home(animal, around.light, all, ground)
    :graze => :graze
    :roam => roam(animal, edit rng)
  }

  :step(direction) = move else return move
  next = animal.at.next(direction) else return move
  balks =
    is_too_bright(next, animal, around.light) and not is_too_bright(animal.at, animal, around.light)
  if balks { :look(direction) } else { move }
}

// An animal that's cornered turns to face a flame. From a whistle it hides its head, since looking
// up would be a goat's answer.
fn step_away(animal: Animal, threat: Tile, light: Light, all: Wildlife, ground: Hill) -> Move {
  claim match result {
    :step(direction) => leads_away(animal.at, direction, threat)
    :look(_) => is_cornered(animal, threat, all, ground) and is_too_bright(animal.at, animal, light)
    :graze => is_cornered(animal, threat, all, ground)
  }

  escapes = animal.at.neighbors().filter(tile => {
    ground.is_open(tile)
      and not all.is_occupied(tile)
      and tile.steps_to(threat) > animal.at.steps_to(threat)
  })

  if escapes.max_by(tile => tile.distance_squared(threat)) is some(farthest) {
    return :step(animal.at.direction_to(farthest))
  }

  if is_too_bright(animal.at, animal, light) {
    :look(animal.at.direction_to(threat))
  } else {
    :graze
  }
}

fn step_toward(animal: Animal, goal: Tile, light: Light, all: Wildlife, ground: Hill) -> Move {
  next = ground.next_toward(
    animal.at,
    tile => tile.steps_to(goal),
    tile => {
      is_awkward =
        tile == light.herder or all.is_occupied(tile) or is_too_bright(tile, animal, light)
      if is_awkward and tile != goal { short_detour } else { 0 }
    },
  )

  :step(animal.at.direction_to(next else return :graze))
}

// Goats settle as soon as they reach the rim of the fold, so a latecomer has to make for a gap. It
// queues behind other goats that are still walking, and goes round anyone else. It would sooner
// wait than leave the ground where it's drawn to the fire.
fn step_home(goat: Animal, light: Light, all: Wildlife, ground: Hill) -> Move {
  var standing: List<Tile> = [light.herder], busy = List<Tile>()
  for other in all.animals {
    if other.is_goat_out() or not other.is_present() { continue }

    // An animal that's caught between two flames paces to and fro. A goat that avoided only the
    // tile that it's on would dodge to and fro with it.
    if bolt_hole(other, light, all, ground) is some(next) {
      busy += [other.at, next]
    } else {
      standing.push(other.at)
    }
  }

  next = ground.next_toward(
    goat.at,
    tile => if tile.is_within(wildlife.fold, hearth) { 0 } else { 1 },
    tile => {
      if not light.fire_covers(tile, homing_margin) { return last_resort }
      if standing.has(tile) { return 2 * long_detour }
      if busy.has(tile) { long_detour } else { 0 }
    },
  )

  :step(goat.at.direction_to(next else return :graze))
}

// The tile that an animal is about to run to from a flame.
fn bolt_hole(animal: Animal, light: Light, all: Wildlife, ground: Hill) -> Tile? {
  some(:avoid(flame)) = fear(animal, light) else return none
  :step(way) = step_away(animal, flame, light, all, ground) else return none
  animal.at.next(way)
}

// An animal that's left alone mostly grazes, and now and then ambles a few steps.
fn roam(animal: Animal, edit rng: Rng) -> Move {
  any_direction = Direction.all[rng.below(Direction.all.size)]
  match (animal.gaze, rng.below(10)) {
    (none, 0..=1) | (some(_), 0) => :look(any_direction)
    (some(ahead), 1..=4) => :step(ahead)
    (some(ahead), 5..=6) => :look(ahead)
    else => :graze
  }
}
