// What each animal chooses to do.
import random { Rng }
import ./flames { Light }
import ./hill { Hill, hearth }
import ./species { Kind }
import ./tiles { Direction, Tile }
import ./wildlife { Animal, Move, Wildlife }

// How many turns an animal spends answering a whistle.
const attention_span = 4

// How many steps out of its way an animal will go to get round another, or round the light.
const detour = 6

pub data Surroundings { light: Light, turn: Size }

pub type Intent = avoid(Tile) | approach(Tile) | watch(Tile) | roam

// **Habits are fixed:** no chance goes into this. Fear of flame comes first, then a whistle, and
// then curiosity.
pub fn intent(animal: Animal, around: Surroundings) -> Intent {
  fear(animal, around.light)
    else answer(animal, around.turn)
    else curiosity(animal, around.light)
    else :roam
}

// In the same spot and after the same whistle, all kinds of a species mean to do the same.
pub proof fn habits_go_by_species(animal: Animal, kin: Kind, around: Surroundings) {
  require kin.species == animal.kind.species
  claim intent(Animal { ..animal, kind: kin }, around) == intent(animal, around)
}

fn fear(animal: Animal, light: Light) -> Intent? {
  margin = try animal.kind.species.shyness
  if light.stick_covers(animal.at, margin) { return :avoid(light.herder) }
  if light.fire_covers(animal.at, margin) { :avoid(hearth) } else { none }
}

fn answer(animal: Animal, turn: Size) -> Intent? {
  heard = try animal.heard
  if turn - heard.turn >= attention_span { return none }
  match animal.kind.species.response_to(heard.whistle) {
    :look_up => :watch(heard.from)
    :move_away => :avoid(heard.from)
    :come_closer => :approach(heard.from)
  }
}

fn curiosity(animal: Animal, light: Light) -> Intent? {
  is_near = animal.at.is_within(animal.kind.species.curiosity, light.herder)
  if is_near and light.stick is not none { :watch(light.herder) } else { none }
}

fn is_too_bright(tile: Tile, animal: Animal, light: Light) -> Bool {
  animal.kind.species.shyness is some(margin) and light.covers(tile, margin)
}

pub fn choose_move(
  animal: Animal,
  around: Surroundings,
  all: Wildlife,
  ground: Hill,
  edit rng: Rng,
) -> Move {
  // No wild animal steps out of the dark toward a flame that it fears.
  claim if result is :step(direction)
      and animal.at.next(direction) is some(next)
      and animal.kind.species.shyness is some(margin) {
    around.light.covers(animal.at, margin) or not around.light.covers(next, margin)
  }

  move: Move = match intent(animal, around) {
    :avoid(threat) => step_away(animal, threat, all, ground)
    :approach(goal) => step_toward(animal, goal, around.light, all, ground)
    :watch(target) => :look(animal.at.direction_to(target))
    :roam => roam(animal, edit rng)
  }

  :step(direction) = move else return move
  next = animal.at.next(direction) else return move
  balks =
    is_too_bright(next, animal, around.light) and not is_too_bright(animal.at, animal, around.light)
  if balks { :look(direction) } else { move }
}

// An animal that's cornered turns to face the threat.
fn step_away(animal: Animal, threat: Tile, all: Wildlife, ground: Hill) -> Move {
  escapes = animal.at.neighbors().filter(tile => {
    ground.is_open(tile)
      and not all.is_occupied(tile)
      and tile.steps_to(threat) > animal.at.steps_to(threat)
  })

  farthest = escapes.max_by(tile => tile.distance_squared(threat))
    else return :look(animal.at.direction_to(threat))
  :step(animal.at.direction_to(farthest))
}

fn step_toward(animal: Animal, goal: Tile, light: Light, all: Wildlife, ground: Hill) -> Move {
  next = ground.next_toward(animal.at, goal, tile => {
    is_awkward = all.is_occupied(tile) or is_too_bright(tile, animal, light)
    if is_awkward and tile != goal { detour } else { 0 }
  })

  if next is some(tile) { :step(animal.at.direction_to(tile)) } else { :graze }
}

// An animal that's left alone mostly grazes, and now and then ambles a few steps.
fn roam(animal: Animal, edit rng: Rng) -> Move {
  any_direction = Direction.all[rng.below(Direction.all.size)]
  match (animal.gaze, rng.below(10)) {
    (none, 0..=1) | (some(_), 0) => :look(any_direction)
    (some(ahead), 1..=4) => :step(ahead)
    (some(ahead), 5..=6) => :look(ahead)
    else => :graze
  }
}
