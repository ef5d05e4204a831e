// The habits that the player is promised, for `Night.act` to claim. They say what's seen to happen,
// and take nothing from the species table or from habits.stet, so that a slip in either shows.
import ./flames { Light }
import ./hardship { Hardship }
import ./hill { hearth }
import ./species { Species }
import ./tiles { Direction, Tile }
import ./wildlife { Animal, Traffic, Whistling }

// The light that the animals move by, and whether the wolf has a mind to hunt.
pub spec data Turn { number: Int, light: Light, is_wolf_hungry: Bool, traffic: Traffic }

// The last whistle that has reached an animal, given any that's blown this turn.
pub spec fn last_whistle(animal: Animal, blown: Whistling?, tonight: Hardship) -> Whistling? {
  whistling = blown else return animal.last_whistle
  is_in_earshot = match whistling.whistle {
    :call if tonight is :wind => animal.at.is_within(10, whistling.from)
    :call => animal.at.is_within(16, whistling.from)
    :sharp => animal.at.is_within(10, whistling.from)
  }

  if is_in_earshot { whistling } else { animal.last_whistle }
}

pub spec fn is_answering(animal: Animal, turn: Int) -> Bool {
  animal.last_whistle is some(whistling) and turn - whistling.turn < 4
}

pub spec fn all_keep_habits(turn: Turn) -> Bool {
  (before, after) = (turn.traffic.before, turn.traffic.after)
  after.size == before.size
    and every id in 0..before.size { keeps_habits(before[id], after[id], turn) }
}

// The routes that animals take to a whistle, the stick, a goat or the fire are left to tests.
pub spec fn keeps_habits(before: Animal, after: Animal, turn: Turn) -> Bool {
  opaque
  (one, light) = (before.kind.species, turn.light)
  if before.status is :taken { return true }
  if flame_feared(one, before.at, light) is some(flame) {
    return has_fled(before, after, flame, turn)
  }

  if flame_feared(one, after.at, light) is not none { return false }

  is_bound_for_home =
    one is :goat and (before.status is not :loose or light.fire_covers(before.at, 2))
  if is_bound_for_home { return true }

  if after.last_whistle is some(whistling) and is_answering(after, turn.number) {
    return has_answered(before, after, whistling, turn)
  }

  is_curious = light.stick is not none and match one {
    :goat => before.at.is_within(5, light.herder)
    :deer => before.at.is_within(6, light.herder)
    :fox => before.at.is_within(7, light.herder)
    :wolf => before.at.is_within(7, light.herder) and not turn.is_wolf_hungry
  }

  if is_curious { has_looked(before, after, light.herder) }
}

spec fn has_answered(before: Animal, after: Animal, whistling: Whistling, turn: Turn) -> Bool {
  match (before.kind.species, whistling.whistle) {
    (:goat, _) | (:fox, :sharp) | (:deer, :call) | (:wolf, :sharp) =>
      has_looked(before, after, whistling.from)

    // Even one that can't get away is never mistaken for one that looks up.
    (:fox, :call) | (:deer, :sharp) => has_fled(before, after, whistling.from, turn)
      and (after.at == whistling.from or not is_facing(after, whistling.from))
    (:wolf, :call) => true
  }
}

// The flame that's too near this tile for the species' liking.
spec fn flame_feared(one: Species, tile: Tile, light: Light) -> Tile? {
  margin: flames.Margin = match one {
    :goat => return none
    :wolf => 0
    :fox => 1
    :deer => 2
  }

  if light.stick_covers(tile, margin) { return light.herder }
  if light.fire_covers(tile, margin) { hearth } else { none }
}

spec fn is_facing(animal: Animal, target: Tile) -> Bool {
  animal.gaze is some(gaze) and animal.at.faces(gaze, target)
}

spec fn has_looked(before: Animal, after: Animal, target: Tile) -> Bool {
  after.at == before.at and is_facing(after, target)
}

// It has stepped farther off, unless the way that it turned to was shut, or every way was.
spec fn has_fled(before: Animal, after: Animal, threat: Tile, turn: Turn) -> Bool {
  if after.at != before.at {
    return after.at.steps_to(threat) > before.at.steps_to(threat)
  }

  was_stopped = after.gaze is some(way)
    and leads_away(before.at, way, threat)
    and (turn.traffic.bars(before.at, way) or leads_into_light(before, way, turn.light))
  is_cornered = every way: Direction {
    if leads_away(before.at, way, threat) { turn.traffic.bars(before.at, way) }
  }

  was_stopped or is_cornered
}

pub spec fn leads_away(from: Tile, way: Direction, threat: Tile) -> Bool {
  from.next(way) is some(next) and next.steps_to(threat) > from.steps_to(threat)
}

spec fn leads_into_light(animal: Animal, way: Direction, light: Light) -> Bool {
  animal.at.next(way) is some(next)
    and flame_feared(animal.kind.species, next, light) is not none
    and flame_feared(animal.kind.species, animal.at, light) is none
}

// Habits that are kept while the animals move are kept over the whole turn. Before they move, they
// only hear a whistle or lose their hunger, and afterward they only change their status.
pub proof fn habits_ignore_the_rest(part: Turn, whole: Turn) {
  require all_keep_habits(part)
  require whole.number == part.number and whole.light == part.light
  require whole.is_wolf_hungry or not part.is_wolf_hungry
  require identical(whole.traffic.ground, part.traffic.ground)
    and whole.traffic.herder == part.traffic.herder
  require whole.traffic.before.size == part.traffic.before.size
    and whole.traffic.after.size == part.traffic.after.size
  require every id, animal in part.traffic.before {
    whole.traffic.before[id]
      == Animal { ..animal, last_whistle: whole.traffic.before[id].last_whistle }
  }

  require every id, animal in part.traffic.after {
    whole.traffic.after[id] == Animal { ..animal, status: whole.traffic.after[id].status }
  }

  claim all_keep_habits(whole)

  prove every from: Tile {
    every way: Direction {
      if part.traffic.bars(from, way) { whole.traffic.bars(from, way) }
    }
  }

  prove every id in 0..whole.traffic.before.size {
    keeps_habits(whole.traffic.before[id], whole.traffic.after[id], whole)
  } by {
    unfold keeps_habits(part.traffic.before[id], part.traffic.after[id], part)
  }
}
