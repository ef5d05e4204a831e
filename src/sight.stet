// What the herder can see.
import ./flames { Light }
import ./hill { Hill }
import ./species { Height, Tint }
import ./tiles { Tile }
import ./wildlife { Animal, Wildlife }

// A pair of eyes in the dark. `id` says whose they are, which the player isn't told.
pub data Sighting { id: Size, at: Tile, height: Height, tint: Tint }

// Whatever is on a lit tile is seen whole.
pub fn is_lit(tile: Tile, ground: Hill, light: Light) -> Bool {
  light.fire_covers(tile) or is_lit_by_stick(tile, ground, light)
}

pub fn is_lit_by_stick(tile: Tile, ground: Hill, light: Light) -> Bool {
  light.stick_covers(tile) and not ground.hides(light.herder, tile)
}

pub fn sightings(all: Wildlife, ground: Hill, light: Light) -> List<Sighting> {
  claim are_true_sightings(result, all, ground, light)

  var found = List<Sighting>()
  for id, animal in all.animals {
    invariant every eyes in found {
      eyes.id < id
        and eyes == eyes_of(eyes.id, all.animals[eyes.id])
        and should_shine(all.animals[eyes.id], all, ground, light)
    }

    invariant every done in 0..id {
      if should_shine(all.animals[done], all, ground, light) {
        found.has(eyes_of(done, all.animals[done]))
      }
    }

    if shines(animal, all, ground, light) {
      found.push(Sighting { id, at: animal.at, height: animal.kind.height, tint: animal.kind.tint })
    }
  }

  found
}

fn shines(animal: Animal, all: Wildlife, ground: Hill, light: Light) -> Bool {
  claim result == should_shine(animal, all, ground, light)

  reach = light.reach() else return false
  gaze = animal.gaze else return false
  animal.is_present()
    and animal.at.is_within(reach, light.herder)
    and animal.at.faces(gaze, light.herder)
    and not is_lit(animal.at, ground, light)
    and not ground.hides(light.herder, animal.at)
    and not all.animals.any(
      other => other.is_present() and other.at.is_between(light.herder, animal.at)
    )
}

// **Eyes never lie.** This holds for the same sightings in any order.
pub spec fn are_true_sightings(
  seen: [Sighting],
  all: Wildlife,
  ground: Hill,
  light: Light,
) -> Bool {
  // Each pair is a real animal's, and that animal faces the stick with nothing in between.
  are_real = every eyes in seen {
    eyes.id < all.animals.size
      and eyes == eyes_of(eyes.id, all.animals[eyes.id])
      and should_shine(all.animals[eyes.id], all, ground, light)
  }

  // No animal shows two pairs, and no pair is drawn over another.
  are_distinct = every j in 0..seen.size {
    every i in 0..j { seen[i].id != seen[j].id and seen[i].at != seen[j].at }
  }

  // None that should shine is left out.
  are_complete = every id in 0..all.animals.size {
    if should_shine(all.animals[id], all, ground, light) { seen.has(eyes_of(id, all.animals[id])) }
  }

  are_real and are_distinct and are_complete
}

spec fn eyes_of(id: Size, animal: Animal) -> Sighting {
  Sighting { id, at: animal.at, height: animal.kind.height, tint: animal.kind.tint }
}

spec fn should_shine(animal: Animal, all: Wildlife, ground: Hill, light: Light) -> Bool {
  is_in_reach = light.reach() is some(reach) and animal.at.is_within(reach, light.herder)
  is_facing = animal.gaze is some(gaze) and animal.at.faces(gaze, light.herder)
  is_ground_clear = every tile, _ in ground.obstacles {
    not tile.is_between(light.herder, animal.at)
  }

  is_nobody_between = every other in all.animals {
    other.status is :taken or not other.at.is_between(light.herder, animal.at)
  }

  animal.status is not :taken
    and is_in_reach
    and is_facing
    and is_ground_clear
    and is_nobody_between
    and not is_lit(animal.at, ground, light)
}
