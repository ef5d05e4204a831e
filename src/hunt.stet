// The wolf's hunger. It howls when it starts to hunt, which leaves the herder time to drive it off.
import ./flames { Light }
import ./hardship { Hardship }
import ./wildlife { Wildlife }

pub fn howls_at(tonight: Hardship) -> Size {
  if tonight is :hunger { 30 } else { 70 }
}

pub fn strikes_at(tonight: Hardship) -> Size { howls_at(tonight) + 35 }

// The id of the goat that the wolf is after: the nearest one in the dark, once it has howled.
pub fn quarry(hunger: Size, tonight: Hardship, all: Wildlife, light: Light) -> Size? {
  if hunger < howls_at(tonight) { return none }
  wolf = try all.wolf()
  nearest =
    try all.animals.find_min_by(animal => (not animal.is_prey(light), animal.at.steps_to(wolf.at)))
  if all.animals[nearest].is_prey(light) { nearest } else { none }
}
