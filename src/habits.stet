// What each animal chooses to do.
import random { Rng }
import ./tiles { Direction }
import ./wildlife { Animal, Move }

// An animal that's left alone mostly grazes, and now and then ambles a few steps.
pub fn roam(animal: Animal, edit rng: Rng) -> Move {
  any_direction = Direction.all[rng.below(Direction.all.size)]
  match (animal.gaze, rng.below(10)) {
    (none, 0..=1) | (some(_), 0) => :look(any_direction)
    (some(ahead), 1..=4) => :step(ahead)
    (some(ahead), 5..=6) => :look(ahead)
    else => :graze
  }
}
