// Small, hand-placed nights for tests. The herder stands far from the fire, on bare ground.
import random
import ./hardship { Hardship }
import ./hill { Hill }
import ./night { Night }
import ./species { Kind }
import ./tiles { Row, Tile }
import ./wildlife { Animal, Wildlife }

pub const outpost = Tile { x: 5, y: 5 }

// A night lasts only while a goat is out.
pub const far_goat = Animal { kind: :billy, at: Tile { x: 50, y: 38 } }

pub fn east_of_outpost(kind: Kind, distance: Row) -> Animal {
  Animal { kind, at: Tile { x: outpost.x + distance, y: outpost.y } }
}

pub fn night_with(animals: [Animal], tonight: Hardship = :clear) -> Night {
  Night.arrange(
    Hill.bare(),
    outpost,
    [],
    Wildlife.new(animals + [far_goat]),
    random.new(0),
    tonight,
  )
}
