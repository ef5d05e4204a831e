// Where the branches and the animals are at dusk.
import random { Rng }
import ./hill { Hill }
import ./species { Kind, Species }
import ./tiles { Radius, Tile }
import ./wildlife { Animal }

const near_branches = 5
const far_branches = 17

pub fn branches(ground: Hill, edit rng: Rng) -> List<Tile> {
  claim every branch in result { ground.is_open(branch) }

  rng.sample(ground.open_ring(3, 8), near_branches)
    + rng.sample(ground.open_ring(8, 18), far_branches)
}

// The nearest and farthest that each species starts from the fire.
table starting_ring(species: Species) -> (Radius, Radius) {
  :goat         => (8, 20)
  :fox or :deer => (6, 19)
  :wolf         => (17, 24)
}

pub fn number_out(kind: Kind, flock: [Kind]) -> Size {
  if kind.species is :goat { flock.count(goat => goat == kind) } else { kind.count }
}

pub fn animals(ground: Hill, flock: [Kind], edit rng: Rng) -> List<Animal> {
  claim every animal in result { ground.is_open(animal.at) and animal.status is :loose }
  claim every kind: Kind {
    result.count(animal => animal.kind == kind) == number_out(kind, flock)
  }

  var placed = List<Animal>()
  for done, kind in Kind.all {
    invariant every one: Kind {
      placed.count(animal => animal.kind == one)
        == if Int(one) < done { number_out(one, flock) } else { 0 }
    }

    (near, far) = starting_ring(kind.species)
    free = ground.open_ring(near, far).filter(tile => placed.all(animal => animal.at != tile))
    count = number_out(kind, flock)
    if free.size < count { panic("the hill has no room for its animals") }
    placed += rng.sample(free, count).map(at => Animal { kind, at })
  }

  placed
}
