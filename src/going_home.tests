// How goats that are near the firelight find their own way home, past anyone else.
import graph
import random
import ./flames
import ./hill { Hill, fireside, hearth }
import ./hunt
import ./night { Action, Night }
import ./night_fixtures { Layout, fire_at, wait_turns, walk_far }
import ./species { Kind }
import ./tiles { Tile }
import ./wildlife { Animal }

fn from_hearth(east: Int, south: Int) -> Tile {
  tiles.tile_at(hearth.x + east, hearth.y + south) else panic("that's off the hill")
}

// Seven goats near the fire, with those that are home on the side that the rest come from. The
// herder is nearby, and so are a fox, a deer and the wolf, which may be hunting.
fn crowded_camp(seed: u32, fire: Int) -> Night {
  var rng = random.new(seed), fuel = fire_at(fire + flames.stick_cost)
  if rng.chance(0.5) { _ = fuel.take_stick() }
  while fuel.fire > fire { fuel.burn() }

  ground = Hill.generate(edit rng)
  herder = rng.choice(ground.open_ring(0, 12)) else panic("the clearing is open")
  light = fuel.light(herder, :clear)
  side = rng.choice(ground.open_ring(5, 6)) else panic("the clearing is open")
  from_side = ground.open_ring(0, 9).sorted_by(tile => tile.distance_squared(side))

  rim = from_side.filter(tile => tile.is_within(2, hearth) and not tile.is_within(1, hearth))
  var animals = rim.first_items(rng.below(7)).map(at => Animal { kind: :kid, at, status: :home })
  outside = from_side.filter(tile => light.fire_covers(tile, 2) and not tile.is_within(2, hearth))
  for at in rng.sample(outside.first_items(20), 7 - animals.size) {
    animals.push(Animal { kind: :nanny, at })
  }

  for kind in [Kind.vixen, Kind.yearling, Kind.wolf] {
    free = from_side.filter(tile => not light.covers(tile) and animals.all(one => one.at != tile))
    at = rng.choice(free.first_items(12)) else panic("the dark has room")
    animals.push(Animal { kind, at })
  }

  hunger = if rng.chance(0.5) { hunt.howls_at(:clear) } else { 0 }
  Layout { animals, has_far_goat: false, ground, herder, flames: fuel, hunger, rng }.night()
}

// Whether a goat here could reach the fire without straying from the firelight, once the goats that
// are still walking have moved on.
fn Night.has_way_home(self, from: Tile) -> Bool {
  in_the_way = @wildlife.animals.filter(other => not other.is_goat_out()).map(other => other.at)
  reachable = graph.reachable([from], tile => tile.neighbors().filter(next => {
    @light().fire_covers(next, 2) and next != @herder and not in_the_way.has(next)
  }))

  reachable.any(tile => tile.is_within(2, hearth))
}

fn expect_all_get_home(take night: Night, action: Action) {
  var shut_in = Set<Size>()
  while night.turn < 30 and not night.is_over() {
    _ = night.act(action)
    for id, goat in night.wildlife.animals {
      if not goat.is_goat_out() { continue }
      expect night.light().fire_covers(goat.at, 2)
      if not night.has_way_home(goat.at) { shut_in.add(id) }
    }
  }

  for id, goat in night.wildlife.animals[..7] { expect goat.status is :home or shut_in.has(id) }
}

test "a whole flock fits round the fire, and doesn't pen the herder in" {
  flock = List.filled_by(7, i => Animal {
    kind: :nanny,
    at: Tile { x: hearth.x + i % 3 - 1, y: hearth.y + 4 + i / 3 },
  })

  var night = Layout { animals: flock, herder: from_hearth(0, 2) }.night()
  _ = wait_turns(edit night, 15)
  expect night.wildlife.count_goats(:home) == 7
  walk_far(edit night, each(:east, :south, :west), 5)
}

test "a goat that's going home walks round a wolf that stands in its way" {
  animals = [
    Animal { kind: :billy, at: from_hearth(6, 0) },
    Animal { kind: :wolf, at: from_hearth(5, 0) },
  ]
  hunger = hunt.strikes_at(:clear) - 10
  var night = Layout { animals, has_far_goat: false, herder: fireside, hunger }.night()
  while not night.is_over() { _ = night.act(:wait) }
  expect night.wildlife.animals[0].status == :home
}

test "a latecomer doesn't wander off on its way round the goats that are home" {
  settled = [(1, -2), (2, -1), (2, 0), (2, 1), (1, 2)].map(((east, south)) => Animal {
    kind: :kid,
    at: from_hearth(east, south),
    status: :home,
  })

  animals = settled + [Animal { kind: :nanny, at: from_hearth(4, 0) }]
  var night = Layout { animals, herder: from_hearth(3, 2), flames: fire_at(50) }.night()
  _ = wait_turns(edit night, 12)
  expect night.wildlife.count_goats(:home) == 6
}

test "a goat near the firelight stays near it, and gets home unless it's shut in" (seed: u32) {
  expect_all_get_home(crowded_camp(seed, fire: each(160, 110, 45)), each(:wait, :whistle(:sharp)))
}

test "a goat gets home past a fox or a deer that paces between the fire and the stick" {
  (seed, fire) = each((906, 110), (2772, 160), (18118, 45), (31137, 160))
  expect_all_get_home(crowded_camp(u32(seed), fire), :wait)
}
