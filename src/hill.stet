// The ground: what stands on it, what that hides, and how to walk around it.
import graph
import random { Rng }
import ./tiles { Radius, Tile, all_tiles }

pub type Obstacle = boulder | juniper | hearth

// What the player knows a hill by. It seeds everything that's random in a night there.
pub type HillNumber = u32

pub const hearth = Tile { x: tiles.columns / 2, y: tiles.rows / 2 }
pub const fireside = Tile { x: hearth.x, y: hearth.y + 1 }

// Nothing stands this near the fire, so its light casts no shadows, and a goat that has come near
// enough to walk home never has to go back out to get round something.
const clearing: Radius = 6
const clumps = 62
const largest_clump = 5

pub data Hill { obstacles: Map<Tile, Obstacle> }

pub fn Hill.bare() -> Hill {
  Hill { obstacles: Map.of_pairs([(hearth, Obstacle.hearth)]) }
}

pub fn Hill.generate(edit rng: Rng) -> Hill {
  claim result.is_connected()

  var hill = Hill.bare()
  for start in rng.sample(all_tiles, clumps) {
    invariant hill.is_open(fireside)

    obstacle: Obstacle = if rng.chance(0.5) { :boulder } else { :juniper }
    var tile = start
    for _ in 0..rng.between(1, largest_clump) {
      if not tile.is_within(clearing, hearth) { hill.obstacles[tile] = obstacle }
      tile = rng.choice(tile.neighbors()) else panic("every tile has a neighbor")
    }
  }

  hill.fill_pockets()
  hill
}

// Grows scrub over any ground that's walled in, so that nothing can be placed out of reach.
fn Hill.fill_pockets(edit self) {
  proved require @is_open(fireside)
  claim @is_connected()

  reachable = graph.reachable([fireside], tile => @open_neighbors(tile))
  prove every tile in reachable.keys() { @is_open(tile) }
  for at, tile in all_tiles {
    invariant every other: Tile {
      @is_open(other)
        == ((old self).is_open(other) and (reachable.has(other) or other.index() >= at))
    }

    if @is_open(tile) and not reachable.has(tile) { @obstacles[tile] = :juniper }
  }

  prove @spreads_from_fireside(reachable.keys())
}

// All open ground can be walked to from the fireside, and so back to it.
pub spec fn Hill.is_connected(self) -> Bool {
  @is_open(fireside) and any order: List<Tile> { @spreads_from_fireside(order) }
}

// This lists just the open ground, and each tile but the fireside is a step from an earlier one.
spec fn Hill.spreads_from_fireside(self, order: [Tile]) -> Bool {
  is_the_open_ground = every tile: Tile { order.has(tile) == @is_open(tile) }
  is_the_open_ground and every at, tile in order {
    tile == fireside or any earlier in 0..at { order[earlier].steps_to(tile) == 1 }
  }
}

pub fn Hill.is_open(self, tile: Tile) -> Bool { not @obstacles.has(tile) }

fn Hill.open_neighbors(self, tile: Tile) -> List<Tile> {
  claim every next in result { @is_open(next) and tile.steps_to(next) == 1 }

  tile.neighbors().filter(neighbor => @is_open(neighbor))
}

// The open ground that's more than `near` from the fire, and no more than `far`.
pub fn Hill.open_ring(self, near: Radius, far: Radius) -> List<Tile> {
  all_tiles.filter(
    tile => @is_open(tile) and tile.is_within(far, hearth) and not tile.is_within(near, hearth)
  )
}

pub fn Hill.hides(self, from: Tile, to: Tile) -> Bool {
  @obstacles.any((tile, _) => tile.is_between(from, to))
}

// The first tile on the cheapest way to a goal, or none at a goal or if there's no way to one.
// `steps_left` is 0 at a goal, and elsewhere no more than the steps that it takes to reach one.
// Stepping on a tile costs 1 plus its `detour`.
pub fn Hill.next_toward(
  self,
  from: Tile,
  steps_left: fn(Tile) -> Size,
  detour: fn(Tile) -> u8,
) -> Tile? {
  var search = graph.Search.new(all_tiles.size)
  search.start([graph.Step { to: from.index(), cost: 0 }])
  while search.next() is some((index, _)) {
    if steps_left(all_tiles[index]) == 0 {
      path = try search.paths.path(index)
      return all_tiles[try path.nodes.get(1)]
    }

    for tile in @open_neighbors(all_tiles[index]) {
      _ = search.relax(graph.Step {
        to: tile.index(),
        cost: 1 + u32(detour(tile)),
        heuristic: u32(steps_left(tile)),
      })
    }
  }

  none
}
