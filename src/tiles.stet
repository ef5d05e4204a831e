// The hillside's grid: places, directions, distances and straight lines.

pub const columns = 51
pub const rows = 39

pub type Column = Int where 0 <= it < columns
pub type Row = Int where 0 <= it < rows
pub type Radius = Int where 0 <= it <= columns + rows

// A place on the hillside. North is toward row 0.
pub data Tile { x: Column, y: Row }

pub table Direction | dx: Int | dy: Int {
  north             | 0       | -1
  east              | 1       | 0
  south             | 0       | 1
  west              | -1      | 0
}

// A sound or a track gives only a rough direction.
pub table Bearing | letters: Str | words: Str {
  north           | "N"          | "north"
  north_east      | "NE"         | "north-east"
  east            | "E"          | "east"
  south_east      | "SE"         | "south-east"
  south           | "S"          | "south"
  south_west      | "SW"         | "south-west"
  west            | "W"          | "west"
  north_west      | "NW"         | "north-west"
}

// Returns none beyond the hillside's edge.
pub fn tile_at(x: Int, y: Int) -> Tile? { Tile { x: try Column.of(x), y: try Row.of(y) } }

// Every tile, in the order of `Tile.index`. Proofs know a constant this large only by its type.
pub type AllTiles = List<Tile>
  where it.size == columns * rows and every index in 0..it.size { it[index].index() == index }

pub const all_tiles: AllTiles =
  List.filled_by(columns * rows, index => Tile { x: index % columns, y: index / columns })

pub fn Tile.index(self) -> Size { @y * columns + @x }

pub proof fn is_listed(tile: Tile) {
  claim all_tiles.has(tile)

  prove all_tiles[tile.index()] == tile
}

pub fn Tile.next(self, direction: Direction) -> Tile? {
  claim if result is some(next) { @steps_to(next) == 1 }
  claim match direction {
    :north => if result is some(next) { next.y < @y } else { @y == 0 }
    :east => if result is some(next) { next.x > @x } else { @x == columns - 1 }
    :south => if result is some(next) { next.y > @y } else { @y == rows - 1 }
    :west => if result is some(next) { next.x < @x } else { @x == 0 }
  }

  tile_at(@x + direction.dx, @y + direction.dy)
}

pub fn Tile.neighbors(self) -> List<Tile> {
  claim every direction: Direction {
    if @next(direction) is some(next) { result.has(next) }
  }

  claim every next in result { @steps_to(next) == 1 }

  Direction.all.filter_map(direction => @next(direction))
}

// How many steps it takes over open ground. Nobody steps diagonally.
pub fn Tile.steps_to(self, other: Tile) -> Int { (other.x - @x).abs() + (other.y - @y).abs() }

pub fn Tile.distance_squared(self, other: Tile) -> Int {
  (dx, dy) = (other.x - @x, other.y - @y)
  dx * dx + dy * dy
}

// The extra half tile of radius makes a circle look round on the grid.
pub fn Tile.is_within(self, radius: Radius, center: Tile) -> Bool {
  claim result
    == (4 * ((@x - center.x).power(2) + (@y - center.y).power(2)) < (2 * radius + 1).power(2))

  @distance_squared(center) <= radius * radius + radius
}

// Two who are within 3 tiles, and each take a step at most, are then within 5.
pub proof fn steps_part_by_two(one: Tile, other: Tile, one_next: Tile, other_next: Tile) {
  require one.is_within(3, other)
  require one.steps_to(one_next) <= 1 and other.steps_to(other_next) <= 1
  claim one_next.is_within(5, other_next)

  (dx, dy) = (other.x - one.x, other.y - one.y)
  prove dx.abs() <= 3 and dy.abs() <= 3
  prove dx.abs() + dy.abs() <= 4
  (far_x, far_y) = (other_next.x - one_next.x, other_next.y - one_next.y)
  prove far_x.abs() <= 5 and far_y.abs() <= 5 and far_x.abs() + far_y.abs() <= 6
  prove far_x * far_x + far_y * far_y <= 30
}

// Whether someone here who looks that way has the target within 45 degrees of straight ahead.
pub fn Tile.faces(self, direction: Direction, target: Tile) -> Bool {
  // The target is at least as far ahead as it is to either side.
  claim result
    == ((target.x - @x) * direction.dx + (target.y - @y) * direction.dy
      >= ((target.x - @x) * direction.dy - (target.y - @y) * direction.dx).abs())

  (dx, dy) = (target.x - @x, target.y - @y)
  match direction {
    :north => -dy >= dx.abs()
    :east => dx >= dy.abs()
    :south => dy >= dx.abs()
    :west => -dx >= dy.abs()
  }
}

pub fn Tile.direction_to(self, target: Tile) -> Direction {
  claim @faces(result, target)

  (dx, dy) = (target.x - @x, target.y - @y)
  if dx.abs() > dy.abs() {
    if dx > 0 { :east } else { :west }
  } else {
    if dy > 0 { :south } else { :north }
  }
}

// Returns none for this very tile.
pub fn Tile.bearing_to(self, target: Tile) -> Bearing? {
  if target == self { return none }
  (dx, dy) = (target.x - @x, target.y - @y)
  if dy.abs() > 2 * dx.abs() {
    return if dy > 0 { :south } else { :north }
  }

  if dx.abs() > 2 * dy.abs() {
    return if dx > 0 { :east } else { :west }
  }

  match (dy > 0, dx > 0) {
    (true, true) => :south_east
    (true, false) => :south_west
    (false, true) => :north_east
    (false, false) => :north_west
  }
}

// Nobody faces a thing that they've turned their back on: a step ahead always brings it nearer.
pub proof fn what_is_faced_is_ahead(from: Tile, direction: Direction, target: Tile) {
  require from != target and from.faces(direction, target)
  claim from.next(direction) is some(ahead) and ahead.steps_to(target) < from.steps_to(target)
}

// Whether the straight line between the middles of two other tiles cuts through this one. Just
// touching a corner doesn't count.
pub fn Tile.is_between(self, from: Tile, to: Tile) -> Bool {
  if not min(from.x, to.x) <= @x <= max(from.x, to.x) { return false }
  if not min(from.y, to.y) <= @y <= max(from.y, to.y) { return false }

  cross = (to.x - from.x) * (@y - from.y) - (to.y - from.y) * (@x - from.x)
  self != from and self != to and 2 * cross.abs() < from.steps_to(to)
}

// Whatever hides an animal from you hides your light from it.
pub proof fn lines_run_both_ways(tile: Tile, from: Tile, to: Tile) {
  claim tile.is_between(from, to) == tile.is_between(to, from)
}
