const middle = Tile { x: 20, y: 20 }

// Walks the line in tiny steps, and collects the tiles that it's well inside.
fn tiles_crossed(from: Tile, to: Tile) -> Set<Tile> {
  var crossed = Set<Tile>()
  for part in 0..=1000 {
    x = from.x * 1000 + 500 + (to.x - from.x) * part
    y = from.y * 1000 + 500 + (to.y - from.y) * part
    tile = Tile { x: x / 1000, y: y / 1000 }
    if x % 1000 != 0 and y % 1000 != 0 and tile != from and tile != to { crossed.add(tile) }
  }

  crossed
}

test "there's no step off the edge" {
  expect Tile { x: 0, y: 0 }.neighbors() == [Tile { x: 1, y: 0 }, Tile { x: 0, y: 1 }]
  expect Tile { x: columns - 1, y: rows - 1 }.neighbors().size == 2
}

test "a tile's index finds it again" (tile: Tile) { expect all_tiles[tile.index()] == tile }

test "a gaze takes in 45 degrees to each side" {
  expect middle.faces(:north, Tile { x: each(15, 20, 25), y: 15 })
  expect not middle.faces(:north, Tile { x: each(14, 26), y: 15 })
  expect not middle.faces(each(:east, :south, :west), Tile { x: 20, y: 15 })
}

test "the tiles between two others are those that a ruler crosses" {
  for target in all_tiles.filter(tile => tile.is_within(10, middle)) {
    between = all_tiles.filter(tile => tile.is_between(middle, target))
    expect Set.of(between) == tiles_crossed(middle, target)
  }
}

test "a bearing is a diagonal until one leg is over twice the other" {
  (dx, dy, letters) = each(
    (0, -1, "N"),
    (2, -5, "N"),
    (2, -4, "NE"),
    (4, -2, "NE"),
    (5, -2, "E"),
    (4, 2, "SE"),
    (-2, 5, "S"),
    (-2, 4, "SW"),
    (-5, 2, "W"),
    (-1, -1, "NW"),
  )
  from = Tile { x: 20, y: 20 }
  expect from.bearing_to(Tile { x: Column(20 + dx), y: Row(20 + dy) })?.letters == letters
  expect from.bearing_to(from) is none
}

test "a bearing's letters are the initials of its words" {
  for bearing in Bearing.all {
    initials = bearing.words.split('-').map(word => word.first_bytes(1).upper_ascii())
    expect initials.join("") == bearing.letters
  }
}
