import ./night_fixtures { boulders_at }

test "all open ground can be walked to from the fire" (seed: u32) {
  var rng = random.new(seed)
  hill = Hill.generate(edit rng)
  var reached = Set.of([fireside]), waiting: List<Tile> = [fireside]
  while waiting.pop() is some(tile) {
    for next in tile.neighbors() {
      if hill.is_open(next) and not reached.has(next) {
        reached.add(next)
        waiting.push(next)
      }
    }
  }

  expect reached.size + hill.obstacles.size == all_tiles.size
  expect 50 < hill.obstacles.size < 400
  expect hill.obstacles.all((tile, _) => tile == hearth or not tile.is_within(6, hearth))
}

test "a walled-in corner is overgrown" {
  var hill = boulders_at([Tile { x: 1, y: 0 }, Tile { x: 0, y: 1 }])
  hill.fill_pockets()
  expect hill.obstacles.get(Tile { x: 0, y: 0 }) == :juniper and hill.obstacles.size == 4
}

test "a boulder hides what's behind it, and not itself" {
  hill = boulders_at([Tile { x: 5, y: 5 }])
  eye = Tile { x: 2, y: 5 }
  expect hill.hides(eye, Tile { x: 8, y: 5 })
  expect not hill.hides(eye, each(Tile { x: 5, y: 5 }, Tile { x: 8, y: 8 }))
}

test "a route goes round a wall" {
  hill = boulders_at([Tile { x: 5, y: 4 }, Tile { x: 5, y: 5 }, Tile { x: 5, y: 6 }])
  goal = Tile { x: 6, y: 5 }
  var at = Tile { x: 4, y: 5 }, steps = 0
  while hill.next_toward(at, tile => tile.steps_to(goal), _ => 0) is some(next) {
    expect hill.is_open(next) and at.steps_to(next) == 1
    (at, steps) = (next, steps + 1)
  }

  expect at == goal and steps == 6
  expect hill.next_toward(at, tile => tile.steps_to(Tile { x: 5, y: 5 }), _ => 0) is none
}

test "a route avoids a tile that's worth a detour" {
  (start, crowded, goal) = (Tile { x: 4, y: 5 }, Tile { x: 5, y: 5 }, Tile { x: 6, y: 5 })
  next = Hill.bare().next_toward(
    start,
    tile => tile.steps_to(goal),
    tile => {
      if tile == crowded { 5 } else { 0 }
    },
  )

  expect next is some(tile) and tile != crowded
}
