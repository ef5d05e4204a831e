const herder = Tile { x: 2, y: 5 }
const fox = Animal { kind: :vixen, at: Tile { x: 9, y: 5 }, gaze: :west }

fn seen(
  animals: [Animal],
  ground: Hill = Hill.bare(),
  stick: flames.Stick? = :long,
) -> List<Sighting> {
  sightings(Wildlife.new(animals), ground, Light { herder, stick, fire_glow: 4 })
}

test "an animal that faces the stick shows its eyes" {
  expect seen([fox]) == [Sighting { id: 0, at: fox.at, height: :low, tint: :amber }]
}

test "one that grazes or looks elsewhere shows nothing" {
  gaze: tiles.Direction? = each(none, :north, :east, :south)
  expect seen([Animal { ..fox, gaze }]) == []
}

test "a boulder or a bush in between hides the eyes" {
  var ground = Hill.bare()
  ground.obstacles[Tile { x: 6, y: 4 }] = :boulder
  expect seen([fox], ground).size == 1
  ground.obstacles[Tile { x: each(3..9), y: 5 }] = each(:boulder, :juniper)
  expect seen([fox], ground) == []
}

test "so does another animal, even one that can't be seen" {
  expect seen([fox, Animal { kind: :hind, at: Tile { x: 7, y: 5 } }]) == []
}

test "eyes shine between two boulders that meet at a corner" {
  var ground = Hill.bare()
  for tile in [Tile { x: 5, y: 9 }, Tile { x: 6, y: 8 }] { ground.obstacles[tile] = :boulder }
  expect seen([Animal { ..fox, at: Tile { x: 7, y: 10 } }], ground).size == 1
}

test "a shorter stick reaches less far" {
  (stick, reach) = each((flames.Stick.long, 10), (flames.Stick.half, 8), (flames.Stick.stub, 6))
  expect seen([Animal { ..fox, at: Tile { x: 2 + reach, y: 5 } }], stick: stick).size == 1
  expect seen([Animal { ..fox, at: Tile { x: 3 + reach, y: 5 } }], stick: stick) == []
}

test "nothing shines once the stick is out" {
  expect seen([Animal { ..fox, at: Tile { x: 4, y: 5 } }], stick: none) == []
}

test "an animal in the light is more than a pair of eyes" {
  expect seen([Animal { ..fox, at: Tile { x: 5, y: 5 } }]) == []
}
