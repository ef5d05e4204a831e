import ./hardship { Hardship }
import ./night_fixtures { Layout, east_of_outpost, night_with, stick_at, wait_turns }

const herder = Tile { x: 2, y: 5 }
const fox = Animal { kind: :vixen, at: Tile { x: 9, y: 5 }, gaze: :west }

fn seen(
  animals: [Animal],
  ground: Hill = Hill.bare(),
  stick: flames.Stick? = :long,
) -> List<Sighting> {
  sightings(Wildlife.new(animals), ground, Light { herder, stick, fire_glow: 4 })
}

test "an animal that faces the stick shows its eyes" {
  expect seen([fox]) == [Sighting { id: 0, at: fox.at, height: :low, tint: :amber }]
}

test "an animal that grazes or looks elsewhere shows no eyes" {
  gaze: tiles.Direction? = each(none, :north, :east, :south)
  expect seen([Animal { ..fox, gaze }]) == []
}

test "a boulder or a bush in between hides the eyes" {
  var ground = Hill.bare()
  ground.obstacles[Tile { x: 6, y: 4 }] = :boulder
  expect seen([fox], ground).size == 1
  ground.obstacles[Tile { x: each(3..9), y: 5 }] = each(:boulder, :juniper)
  expect seen([fox], ground) == []
}

test "another animal in between hides the eyes, even one that can't be seen" {
  expect seen([fox, Animal { kind: :hind, at: Tile { x: 7, y: 5 } }]) == []
}

test "eyes shine between two boulders that meet at a corner" {
  var ground = Hill.bare()
  for tile in [Tile { x: 5, y: 9 }, Tile { x: 6, y: 8 }] { ground.obstacles[tile] = :boulder }
  expect seen([Animal { ..fox, at: Tile { x: 7, y: 10 } }], ground).size == 1
}

test "a shorter stick reaches less far" {
  (stick, reach) = each((flames.Stick.long, 10), (flames.Stick.half, 8), (flames.Stick.stub, 6))
  expect seen([Animal { ..fox, at: Tile { x: 2 + reach, y: 5 } }], stick: stick).size == 1
  expect seen([Animal { ..fox, at: Tile { x: 3 + reach, y: 5 } }], stick: stick) == []
}

test "nothing shines once the stick is out" {
  expect seen([Animal { ..fox, at: Tile { x: 4, y: 5 } }], stick: none) == []
}

test "an animal in the light is more than a pair of eyes" {
  expect seen([Animal { ..fox, at: Tile { x: 5, y: 5 } }]) == []
}

test "mist draws in the reach of the stick, and nothing else does" {
  (stick, in_mist, otherwise) = each((110, 7, 10), (56, 7, 10), (55, 6, 8), (21, 6, 8), (20, 5, 6))
  (tonight, distance) = (each(Hardship.all), each(4..=11))
  goat = Animal { ..east_of_outpost(:nanny, tiles.Row(distance)), gaze: :west }
  night = Layout { animals: [goat], flames: stick_at(stick), hardship: tonight }.night()
  reach = if tonight is :mist { in_mist } else { otherwise }
  expect night.sightings().size == if distance <= reach { 1 } else { 0 }
}

test "the light is as wide in mist as on a clear night" {
  var misty = night_with([], :mist), clear = night_with([])
  turns = each(0, 55, 90)
  _ = wait_turns(edit misty, turns) + wait_turns(edit clear, turns)
  expect tiles.all_tiles.all(tile => misty.is_lit(tile) == clear.is_lit(tile))
}

test "a goat that was taken has no eyes, and hides nobody else's" {
  gone = Animal { ..east_of_outpost(:kid, 5), status: :taken, gaze: :west }
  var night = night_with([gone, east_of_outpost(:hind, 8)])
  _ = night.act(:whistle(:call))
  expect night.sightings() is [Sighting { id: 1, .. }] and not night.wildlife.is_occupied(gone.at)
}
