// How far each whistle carries, and how it tells the animals apart.
import random
import ./flames { Flames }
import ./hardship { Hardship }
import ./hill { Hill }
import ./night { Action, Night }
import ./night_fixtures {
  Layout, boulders_at, east_of_outpost, night_with, outpost, stick_at, wait_turns,
}
import ./screen_fixtures { out_on, screen_after }
import ./species { Kind, Whistle }
import ./tiles { Tile }
import ./wildlife { Animal }

// Where the eyes are on each turn that a whistle is being answered.
fn answer_seen(ground: Hill, herder: Tile, animal: Animal, whistle: Whistle) -> List<Tile?> {
  var night = Layout { animals: [animal], ground, herder }.night()
  var seen = List<Tile?>()
  for action in [Action.whistle(whistle), :wait, :wait, :wait] {
    _ = night.act(action)
    seen.push(night.sightings().first_where(eyes => eyes.id == 0)?.at)
  }

  seen
}

// How many steps east it takes to end an animal's stare, by putting the light on its spot.
fn steps_to_tell(take night: Night, whistle: Whistle) -> Int {
  _ = night.act(:whistle(whistle))
  stare = night.sightings()
  expect stare.size == 1 and stare[0].at.y == outpost.y
  while night.sightings() == stare { _ = night.act(:walk(:east)) }
  expect night.is_lit(stare[0].at)
  night.herder.x - outpost.x
}

test "a sharp whistle doesn't carry as far as a call" {
  var night = night_with([east_of_outpost(:kid, 11), east_of_outpost(:kid, 20)])
  _ = night.act(:whistle(:sharp))
  expect night.wildlife.animals[0].last_whistle is none
  _ = night.act(:whistle(:call))
  expect night.wildlife.animals[0].last_whistle is not none
    and night.wildlife.animals[1].last_whistle is none
}

test "a sharp whistle carries as far as a long stick's reach, whatever is left of the stick" {
  (east, north, hears_sharp) = each((10, 3, true), (10, 4, false), (11, 0, false))
  at = tiles.tile_at(outpost.x + east, outpost.y - north) else panic("that's off the hill")
  deer = Animal { kind: :yearling, at }
  var night = Layout { animals: [deer], flames: stick_at(each(110, 55, 20, 0)) }.night()

  whistle = each(Whistle.all)
  _ = night.act(:whistle(whistle))
  expect (night.wildlife.animals[0].last_whistle is not none) == (hears_sharp or whistle is :call)
}

test "a call carries 10 tiles in wind, and 16 on any other night" {
  (east, north, in_wind, otherwise) =
    each((10, 3, true, true), (11, 0, false, true), (16, 0, false, true), (17, 0, false, false))
  at = tiles.tile_at(outpost.x + east, outpost.y - north) else panic("that's off the hill")
  tonight = each(Hardship.all)
  var night = night_with([Animal { kind: :nanny, at }], tonight)
  _ = night.act(:whistle(:call))
  expect (night.wildlife.animals[0].last_whistle is not none)
    == if tonight is :wind { in_wind } else { otherwise }
}

test "each species answers each whistle in its own way, whatever the dice say" {
  (kind, whistle, distance, pairs) = each(
    (Kind.kid, Whistle.call, 8, 1),
    (Kind.kid, Whistle.sharp, 8, 1),
    (Kind.vixen, Whistle.call, 12, 0),
    (Kind.vixen, Whistle.sharp, 8, 1),
    (Kind.yearling, Whistle.call, 8, 1),
    (Kind.yearling, Whistle.sharp, 12, 0),
    (Kind.wolf, Whistle.call, 4, 1),
    (Kind.wolf, Whistle.sharp, 8, 1),
  )
  var night = Layout { animals: [east_of_outpost(kind, 8)], rng: random.new(each(0..5)) }.night()
  _ = night.act(:whistle(whistle))
  expect night.sightings().size == pairs
  _ = wait_turns(edit night, 3)
  expect night.sightings().size == pairs
  expect night.wildlife.animals[0].at.steps_to(outpost) == distance
}

test "a fox or a deer with nowhere to run doesn't look up like a goat" {
  (kind, whistle) = each((Kind.vixen, Whistle.call), (Kind.yearling, Whistle.sharp))
  ground = boulders_at([Tile { x: 13, y: 4 }, Tile { x: 14, y: 5 }, Tile { x: 13, y: 6 }])
  var night = Layout { animals: [east_of_outpost(kind, 8)], ground }.night()
  _ = night.act(:whistle(whistle))
  expect night.sightings() == [] and night.wildlife.animals[0].at.steps_to(outpost) == 8
}

test "on rough ground and as far as eyes shine, a whistle tells each goat from its look-alike" (
  seed: u32,
) {
  (goat, other, whistle) = each(
    (Kind.kid, Kind.vixen, Whistle.call),
    (Kind.nanny, Kind.wolf, Whistle.call),
    (Kind.billy, Kind.yearling, Whistle.sharp),
  )
  var rng = random.new(seed)
  ground = Hill.generate(edit rng)
  herder = rng.choice(ground.open_ring(0, 18)) else panic("the clearing is open")

  // Within two tiles of the light, an animal may be minding the flame and not the whistle.
  in_view = ground.open_ring(0, 29).filter(tile => {
    tile.is_within(flames.Stick.long.reach, herder)
      and not Flames.new().light(herder, :clear).covers(tile, margin: 2)
      and not ground.hides(herder, tile)
  })

  for at in in_view {
    expect answer_seen(ground, herder, Animal { kind: goat, at }, whistle).all(spot => spot == at)
    expect answer_seen(ground, herder, Animal { kind: other, at }, whistle)[0] != at
  }
}

test "a call brings the wolf to the edge of the light, and no nearer" {
  var night = night_with([east_of_outpost(:wolf, 12)])
  for _ in 0..20 { _ = night.act(:whistle(:call)) }
  expect night.wildlife.animals[0].at.steps_to(outpost) == 4 and night.sightings().size == 1
}

test "a called wolf at the light's edge stares like a nanny, until one step tells them apart" {
  kind = each(Kind.nanny, Kind.wolf)
  expect steps_to_tell(night_with([east_of_outpost(kind, 4)]), :call) == 1
}

test "a fox or a deer that the flame has cornered stares until the light falls on it" {
  (kind, whistle, distance, steps) =
    each((Kind.vixen, Whistle.call, 4, 1), (Kind.yearling, Whistle.sharp, 5, 2))
  animal = east_of_outpost(kind, tiles.Row(distance))
  ground = boulders_at(animal.at.neighbors().filter(next => next.x >= animal.at.x))
  expect steps_to_tell(Layout { animals: [animal], ground }.night(), whistle) == steps
}

test "a sharp whistle tells a deer from the billy beside it, 9 tiles off" {
  var state = out_on(29)
  called = screen_after("ddddc", edit state)
  expect called.pair_at("9S") == (:mid, :green) and called.pair_at("9S 1E") == (:mid, :green)
  whistled = screen_after("x", edit state)
  expect whistled.pair_at("9S") is none and whistled.pair_at("9S 1E") == (:mid, :green)
}

test "a sharp whistle sends off deer that are as far away as eyes shine" {
  var state = out_on(14)
  called = screen_after("awwwwwc", edit state)
  expect called.pair_at("5N 8W") == (:high, :green) and called.pair_at("10N") == (:mid, :green)
  whistled = screen_after("x", edit state)
  expect whistled.pair_at("5N 8W") is none and whistled.pair_at("10N") is none
}
