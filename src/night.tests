import graph
import ./night_fixtures {
  Layout, boulders_at, east_of_outpost, far_wolf, fire_at, night_with, outpost, stick_at,
  wait_turns, walk_far,
}

// Only this file may fill in a Night's fields, so it does that for night_fixtures.tests.
pub fn arranged(layout: Layout, animals: [Animal]) -> Night {
  Night {
    hardship: layout.hardship,
    ground: layout.ground,
    herder: layout.herder,
    flames: layout.flames,
    fallen_branches: layout.branches,
    wildlife: Wildlife.new(animals),
    hunger: layout.hunger,
    rng: layout.rng,
  }
}

test "walking into the fire or off the hill takes no turn" {
  var night = Layout { herder: fireside }.night()
  expect night.act(:walk(:north)) fails :blocked
  walk_far(edit night, :south, 18)
  expect night.act(:walk(:south)) fails :edge
  expect night.turn == 18 and night.flames.stick == flames.full_stick - 18
}

test "wood is picked up in passing, and has to be carried back" {
  branches = [1, 2, 3, 4].map(offset => Tile { x: fireside.x + offset, y: fireside.y })
  var night = Layout { herder: fireside, branches }.night()
  expect night.act(:feed) fails :no_wood
  walk_far(edit night, :east, 3)
  expect night.act(:walk(:east)) == [:arms_full]
  expect night.fallen_branches == [night.herder]
  expect night.act(each(:feed, :take_stick)) fails :far_from_fire

  walk_far(edit night, :west, 2)
  expect night.act(:feed) == [:fed_fire]
  expect night.flames.fire == flames.fire_at_dusk - 7 + 105
}

test "a new stick costs the fire 20 turns, and is refused if that would put it out" {
  var night = Layout { herder: fireside }.night()
  _ = wait_turns(edit night, 50)
  expect night.act(:take_stick) == [:took_stick]
  expect night.flames.fire == 109 and night.flames.stick == 109

  _ = wait_turns(edit night, 88)
  expect night.act(:take_stick) fails :fire_too_low
  expect night.flames.fire == 21
}

test "an unfed fire gives warning, and then ends the night" {
  var night = Layout { herder: fireside }.night()
  expect wait_turns(edit night, flames.fire_at_dusk).filter(event => event is not :bleat(_))
    == [:stick_out, :fire_low, :fire_low, :fire_low]
  expect night.act(:wait) fails :night_over
}

test "a fire that's robbed of a stick gives warning too" {
  var night = Layout { herder: fireside }.night()
  _ = wait_turns(edit night, flames.fire_at_dusk - 51)
  expect night.act(:take_stick) == [:took_stick, :fire_low] and night.flames.fire == 30
  expect night.act(:take_stick) == [:took_stick, :fire_low] and night.flames.fire == 9
}

test "a fire that has just been fed isn't said to be sinking" {
  var night = Layout { herder: fireside, flames: Flames.new(branches: 1) }.night()
  _ = wait_turns(edit night, flames.fire_at_dusk - 16)
  expect night.act(:feed) == [:fed_fire] and night.flames.fire == 50
}

test "animals roam, and in the same way on the same hill" {
  var first = Night.new(3), second = Night.new(3)
  _ = wait_turns(edit first, 40)
  expect first.wildlife.animals.count(animal => second.wildlife.is_occupied(animal.at)) < 7
  _ = wait_turns(edit second, 40)
  expect first.wildlife.animals == second.wildlife.animals
}

test "each species answers each whistle in its own way, whatever the dice say" {
  (kind, whistle, distance, pairs) = each(
    (Kind.kid, Whistle.call, 8, 1),
    (Kind.kid, Whistle.sharp, 8, 1),
    (Kind.vixen, Whistle.call, 12, 0),
    (Kind.vixen, Whistle.sharp, 8, 1),
    (Kind.yearling, Whistle.call, 8, 1),
    (Kind.yearling, Whistle.sharp, 12, 0),
    (Kind.wolf, Whistle.call, 4, 1),
    (Kind.wolf, Whistle.sharp, 8, 1),
  )
  var night = Layout { animals: [east_of_outpost(kind, 8)], rng: random.new(each(0..5)) }.night()
  _ = night.act(:whistle(whistle))
  expect night.sightings().size == pairs
  _ = wait_turns(edit night, 3)
  expect night.sightings().size == pairs
  expect night.wildlife.animals[0].at.steps_to(outpost) == distance
}

test "a fox or a deer with nowhere to run doesn't look up like a goat" {
  (kind, whistle) = each((Kind.vixen, Whistle.call), (Kind.yearling, Whistle.sharp))
  ground = boulders_at([Tile { x: 13, y: 4 }, Tile { x: 14, y: 5 }, Tile { x: 13, y: 6 }])
  var night = Layout { animals: [east_of_outpost(kind, 8)], ground }.night()
  _ = night.act(:whistle(whistle))
  expect night.sightings() == [] and night.wildlife.animals[0].at.steps_to(outpost) == 8
}

// Where the eyes are on each turn that a whistle is being answered.
fn answer_seen(ground: Hill, herder: Tile, animal: Animal, whistle: Whistle) -> List<Tile?> {
  var night = Layout { animals: [animal], ground, herder }.night()
  var seen = List<Tile?>()
  for action in [Action.whistle(whistle), :wait, :wait, :wait] {
    _ = night.act(action)
    seen.push(night.sightings().first_where(eyes => eyes.id == 0)?.at)
  }

  seen
}

test "on rough ground and as far as eyes shine, a whistle tells each goat from its look-alike" (
  seed: u32,
) {
  (goat, other, whistle) = each(
    (Kind.kid, Kind.vixen, Whistle.call),
    (Kind.nanny, Kind.wolf, Whistle.call),
    (Kind.billy, Kind.yearling, Whistle.sharp),
  )
  var rng = random.new(seed)
  ground = Hill.generate(edit rng)
  herder = rng.choice(ground.open_ring(0, 18)) else panic("the clearing is open")

  // Within two tiles of the light, an animal may be minding the flame and not the whistle.
  in_view = ground.open_ring(0, 29).filter(tile => {
    tile.is_within(flames.Stick.long.reach, herder)
      and not Flames.new().light(herder, :clear).covers(tile, margin: 2)
      and not ground.hides(herder, tile)
  })

  for at in in_view {
    expect answer_seen(ground, herder, Animal { kind: goat, at }, whistle).all(spot => spot == at)
    expect answer_seen(ground, herder, Animal { kind: other, at }, whistle)[0] != at
  }
}

test "a sharp whistle doesn't carry as far as a call" {
  var night = night_with([east_of_outpost(:kid, 11), east_of_outpost(:kid, 20)])
  _ = night.act(:whistle(:sharp))
  expect night.wildlife.animals[0].last_whistle is none
  _ = night.act(:whistle(:call))
  expect night.wildlife.animals[0].last_whistle is not none
    and night.wildlife.animals[1].last_whistle is none
}

test "a sharp whistle carries as far as a long stick's reach, whatever is left of the stick" {
  (east, north, hears_sharp) = each((10, 3, true), (10, 4, false), (11, 0, false))
  at = tiles.tile_at(outpost.x + east, outpost.y - north) else panic("that's off the hill")
  deer = Animal { kind: :yearling, at }
  var night = Layout { animals: [deer], flames: stick_at(each(110, 55, 20, 0)) }.night()

  whistle = each(Whistle.all)
  _ = night.act(:whistle(whistle))
  expect (night.wildlife.animals[0].last_whistle is not none) == (hears_sharp or whistle is :call)
}

test "a call brings the wolf to the edge of the light, and no nearer" {
  var night = night_with([east_of_outpost(:wolf, 12)])
  for _ in 0..20 { _ = night.act(:whistle(:call)) }
  expect night.wildlife.animals[0].at.steps_to(outpost) == 4 and night.sightings().size == 1
}

// How many steps east it takes to end an animal's stare, by putting the light on its spot.
fn steps_to_tell(take night: Night, whistle: Whistle) -> Int {
  _ = night.act(:whistle(whistle))
  stare = night.sightings()
  expect stare.size == 1 and stare[0].at.y == outpost.y
  while night.sightings() == stare { _ = night.act(:walk(:east)) }
  expect night.is_lit(stare[0].at)
  night.herder.x - outpost.x
}

test "a called wolf at the light's edge stares like a nanny, until one step tells them apart" {
  kind = each(Kind.nanny, Kind.wolf)
  expect steps_to_tell(night_with([east_of_outpost(kind, 4)]), :call) == 1
}

test "a fox or a deer that the flame has cornered stares until the light falls on it" {
  (kind, whistle, distance, steps) =
    each((Kind.vixen, Whistle.call, 4, 1), (Kind.yearling, Whistle.sharp, 5, 2))
  animal = east_of_outpost(kind, tiles.Row(distance))
  ground = boulders_at(animal.at.neighbors().filter(next => next.x >= animal.at.x))
  expect steps_to_tell(Layout { animals: [animal], ground }.night(), whistle) == steps
}

test "a goat follows the stick home, and the last one home ends the night" {
  goat = Animal { kind: :nanny, at: Tile { x: 10, y: 20 } }
  var night = Layout { animals: [goat], has_far_goat: false, herder: Tile { x: 13, y: 20 } }.night()
  expect wait_turns(edit night, 3) is [:goat_changed(Animal { status: :following, .. })]
  walk_far(edit night, :east, 11)
  expect not night.is_over()
  expect wait_turns(edit night, 2) is [:goat_changed(Animal { status: :home, .. })]
  expect night.is_over()
}

test "a goat dawdles, and is lost by a herder who never waits" {
  var night = night_with([Animal { kind: :kid, at: Tile { x: 4, y: 5 }, status: :following }])
  walk_far(edit night, :east, 24)
  expect night.wildlife.count_goats(:following) == 1
  expect night.act(:walk(:east)) is [:goat_changed(Animal { status: :loose, .. })]
}

test "goats don't follow a dead stick" {
  var night = night_with([east_of_outpost(:kid, 1)])
  _ = wait_turns(edit night, flames.full_stick - 1)
  expect night.wildlife.count_goats(:following) == 1
  _ = wait_turns(edit night, 1)
  expect night.wildlife.count_goats(:following) == 0
}

// The turn on which the fire dies is next, and the stick has this many turns left.
fn last_turn_with(animals: [Animal], stick: Int) -> Night {
  var fuel = Flames.new()
  while fuel.fire > 1 {
    if fuel.fire == flames.full_stick + flames.stick_cost + 1 - stick { _ = fuel.take_stick() }
    fuel.burn()
  }

  expect (fuel.fire, fuel.stick) == (1, stick)
  Layout { animals, flames: fuel }.night()
}

test "a stick that goes out with the fire loses no goat, but one that's left behind still strays" {
  goats = [1, 4, 7].map(distance => Animal {
    ..east_of_outpost(:kid, tiles.Row(distance)),
    status: :following,
  })

  var night = last_turn_with(goats, stick: each(1, 2))
  _ = wait_turns(edit night, 1)
  expect night.wildlife.animals[..3].map(goat => goat.status) == [:following, :following, :loose]
}

test "nor does it gather a stray" {
  var night = last_turn_with([east_of_outpost(:kid, 2)], stick: 1)
  _ = night.act(:walk(:east))
  expect night.is_over() and night.wildlife.kept() == []
}

test "a whole flock fits round the fire, and doesn't pen the herder in" {
  flock = List.filled_by(7, i => Animal {
    kind: :nanny,
    at: Tile { x: hearth.x + i % 3 - 1, y: hearth.y + 4 + i / 3 },
  })

  var night = Layout { animals: flock, herder: from_hearth(0, 2) }.night()
  _ = wait_turns(edit night, 15)
  expect night.wildlife.count_goats(:home) == 7
  walk_far(edit night, each(:east, :south, :west), 5)
}

fn from_hearth(east: Int, south: Int) -> Tile {
  tiles.tile_at(hearth.x + east, hearth.y + south) else panic("that's off the hill")
}

test "a goat that's going home walks round a wolf that stands in its way" {
  animals = [
    Animal { kind: :billy, at: from_hearth(6, 0) },
    Animal { kind: :wolf, at: from_hearth(5, 0) },
  ]
  hunger = hunt.strikes_at(:clear) - 10
  var night = Layout { animals, has_far_goat: false, herder: fireside, hunger }.night()
  while not night.is_over() { _ = night.act(:wait) }
  expect night.wildlife.animals[0].status == :home
}

test "a latecomer doesn't wander off on its way round the goats that are home" {
  settled = [(1, -2), (2, -1), (2, 0), (2, 1), (1, 2)].map(((east, south)) => Animal {
    kind: :kid,
    at: from_hearth(east, south),
    status: :home,
  })

  animals = settled + [Animal { kind: :nanny, at: from_hearth(4, 0) }]
  var night = Layout { animals, herder: from_hearth(3, 2), flames: fire_at(50) }.night()
  _ = wait_turns(edit night, 12)
  expect night.wildlife.count_goats(:home) == 6
}

// Seven goats near the fire, with those that are home on the side that the rest come from. The
// herder is nearby, and so are a fox, a deer and the wolf, which may be hunting.
fn crowded_camp(seed: u32, fire: Int) -> Night {
  var rng = random.new(seed), fuel = fire_at(fire + flames.stick_cost)
  if rng.chance(0.5) { _ = fuel.take_stick() }
  while fuel.fire > fire { fuel.burn() }

  ground = Hill.generate(edit rng)
  herder = rng.choice(ground.open_ring(0, 12)) else panic("the clearing is open")
  light = fuel.light(herder, :clear)
  side = rng.choice(ground.open_ring(5, 6)) else panic("the clearing is open")
  from_side = ground.open_ring(0, 9).sorted_by(tile => tile.distance_squared(side))

  rim = from_side.filter(tile => tile.is_within(2, hearth) and not tile.is_within(1, hearth))
  var animals = rim.first_items(rng.below(7)).map(at => Animal { kind: :kid, at, status: :home })
  outside = from_side.filter(tile => light.fire_covers(tile, 2) and not tile.is_within(2, hearth))
  for at in rng.sample(outside.first_items(20), 7 - animals.size) {
    animals.push(Animal { kind: :nanny, at })
  }

  for kind in [Kind.vixen, Kind.yearling, Kind.wolf] {
    free = from_side.filter(tile => not light.covers(tile) and animals.all(one => one.at != tile))
    at = rng.choice(free.first_items(12)) else panic("the dark has room")
    animals.push(Animal { kind, at })
  }

  hunger = if rng.chance(0.5) { hunt.howls_at(:clear) } else { 0 }
  Layout { animals, has_far_goat: false, ground, herder, flames: fuel, hunger, rng }.night()
}

// Whether a goat here could reach the fire without straying from the firelight, once the goats that
// are still walking have moved on.
fn Night.has_way_home(self, from: Tile) -> Bool {
  in_the_way = @wildlife.animals.filter(other => not other.is_goat_out()).map(other => other.at)
  reachable = graph.reachable([from], tile => tile.neighbors().filter(next => {
    @light().fire_covers(next, 2) and next != @herder and not in_the_way.has(next)
  }))

  reachable.any(tile => tile.is_within(2, hearth))
}

fn expect_all_get_home(take night: Night, action: Action) {
  var shut_in = Set<Size>()
  while night.turn < 30 and not night.is_over() {
    _ = night.act(action)
    for id, goat in night.wildlife.animals {
      if not goat.is_goat_out() { continue }
      expect night.light().fire_covers(goat.at, 2)
      if not night.has_way_home(goat.at) { shut_in.add(id) }
    }
  }

  for id, goat in night.wildlife.animals[..7] { expect goat.status is :home or shut_in.has(id) }
}

test "a goat near the firelight stays near it, and gets home unless it's shut in" (seed: u32) {
  expect_all_get_home(crowded_camp(seed, fire: each(160, 110, 45)), each(:wait, :whistle(:sharp)))
}

test "it gets past a fox or a deer that paces to and fro between the fire and the stick" {
  (seed, fire) = each((906, 110), (2772, 160), (18118, 45), (31137, 160))
  expect_all_get_home(crowded_camp(u32(seed), fire), :wait)
}

test "the nearest stray bleats from where it really is" {
  var night = night_with([east_of_outpost(:kid, 20)])
  events = wait_turns(edit night, 20)
  expect events == [:bleat(night.wildlife.animals[0].at)]
}

test "it does so while another goat screams" {
  animals = [east_of_outpost(:kid, 20), far_wolf]
  var night = Layout { animals, hunger: hunt.howls_at(:clear) }.night()
  _ = wait_turns(edit night, 19)
  events = wait_turns(edit night, 1)
  expect events == [:bleat(night.wildlife.animals[0].at), :scream(night.wildlife.animals[2].at)]
}

// The wolf among these is ready to strike.
fn hungry(animals: [Animal]) -> Layout { Layout { animals, hunger: hunt.strikes_at(:clear) } }

test "the wolf howls, and its quarry screams, long before it strikes" {
  var night = night_with([far_wolf])
  expect wait_turns(edit night, 70)
    .has(:howl((night.wildlife.wolf() else panic("it was placed")).at))
  expect wait_turns(edit night, 35).any(event => event is :scream(_))
    and night.wildlife.count_goats(:taken) == 0
  expect wait_turns(edit night, 1) is [:goat_changed(Animal { status: :taken, .. })]
  expect night.is_over()
}

test "a goat in the light is safe until the stick goes out" {
  var night = hungry([east_of_outpost(:wolf, 4), east_of_outpost(:kid, 3)]).night()
  for _ in 1..flames.full_stick { _ = night.act(:whistle(:call)) }
  expect night.wildlife.animals[1].status == :following
  _ = wait_turns(edit night, 10)
  expect night.wildlife.animals[1].status == :taken and night.hunger < 10
}

test "a hungry wolf can't reach into the light" {
  goat = Animal { ..east_of_outpost(:kid, 3), status: :following }
  var night = hungry([east_of_outpost(:wolf, 4), goat]).night()
  _ = wait_turns(edit night, 10)
  expect night.wildlife.count_goats(:taken) == 0
}

test "a goat that's seen in the light isn't lost by the next key" {
  goat = Animal { ..east_of_outpost(:kid, 3), status: :following }

  // The light leaves it, since the stick burns down to half or the herder walks on.
  (stick, action) = each((56, Action.wait), (100, Action.walk(:west)))
  var night =
    Layout { ..hungry([east_of_outpost(:wolf, 4), goat]), flames: stick_at(stick) }.night()
  expect night.is_lit(night.wildlife.animals[1].at)
  _ = night.act(action)
  expect not night.is_lit(night.wildlife.animals[1].at)
  expect night.wildlife.animals[1].status == :following
}

test "a whistle draws the wolf's mind off its quarry" {
  var night = hungry([east_of_outpost(:wolf, 6), east_of_outpost(:kid, 7)]).night()
  _ = night.act(:whistle(each(:call, :sharp)))
  _ = wait_turns(edit night, 3)
  expect night.wildlife.count_goats(:taken) == 0
  _ = wait_turns(edit night, 6)
  expect night.wildlife.count_goats(:taken) == 1
}

test "carrying the light to the wolf ends its hunt" {
  var night = hungry([east_of_outpost(:wolf, 4), east_of_outpost(:kid, 5)]).night()
  expect night.act(:walk(:east)) == [:wolf_driven_off]
  expect night.hunger == 1
}

test "a wolf that runs out of a shadow into the light ends its hunt too" {
  ground = boulders_at([Tile { x: 7, y: 5 }, Tile { x: 9, y: 5 }])
  var night = Layout { ..hungry([east_of_outpost(:wolf, 3)]), ground }.night()
  events = night.act(:wait)
  expect night.is_lit(night.wildlife.animals[0].at)
  expect events == [:wolf_driven_off] and night.hunger == 1
}

test "a goat that was taken has no eyes, and hides nobody else's" {
  gone = Animal { ..east_of_outpost(:kid, 5), status: :taken, gaze: :west }
  var night = night_with([gone, east_of_outpost(:hind, 8)])
  _ = night.act(:whistle(:call))
  expect night.sightings() is [Sighting { id: 1, .. }] and not night.wildlife.is_occupied(gone.at)
}

test "mist draws in the reach of the stick, and nothing else does" {
  (stick, in_mist, otherwise) = each((110, 7, 10), (56, 7, 10), (55, 6, 8), (21, 6, 8), (20, 5, 6))
  (tonight, distance) = (each(Hardship.all), each(4..=11))
  goat = Animal { ..east_of_outpost(:nanny, tiles.Row(distance)), gaze: :west }
  night = Layout { animals: [goat], flames: stick_at(stick), hardship: tonight }.night()
  reach = if tonight is :mist { in_mist } else { otherwise }
  expect night.sightings().size == if distance <= reach { 1 } else { 0 }
}

test "the light is as wide in mist as on a clear night" {
  var misty = night_with([], :mist), clear = night_with([])
  turns = each(0, 55, 90)
  _ = wait_turns(edit misty, turns) + wait_turns(edit clear, turns)
  expect tiles.all_tiles.all(tile => misty.is_lit(tile) == clear.is_lit(tile))
}

test "a call carries 10 tiles in wind, and 16 on any other night" {
  (east, north, in_wind, otherwise) =
    each((10, 3, true, true), (11, 0, false, true), (16, 0, false, true), (17, 0, false, false))
  at = tiles.tile_at(outpost.x + east, outpost.y - north) else panic("that's off the hill")
  tonight = each(Hardship.all)
  var night = night_with([Animal { kind: :nanny, at }], tonight)
  _ = night.act(:whistle(:call))
  expect (night.wildlife.animals[0].last_whistle is not none)
    == if tonight is :wind { in_wind } else { otherwise }
}

test "a branch adds 20 to the fire in rain, and 35 on any other night" {
  hardship = each(Hardship.all)
  var night = Layout { herder: fireside, flames: fire_at(100, branches: 3), hardship }.night()
  _ = night.act(:feed)
  expect night.flames.fire == if night.hardship is :rain { 159 } else { 204 }
}

fn Night.turns_to_howl(edit self) -> Int {
  start = @turn
  while not @act(:wait).any(event => event is :howl(_)) {}
  @turn - start
}

test "a hungry night's wolf howls 40 turns sooner, after dusk and after a meal" {
  tonight = each(Hardship.all)
  var night = night_with([east_of_outpost(:wolf, 38), east_of_outpost(:kid, 36)], tonight)
  turns = if tonight is :hunger { 30 } else { 70 }
  expect night.turns_to_howl() == turns
  while night.wildlife.count_goats(:taken) == 0 { _ = night.act(:wait) }
  expect night.turns_to_howl() == turns
}

test "it still can't strike for 35 turns after that" {
  // The goat stands and stares at the stick, from the dark.
  animals = [east_of_outpost(:wolf, 6), east_of_outpost(:kid, 5)]
  var night = Layout { animals, hardship: :hunger, hunger: 30 }.night()
  _ = wait_turns(edit night, 35)
  expect night.wildlife.count_goats(:taken) == 0
  _ = wait_turns(edit night, 1)
  expect night.wildlife.count_goats(:taken) == 1
}

test "it howls 40 turns sooner after it has been driven off, too" {
  var night = night_with([east_of_outpost(:wolf, 4)], :hunger)
  expect night.act(:walk(:east)) == [:wolf_driven_off]
  expect night.turns_to_howl() == 29
}
