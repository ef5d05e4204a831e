// The wolf's hunt: when it howls, when it strikes, and what keeps a goat from it.
import ./flames
import ./hardship { Hardship }
import ./hunt
import ./night { Action, Night }
import ./night_fixtures {
  Layout, boulders_at, east_of_outpost, far_wolf, night_with, stick_at, wait_turns,
}
import ./tiles { Tile }
import ./wildlife { Animal }

// The wolf among these is ready to strike.
fn hungry(animals: [Animal]) -> Layout { Layout { animals, hunger: hunt.strikes_at(:clear) } }

fn Night.turns_to_howl(edit self) -> Int {
  start = @turn
  while not @act(:wait).any(event => event is :howl(_)) {}
  @turn - start
}

test "the wolf howls, and its quarry screams, long before it strikes" {
  var night = night_with([far_wolf])
  expect wait_turns(edit night, 70)
    .has(:howl((night.wildlife.wolf() else panic("it was placed")).at))
  expect wait_turns(edit night, 35).any(event => event is :scream(_))
    and night.wildlife.count_goats(:taken) == 0
  expect wait_turns(edit night, 1) is [:goat_changed(Animal { status: :taken, .. })]
  expect night.is_over()
}

test "a hungry night's wolf howls 40 turns sooner, after dusk and after a meal" {
  tonight = each(Hardship.all)
  var night = night_with([east_of_outpost(:wolf, 38), east_of_outpost(:kid, 36)], tonight)
  turns = if tonight is :hunger { 30 } else { 70 }
  expect night.turns_to_howl() == turns
  while night.wildlife.count_goats(:taken) == 0 { _ = night.act(:wait) }
  expect night.turns_to_howl() == turns
}

test "a hungry night's wolf still can't strike for 35 turns after its howl" {
  // The goat stands and stares at the stick, from the dark.
  animals = [east_of_outpost(:wolf, 6), east_of_outpost(:kid, 5)]
  var night = Layout { animals, hardship: :hunger, hunger: 30 }.night()
  _ = wait_turns(edit night, 35)
  expect night.wildlife.count_goats(:taken) == 0
  _ = wait_turns(edit night, 1)
  expect night.wildlife.count_goats(:taken) == 1
}

test "a hungry night's wolf howls 40 turns sooner after it has been driven off" {
  var night = night_with([east_of_outpost(:wolf, 4)], :hunger)
  expect night.act(:walk(:east)) == [:wolf_driven_off]
  expect night.turns_to_howl() == 29
}

test "a goat in the light is safe until the stick goes out" {
  var night = hungry([east_of_outpost(:wolf, 4), east_of_outpost(:kid, 3)]).night()
  for _ in 1..flames.full_stick { _ = night.act(:whistle(:call)) }
  expect night.wildlife.animals[1].status == :following
  _ = wait_turns(edit night, 10)
  expect night.wildlife.animals[1].status == :taken and night.hunger < 10
}

test "a hungry wolf can't reach into the light" {
  goat = Animal { ..east_of_outpost(:kid, 3), status: :following }
  var night = hungry([east_of_outpost(:wolf, 4), goat]).night()
  _ = wait_turns(edit night, 10)
  expect night.wildlife.count_goats(:taken) == 0
}

test "a goat that's seen in the light isn't lost by the next key" {
  goat = Animal { ..east_of_outpost(:kid, 3), status: :following }

  // The light leaves it, since the stick burns down to half or the herder walks on.
  (stick, action) = each((56, Action.wait), (100, Action.walk(:west)))
  var night =
    Layout { ..hungry([east_of_outpost(:wolf, 4), goat]), flames: stick_at(stick) }.night()
  expect night.is_lit(night.wildlife.animals[1].at)
  _ = night.act(action)
  expect not night.is_lit(night.wildlife.animals[1].at)
  expect night.wildlife.animals[1].status == :following
}

test "a whistle draws the wolf's mind off its quarry" {
  var night = hungry([east_of_outpost(:wolf, 6), east_of_outpost(:kid, 7)]).night()
  _ = night.act(:whistle(each(:call, :sharp)))
  _ = wait_turns(edit night, 3)
  expect night.wildlife.count_goats(:taken) == 0
  _ = wait_turns(edit night, 6)
  expect night.wildlife.count_goats(:taken) == 1
}

test "carrying the light to the wolf ends its hunt" {
  var night = hungry([east_of_outpost(:wolf, 4), east_of_outpost(:kid, 5)]).night()
  expect night.act(:walk(:east)) == [:wolf_driven_off]
  expect night.hunger == 1
}

test "a wolf that runs out of a shadow into the light ends its hunt" {
  ground = boulders_at([Tile { x: 7, y: 5 }, Tile { x: 9, y: 5 }])
  var night = Layout { ..hungry([east_of_outpost(:wolf, 3)]), ground }.night()
  events = night.act(:wait)
  expect night.is_lit(night.wildlife.animals[0].at)
  expect events == [:wolf_driven_off] and night.hunger == 1
}
