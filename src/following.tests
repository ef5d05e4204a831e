// When a goat follows the stick, and when it strays again.
import ./app { App }
import ./flames { Flames }
import ./night { Night }
import ./night_fixtures { Layout, east_of_outpost, night_with, wait_turns, walk_far }
import ./screen_fixtures { screen_after }
import ./season_fixtures { first_dawn, go_out }
import ./tiles { Tile }
import ./wildlife { Animal }

// The turn on which the fire dies is next, and the stick has this many turns left.
fn last_turn_with(animals: [Animal], stick: Int) -> Night {
  var fuel = Flames.new()
  while fuel.fire > 1 {
    if fuel.fire == flames.full_stick + flames.stick_cost + 1 - stick { _ = fuel.take_stick() }
    fuel.burn()
  }

  expect (fuel.fire, fuel.stick) == (1, stick)
  Layout { animals, flames: fuel }.night()
}

// The herder waits, takes a stick and walks west to a kid. The fire lasts until turn 160.
fn lead_a_kid(waits: Size) -> Text { "{" ".repeat(waits)}t{"a".repeat(9)}" }

test "a goat follows the stick home, and the last one home ends the night" {
  goat = Animal { kind: :nanny, at: Tile { x: 10, y: 20 } }
  var night = Layout { animals: [goat], has_far_goat: false, herder: Tile { x: 13, y: 20 } }.night()
  expect wait_turns(edit night, 3) is [:goat_changed(Animal { status: :following, .. })]
  walk_far(edit night, :east, 11)
  expect not night.is_over()
  expect wait_turns(edit night, 2) is [:goat_changed(Animal { status: :home, .. })]
  expect night.is_over()
}

test "a goat dawdles, and is lost by a herder who never waits" {
  var night = night_with([Animal { kind: :kid, at: Tile { x: 4, y: 5 }, status: :following }])
  walk_far(edit night, :east, 24)
  expect night.wildlife.count_goats(:following) == 1
  expect night.act(:walk(:east)) is [:goat_changed(Animal { status: :loose, .. })]
}

test "goats don't follow a dead stick" {
  var night = night_with([east_of_outpost(:kid, 1)])
  _ = wait_turns(edit night, flames.full_stick - 1)
  expect night.wildlife.count_goats(:following) == 1
  _ = wait_turns(edit night, 1)
  expect night.wildlife.count_goats(:following) == 0
}

test "a stick that goes out with the fire loses no goat, but one that's left behind still strays" {
  goats = [1, 4, 7].map(distance => Animal {
    ..east_of_outpost(:kid, tiles.Row(distance)),
    status: :following,
  })

  var night = last_turn_with(goats, stick: each(1, 2))
  _ = wait_turns(edit night, 1)
  expect night.wildlife.animals[..3].map(goat => goat.status) == [:following, :following, :loose]
}

test "a stick that goes out with the fire gathers no stray" {
  var night = last_turn_with([east_of_outpost(:kid, 2)], stick: 1)
  _ = night.act(:walk(:east))
  expect night.is_over() and night.wildlife.kept() == []
}

test "a season keeps a kid that's following when the stick goes out with the fire" {
  var state = first_dawn(10, lead_a_kid(50))
  dawn = screen_after("", edit state)
  expect ["turn 160", "1 following", "1 kept"].all(text => dawn.shows(text))
  expect state.news.contains("Your stick gutters out")
    and not state.news.contains("lost your light")
  _ = screen_after("n", edit state)
  expect state.night.wildlife.flock() == [:kid]
}

test "in a lone night, a kid goes on following when the stick goes out with the fire" {
  var state = App.new(10)
  dawn = screen_after("\r{lead_a_kid(50)}{" ".repeat(100)}", edit state)
  expect ["DAWN", "turn 160", "1 following"].all(text => dawn.shows(text))
  expect not state.news.contains("lost your light")
}

test "a kid strays if the stick goes out a turn before the fire" {
  var state = App.new_season(10)
  before = screen_after("{go_out}{lead_a_kid(49)}{" ".repeat(100)}", edit state)
  expect before.shows("turn 159") and state.news.contains("A kid has lost your light")
  dawn = screen_after(" ", edit state)
  expect ["turn 160", "0 following", "0 kept"].all(text => dawn.shows(text))
}
