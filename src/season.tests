import ./app { App }
import ./screen_fixtures { screen_after }
import ./season_fixtures { first_dawn, go_out, keys_for_season }

test "two billies that come home are the next night's flock, and two branches come too" {
  var state = first_dawn(120, "ddddswwwwww")
  dawn = screen_after("", edit state)
  expect [
    "Hill 120, turn 180",
    "2 of 7 goats home",
    "2 kept, 5 lost for good",
    "n: next night",
  ].all(text => dawn.shows(text))

  out = screen_after("n\r", edit state)
  expect [
    "Hill 121, turn 0", "Night 2 of 5: mist", "2 astray", "━ 180", "━ 110", "Wood -< -< __",
  ].all(text => out.shows(text))
  expect state.night.wildlife.flock() == [:billy, :billy]

  expect screen_after(" ".repeat(180), edit state).shows(" of 2 goats home")
}

test "at dusk, each later night has the ground and the branches that its hill has alone" {
  var state = App.new_season(120), dusks = List<Night>()
  for keys in keys_for_season(120) {
    _ = screen_after(keys, edit state)
    if state.screen is :dusk { dusks.push(state.night) }
  }

  expect dusks.size == 5
  for at, hill in [121, 122, 123, 124] {
    (night, alone) = (dusks[at + 1], App.new(u32(hill)).night)
    expect night.ground == alone.ground and night.fallen_branches == alone.fallen_branches
  }
}

test "a kid that's following at dawn is kept" {
  var state = first_dawn(8, "{" ".repeat(140)}tsssssssss")
  dawn = screen_after("", edit state)
  expect ["turn 160", "0 of 7 goats home", "1 kept"].all(text => dawn.shows(text))
  _ = screen_after("n", edit state)
  expect state.night.wildlife.flock() == [:kid]
}

test "a dawn with no goat kept offers the end of the season" {
  var state = first_dawn(29, "ddddc3\t1")
  dawn = screen_after("", edit state)
  expect ["0 of 7 goats home", "0 kept", "2 of 2 guesses right", "n end the season"].all(
    text => dawn.shows(text)
  )
}

test "the panel names the night and its hardship, as well as the hill" {
  var state = App.new_season(4_294_967_295)
  screen = screen_after(go_out, edit state)
  expect screen.shows("Night 1 of 5: clear") and screen.shows("Hill 4294967295, turn 0")
}

test "a night that's played alone says nothing of a season" {
  var state = App.new(120)
  for keys in ["\r", "ddddswwwwww{" ".repeat(180)}"] {
    screen = screen_after(keys, edit state)
    expect not screen.shows("Night") and not screen.shows("kept")
  }

  expect screen_after("", edit state).shows("n another night")
}
