import ./night { Action }
import ./screen_fixtures { screen_after }
import ./season_fixtures { before_heard, first_dawn, go_out, keys_for_season, with_byte_changed }

test "a season that's resumed at every key shows the same screens as one that never stops" {
  set_time_limit(120s)
  var straight = App.new_season(3), saved = encode(straight)
  for key in keys_for_season(3).join("").chars {
    var resumed = decode(saved)
    expect screen_after("{key}", edit resumed) == screen_after("{key}", edit straight)
    saved = encode(resumed)
  }

  expect straight.screen is :closing and straight.season?.tally.size == 5
}

test "on any hill, a season that's resumed after any moves goes on to the same dawn" (
  hill_number: u32,
  actions: List<Action>,
) {
  var straight = App.new_season(hill_number)
  for action in actions.first_items(60) {
    straight.act(action)
    straight.pin(:goat)
    straight.choose_next()
  }

  var resumed = decode(encode(straight))
  while not straight.night.is_over() {
    straight.act(:wait)
    resumed.act(:wait)
  }

  expect resumed.night.wildlife == straight.night.wildlife and resumed.score() == straight.score()
  expect encode(resumed) == encode(straight)
}

test "news that's half read is resumed where it was left" {
  var state = first_dawn(120, "")
  state.read_on("{"A long night. ".repeat(32)}The end.")
  page_two = screen_after("\r", edit state)
  var resumed = decode(encode(state))
  expect screen_after("", edit resumed) == page_two and page_two.shows("Enter: more")
  expect screen_after("\r", edit resumed).shows("The end.")
}

test "a season that was saved before sounds were remembered resumes, and goes on as any other" {
  var resumed = decode(before_heard), straight = App.new_season(29)
  _ = screen_after("{go_out}{" ".repeat(25)}", edit straight)
  expect resumed.night.turn == 25 and resumed.heard is none
  for _ in 25..40 {
    resumed.act(:wait)
    straight.act(:wait)
  }

  expect encode(resumed) == encode(straight)
}

test "other files aren't seasons, and nor is a night that was played alone" {
  expect decode(each("", "hello")) fails :not_a_season
  expect decode(encode(App.new(120))) fails :not_a_season
}

test "a season is refused if it's cut short anywhere, has any byte changed, or has one added" {
  saved = encode(first_dawn(120, "ddddswwwwww"))
  expect decode(saved).night.turn == 180
  expect decode(saved + [0]) fails :damaged
  for at in 0..saved.size {
    flaw: Flaw = if at < signature.size { :not_a_season } else { :damaged }
    expect decode(saved[..at]) fails Flaw(found) and found == flaw
    expect decode(with_byte_changed(saved, at)) fails Flaw(found) and found == flaw
  }
}
