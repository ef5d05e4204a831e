// Dawn's count of the guesses that were right.
import random
import ./app { App }
import ./night_fixtures { Layout }
import ./screen_fixtures { out_on, screen_after }
import ./species { Species }
import ./tiles { Direction }

fn panel_at_dawn(take state: App) -> List<Text> {
  screen_after(" ".repeat(180), edit state).panel_lines()
}

test "a stag that's pinned three times as it ambles shows three pins, and counts once" {
  var state = out_on(55)
  expect screen_after("aaaac3    3  3", edit state).panel_lines()[15..19]
    == ["3 pins (u: pull up last)", "deer? 6N 5W", "deer? 5N 5W", "deer? 4N 5W"]
  expect panel_at_dawn(state).has("1 of 1 guesses right")
}

test "a wrong pin spoils its animal unless it's pulled up or replaced, and two animals are two" {
  (hill, keys, score) = each(
    (55, "aaaac3    1  3", "0 of 1"),
    (55, "aaaac3    3  1u", "1 of 1"),
    (55, "aaaac3    13  3", "1 of 1"),
    (29, "ddddc3\t1", "2 of 2"),
  )
  var state = out_on(u32(hill))
  _ = screen_after(keys, edit state)
  expect panel_at_dawn(state).has("{score} guesses right")
}

test "dawn counts each pinned animal once, as right only if all of its pins are" (seed: u32) {
  var state = Layout.crowded(seed).begin(), rng = random.new(seed)

  // Most guesses are right, so that an animal with several pins can go either way.
  for _ in 0..30 {
    for eyes in state.eyes() {
      truth = state.night.wildlife.animals[eyes.id].kind.species
      state.pin(if rng.chance(0.8) { truth } else { Species.all[rng.below(4)] })
      if rng.chance(0.1) { state.pull_pin() }
      state.choose_next()
    }

    state.act(if rng.chance(0.3) { :whistle(:call) } else { :walk(Direction.all[rng.below(4)]) })
  }

  while not state.night.is_over() { state.act(:wait) }
  var pinned = 0, right = 0
  for id, animal in state.night.wildlife.animals {
    pins = (state.pins.open + state.pins.settled).filter(pin => pin.eyes.id == id)
    if pins.is_empty() { continue }
    pinned += 1
    if pins.all(pin => pin.guess == animal.kind.species) { right += 1 }
  }

  expect screen_after("", edit state).panel_lines().has("{right} of {pinned} guesses right")
}
