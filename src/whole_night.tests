// Whole nights, played by a simple herder.
import ./herder_fixtures { Herder }
import ./night { Action, Event, Night }

// Plays a night to its end, and shows `watch` each turn.
fn play(hill_number: Int, watch: fn(Night, [Event])) -> Night {
  var night = Night.new(hill_number), herder = Herder.new()
  while not night.is_over() {
    events = night.act(herder.choose(night))
    for event in events { herder.listen(night, event) }
    watch(night, events)
  }

  night
}

test "a simple herder saves most goats, and sometimes all, but the wolf and the fire both matter" {
  var saved = 0, perfect = 0, raided = 0, burnt_out = 0
  for hill_number in 0..40 {
    night = play(hill_number, (_, _) => {})
    saved += night.wildlife.count_goats(:home)
    if night.wildlife.count_goats(:home) == 7 { perfect += 1 }
    if night.wildlife.count_goats(:taken) > 0 { raided += 1 }
    if night.flames.fire == 0 { burnt_out += 1 }
  }

  expect saved >= 5 * 40 and perfect >= 5 and raided >= 10 and burnt_out >= 5
}

test "sitting by the fire doesn't fetch the goats" {
  var night = Night.new(each(0..10))
  action: Action = each(:wait, :whistle(:call), :whistle(:sharp))
  while not night.is_over() { _ = night.act(action) }
  expect night.wildlife.count_goats(:home) <= 2
}

test "no goat is taken without a howl 35 turns before" {
  var howled: Int? = none
  _ = play(each(0..20), (night, events) => {
    for event in events {
      match event {
        :howl(_) => howled = night.turn
        :wolf_driven_off => howled = none
        :goat_changed(goat) if goat.status is :taken => {
          expect howled.take() is some(turn) and night.turn - turn >= 35
        }
        else => {}
      }
    }

    expect night.wildlife.animals.all(animal => night.ground.is_open(animal.at))
  })
}
