import ./hunt
import ./night_fixtures { Layout, east_of_outpost, far_wolf, night_with, wait_turns }
import ./wildlife { Animal }

const herder = Tile { x: 20, y: 20 }
const bleat = Event.bleat(Tile { x: 20, y: 10 })
const howl = Event.howl(Tile { x: 30, y: 20 })
const scream = Event.scream(Tile { x: 10, y: 30 })

fn expect_heard(sounds: [Event], cry: Cry, way: Bearing) {
  expect most_urgent(sounds, herder, 7) == Heard { cry, way, turn: 7 }
  expect most_urgent(sounds.reversed(), herder, 7) == Heard { cry, way, turn: 7 }
}

test "the nearest stray bleats from where it really is" {
  var night = night_with([east_of_outpost(:kid, 20)])
  events = wait_turns(edit night, 20)
  expect events == [:bleat(night.wildlife.animals[0].at)]
}

test "the nearest stray still bleats while another goat screams" {
  animals = [east_of_outpost(:kid, 20), far_wolf]
  var night = Layout { animals, hunger: hunt.howls_at(:clear) }.night()
  _ = wait_turns(edit night, 19)
  events = wait_turns(edit night, 1)
  expect events == [:bleat(night.wildlife.animals[0].at), :scream(night.wildlife.animals[2].at)]
}

test "a scream comes before a howl, and a howl before a bleat, in either order" {
  expect_heard([bleat], :bleat, :north)
  expect_heard([bleat, howl], :howl, :east)
  expect_heard([bleat, scream], :scream, :south_west)
  expect_heard([howl, scream], :scream, :south_west)
  expect_heard([howl, bleat, scream], :scream, :south_west)
}

test "the cry of a goat that's taken doesn't count, and nor does a whistle" {
  taken = Event.goat_changed(Animal { kind: :kid, at: Tile { x: 5, y: 5 }, status: :taken })
  expect most_urgent([:whistled(:call), taken], herder, 7) is none
  expect most_urgent([taken, bleat], herder, 7)?.cry == :bleat
}
