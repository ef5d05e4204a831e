import ./night_fixtures { Layout, wait_turns, walk_far }

// Only this file may fill in a Night's fields, so it does that for night_fixtures.tests.
pub fn arranged(layout: Layout, animals: [Animal]) -> Night {
  Night {
    hardship: layout.hardship,
    ground: layout.ground,
    herder: layout.herder,
    flames: layout.flames,
    fallen_branches: layout.branches,
    wildlife: Wildlife.new(animals),
    hunger: layout.hunger,
    rng: layout.rng,
  }
}

test "walking into the fire or off the hill takes no turn" {
  var night = Layout { herder: fireside }.night()
  expect night.act(:walk(:north)) fails :blocked
  walk_far(edit night, :south, 18)
  expect night.act(:walk(:south)) fails :edge
  expect night.turn == 18 and night.flames.stick == flames.full_stick - 18
}

test "animals roam, and in the same way on the same hill" {
  var first = Night.new(3), second = Night.new(3)
  _ = wait_turns(edit first, 40)
  expect first.wildlife.animals.count(animal => second.wildlife.is_occupied(animal.at)) < 7
  _ = wait_turns(edit second, 40)
  expect first.wildlife.animals == second.wildlife.animals
}
