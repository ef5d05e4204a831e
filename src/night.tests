fn Night.walk_far(edit self, direction: Direction, steps: Int) {
  for _ in 0..steps { _ = @act(:walk(direction)) }
}

// Returns all that was noticed meanwhile.
fn Night.wait(edit self, turns: Int) -> List<Event> {
  var events = List<Event>()
  for _ in 0..turns { events += @act(:wait) }
  events
}

test "walking into the fire or off the hill takes no turn" {
  var night = Night { hill: Hill.bare() }
  expect night.act(:walk(:north)) fails :blocked
  night.walk_far(:south, 18)
  expect night.act(:walk(:south)) fails :edge
  expect night.turn == 18 and night.flames.stick == flames.full_stick - 18
}

test "wood is picked up in passing, and has to be carried back" {
  var night = Night {
    hill: Hill.bare(),
    fallen_branches: [1, 2, 3, 4].map(offset => Tile { x: fireside.x + offset, y: fireside.y }),
  }

  expect night.act(:feed) fails :no_wood
  night.walk_far(:east, 3)
  expect night.act(:walk(:east)) == [:arms_full]
  expect night.fallen_branches == [night.herder]
  expect night.act(each(:feed, :take_stick)) fails :far_from_fire

  night.walk_far(:west, 2)
  expect night.act(:feed) == [:fed_fire]
  expect night.flames.fire == flames.fire_at_dusk - 7 + 150
}

test "an unfed fire gives warning, and then ends the night" {
  var night = Night { hill: Hill.bare() }
  expect night.wait(flames.fire_at_dusk) == [:stick_out, :fire_low, :fire_low, :fire_low]
  expect night.act(:wait) fails :night_over
}

test "every branch lies on open ground" (seed: u32) {
  night = Night.new(seed)
  expect Set.of(night.fallen_branches).size == 22
  expect night.fallen_branches.all(tile => night.hill.is_open(tile))
}

test "every animal starts on open ground, in the dark" (seed: u32) {
  night = Night.new(seed)
  animals = night.wildlife.animals
  expect Species.all.map(one => animals.count(animal => animal.kind.species == one)) == [7, 6, 7, 1]
  expect animals.all(
    animal => night.hill.is_open(animal.at) and not night.light().covers(animal.at)
  )
}

test "animals roam, and in the same way on the same hill" {
  var first = Night.new(3), second = Night.new(3)
  _ = first.wait(40)
  expect first.wildlife.animals.count(animal => second.wildlife.is_occupied(animal.at)) < 7
  _ = second.wait(40)
  expect first.wildlife.animals == second.wildlife.animals
}
