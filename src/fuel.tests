// The fire, the stick and the wood, over the turns of a night.
import ./flames { Flames }
import ./hardship { Hardship }
import ./hill { fireside }
import ./night_fixtures { Layout, fire_at, wait_turns, walk_far }
import ./tiles { Tile }

test "wood is picked up in passing, and has to be carried back" {
  branches = [1, 2, 3, 4].map(offset => Tile { x: fireside.x + offset, y: fireside.y })
  var night = Layout { herder: fireside, branches }.night()
  expect night.act(:feed) fails :no_wood
  walk_far(edit night, :east, 3)
  expect night.act(:walk(:east)) == [:arms_full]
  expect night.fallen_branches == [night.herder]
  expect night.act(each(:feed, :take_stick)) fails :far_from_fire

  walk_far(edit night, :west, 2)
  expect night.act(:feed) == [:fed_fire]
  expect night.flames.fire == flames.fire_at_dusk - 7 + 105
}

test "a branch adds 20 to the fire in rain, and 35 on any other night" {
  hardship = each(Hardship.all)
  var night = Layout { herder: fireside, flames: fire_at(100, branches: 3), hardship }.night()
  _ = night.act(:feed)
  expect night.flames.fire == if night.hardship is :rain { 159 } else { 204 }
}

test "a new stick costs the fire 20 turns, and is refused if that would put it out" {
  var night = Layout { herder: fireside }.night()
  _ = wait_turns(edit night, 50)
  expect night.act(:take_stick) == [:took_stick]
  expect night.flames.fire == 109 and night.flames.stick == 109

  _ = wait_turns(edit night, 88)
  expect night.act(:take_stick) fails :fire_too_low
  expect night.flames.fire == 21
}

test "an unfed fire gives warning, and then ends the night" {
  var night = Layout { herder: fireside }.night()
  expect wait_turns(edit night, flames.fire_at_dusk).filter(event => event is not :bleat(_))
    == [:stick_out, :fire_low, :fire_low, :fire_low]
  expect night.act(:wait) fails :night_over
}

test "a fire that's robbed of a stick gives warning" {
  var night = Layout { herder: fireside }.night()
  _ = wait_turns(edit night, flames.fire_at_dusk - 51)
  expect night.act(:take_stick) == [:took_stick, :fire_low] and night.flames.fire == 30
  expect night.act(:take_stick) == [:took_stick, :fire_low] and night.flames.fire == 9
}

test "a fire that has just been fed isn't said to be sinking" {
  var night = Layout { herder: fireside, flames: Flames.new(branches: 1) }.night()
  _ = wait_turns(edit night, flames.fire_at_dusk - 16)
  expect night.act(:feed) == [:fed_fire] and night.flames.fire == 50
}
