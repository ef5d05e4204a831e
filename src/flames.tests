fn after_burning(turns: Int) -> Flames {
  var flames = Flames.new()
  for _ in 0..turns { flames.burn() }
  flames
}

test "the stick's light draws in as it shortens" {
  herder = Tile { x: 5, y: 5 }
  (turns, tiles_lit) = each((0, 37), (54, 37), (55, 21), (89, 21), (90, 9), (109, 9), (110, 0))
  light = after_burning(turns).light(herder, :clear)
  expect tiles.all_tiles.count(tile => light.stick_covers(tile)) == tiles_lit
}

test "the fire's light draws in, and goes out" {
  (left, glow) = each((121, 4), (120, 3), (50, 2), (1, 2))
  expect after_burning(fire_at_dusk - left).light(hearth, :clear).fire_glow == glow
  expect not after_burning(fire_at_dusk).light(hearth, :clear).covers(hearth)
}

test "an armful is three branches, and all go on the fire" {
  var flames = Flames.new()
  expect not flames.feed(:clear)
  for _ in 0..3 { expect flames.pick_up_branch() }
  expect not flames.pick_up_branch()
  expect flames.feed(:clear)
  expect flames.fire == fire_at_dusk + 105 and flames.branches == 0
}

test "a new stick never puts the fire out" {
  var flames = after_burning(fire_at_dusk - 22)
  expect flames.take_stick()
  expect flames.fire == 2 and flames.stick == full_stick
  flames = after_burning(fire_at_dusk - 21)
  expect not flames.take_stick()
}
