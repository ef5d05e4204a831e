const herder = Tile { x: 5, y: 5 }

fn intent_at(kind: Kind, distance: tiles.Row, stick: flames.Stick?) -> Intent {
  animal = Animal { kind, at: Tile { x: herder.x + distance, y: herder.y } }
  intent(animal, Surroundings { light: Light { herder, stick, fire_glow: 4 }, turn: 1 })
}

test "each wild species keeps its own distance from the stick, and stares from just beyond" {
  (kind, flees_to, stares_to) = each((Kind.vixen, 4, 7), (Kind.hind, 5, 6), (Kind.wolf, 3, 7))
  expect intent_at(kind, flees_to, :long) == :avoid(herder)
  expect intent_at(kind, each(flees_to + 1, stares_to), :long) == :watch(herder)
  expect intent_at(kind, stares_to + 1, :long) == :roam
}

test "the wolf dares come nearer to a short stick, and ignores a dead one" {
  expect intent_at(:wolf, 2, :stub) == :watch(herder)
  expect intent_at(:wolf, 1, none) == :roam
}

test "a cornered animal turns to face the flame" {
  fox = Animal { kind: :vixen, at: Tile { x: 0, y: 0 } }
  light = Light { herder: Tile { x: 2, y: 1 }, stick: :long, fire_glow: 4 }
  var rng = random.new(0)
  expect choose_move(
    fox,
    Surroundings { light, turn: 1 },
    Wildlife.new([fox]),
    Hill.bare(),
    edit rng,
  ) == :look(:east)
}
