fn fox(x: tiles.Column, y: tiles.Row) -> Animal { Animal { kind: :vixen, at: Tile { x, y } } }

test "an animal steps, looks or puts its head down" {
  var wildlife = Wildlife.new([fox(1, 1), fox(5, 5), Animal { ..fox(9, 9), gaze: :east }])
  wildlife.advance([:step(:south), :look(:west), :graze], Hill.bare(), hill.fireside)
  expect wildlife.animals
    == [Animal { ..fox(1, 2), gaze: :south }, Animal { ..fox(5, 5), gaze: :west }, fox(9, 9)]
}

test "of two animals that want one tile, the first gets it" {
  var wildlife = Wildlife.new([fox(1, 1), fox(3, 1)])
  wildlife.advance([:step(:east), :step(:west)], Hill.bare(), hill.fireside)
  expect wildlife.animals.map(animal => Int(animal.at.x)) == [2, 3]
}

test "the edge, an obstacle and the herder each bar the way" {
  start = each(fox(4, 0), fox(hill.fireside.x, hill.fireside.y), fox(8, 9))
  var wildlife = Wildlife.new([start])
  wildlife.advance([:step(:north)], Hill.bare(), Tile { x: 8, y: 8 })
  expect wildlife.animals == [Animal { ..start, gaze: :north }]
}

test "the goats that are kept are those that are home or following" {
  wildlife = Wildlife.new([
    Animal { ..fox(1, 1), kind: :kid, status: :following },
    Animal { ..fox(2, 1), kind: :kid, status: :taken },
    Animal { ..fox(3, 1), kind: :nanny, status: :loose },
    Animal { ..fox(4, 1), kind: :billy, status: :home },
    fox(5, 1),
  ])

  expect wildlife.flock() == [:kid, :kid, :nanny, :billy] and wildlife.kept() == [:kid, :billy]
}
