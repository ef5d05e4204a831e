import ./night { Night }
import ./species { whole_flock }

test "every branch lies on open ground" (hill_number: u32) {
  night = Night.new(hill_number)
  expect Set.of(night.fallen_branches).size == 22
  expect night.fallen_branches.all(tile => night.ground.is_open(tile))
}

test "every animal starts on open ground, in the dark" (hill_number: u32) {
  night = Night.new(hill_number)
  animals = night.wildlife.animals
  expect Species.all.map(one => animals.count(animal => animal.kind.species == one)) == [7, 6, 7, 1]
  expect animals.all(
    animal => night.ground.is_open(animal.at) and not night.light().covers(animal.at)
  )
}

test "a smaller flock is scattered among the usual wild animals, on the same ground" (
  hill_number: u32,
) {
  var rng = random.new(hill_number)
  flock = whole_flock.filter(_ => rng.chance(0.5))
  (night, alone) = (Night.new(hill_number, :rain, flock, branches: 2), Night.new(hill_number))
  animals = night.wildlife.animals
  expect night.wildlife.flock() == flock and night.flames.branches == 2
  expect Species.all.map(one => animals.count(animal => animal.kind.species == one))
    == [flock.size, 6, 7, 1]
  expect night.ground == alone.ground and night.fallen_branches == alone.fallen_branches
}
