// Every animal on the hillside. Other modules propose what each one does, and this one carries out
// only what an animal really could.
import bytes { Bytes }
import ./flames { Light }
import ./hardship { Hardship }
import ./hill { Hill, hearth }
import ./sight
import ./species { Kind, Whistle }
import ./tiles { Direction, Radius, Tile }

// A goat this near the fire is home. Even the lowest fire lights this far.
pub const fold: Radius = 2

// A goat that falls further behind than this stops following.
const leash: Radius = 5

// A wild animal is always loose. A goat that the wolf has taken is no longer on the hillside.
pub type Status = loose | following | home | taken

pub data Animal {
  kind: Kind,
  at: Tile,
  status: Status = :loose,
  gaze: Direction? = none,          // This is none while its head is down.
  last_whistle: Whistling? = none,  // This is none until one has reached it.
}

// Saved seasons know this field by its old name.
pub Animal is Bytes { last_whistle as "heard" }

// Whether this is a goat that has yet to be brought home.
pub fn Animal.is_goat_out(self) -> Bool {
  @kind.species is :goat and @status is :loose | :following
}

// Whether this is a goat that the herder keeps, if dawn comes now.
pub fn Animal.is_kept(self) -> Bool { @kind.species is :goat and @status is :home | :following }

pub fn Animal.is_present(self) -> Bool { @status is not :taken }

pub fn Animal.is_prey(self, light: Light) -> Bool { @is_goat_out() and not light.covers(@at) }

// A whistle, with where and when it was blown. A "sound" is always an animal's (hearing.stet).
pub data Whistling { whistle: Whistle, from: Tile, turn: Size }

pub type Move = graze | look(Direction) | step(Direction)

// An animal keeps its position in the list all night, so that position identifies it.
pub type Wildlife { pub readonly animals: List<Animal> = [] }
  // allow(slow-guard): a hillside has 21 animals at most.
  claim are_apart(@animals)
  claim every animal in @animals { animal.kind.species is :goat or animal.status is :loose }

pub Wildlife is Bytes

pub spec fn are_apart(animals: [Animal]) -> Bool {
  every i in 0..animals.size {
    every j in 0..animals.size {
      if i != j and animals[i].is_present() and animals[j].is_present() {
        animals[i].at != animals[j].at
      }
    }
  }
}

// The same animals are there, and each has stayed put or taken one step onto open ground.
pub spec fn have_walked(before: [Animal], after: [Animal], ground: Hill) -> Bool {
  after.size == before.size
    and every i in 0..before.size { has_walked(before[i], after[i], ground) }
}

pub spec fn has_walked(before: Animal, after: Animal, ground: Hill) -> Bool {
  after.kind == before.kind
    and (after.at == before.at or (before.at.steps_to(after.at) == 1 and ground.is_open(after.at)))
}

// All that can get in an animal's way during a turn.
pub spec data Traffic { before: List<Animal>, after: List<Animal>, ground: Hill, herder: Tile }

pub spec fn Traffic.bars(self, from: Tile, direction: Direction) -> Bool {
  next = from.next(direction) else return true
  is_taken = any id in 0..min(@before.size, @after.size) {
    @before[id].is_present() and (@before[id].at == next or @after[id].at == next)
  }

  is_taken or next == @herder or not @ground.is_open(next)
}

// The animal did as it chose, except that a step may have been barred.
pub spec fn has_made(move: Move, before: Animal, after: Animal, traffic: Traffic) -> Bool {
  match move {
    :graze => after.gaze is none and after.at == before.at
    :look(direction) => after.gaze == direction and after.at == before.at
    :step(direction) => after.gaze == direction
      and if after.at == before.at {
        traffic.bars(before.at, direction)
      } else {
        before.at.next(direction) == after.at and after.at != traffic.herder
      }
  }
}

// How a turn leaves an animal's status. Only a goat that's out can change it.
pub spec fn is_mustered(before: Animal, after: Animal, light: Light, ground: Hill) -> Bool {
  if before.status is :home | :taken {
    return after.status == before.status and after.at == before.at
  }

  if before.kind.species is not :goat { return after.status == before.status }

  is_at_fire = after.at.is_within(2, hearth)
  is_led = if before.status is :following {
    is_left_in_dark = light.stick is none and light.fire_glow is not none
    not is_left_in_dark and after.at.is_within(5, light.herder)
  } else {
    sight.is_lit_by_stick(after.at, ground, light)
  }

  match after.status {
    :home => is_at_fire
    :following => is_led and not is_at_fire
    :loose => not is_led and not is_at_fire
    :taken => not is_at_fire
  }
}

pub fn Wildlife.new(animals: [Animal]) -> Wildlife {
  require animals.all(animal => animal.kind.species is :goat or animal.status is :loose)
  claim result.animals == animals

  var wildlife = Wildlife {}
  for animal in animals {
    if wildlife.is_occupied(animal.at) { panic("two animals were placed on one tile") }
    wildlife.animals.push(animal)
  }

  wildlife
}

pub fn Wildlife.is_occupied(self, tile: Tile) -> Bool {
  @animals.any(animal => animal.is_present() and animal.at == tile)
}

pub fn Wildlife.wolf(self) -> Animal? { @animals.first_where(animal => animal.kind is :wolf) }

// However the animals have moved, the wolf is at the same position in the list.
pub proof fn wolf_is_the_same(before: Wildlife, after: Wildlife) {
  require after.animals.size == before.animals.size
  require every id, animal in before.animals { after.animals[id].kind == animal.kind }
  claim if before.animals.find_where(animal => animal.kind is :wolf) is some(id) {
    before.wolf() == before.animals[id] and after.wolf() == after.animals[id]
  } else {
    before.wolf() is none and after.wolf() is none
  }
}

pub fn Wildlife.count_goats(self, status: Status) -> Size {
  @animals.count(animal => animal.kind.species is :goat and animal.status == status)
}

// The goats that were out at dusk, whatever has become of them.
pub fn Wildlife.flock(self) -> List<Kind> {
  @animals.filter(animal => animal.kind.species is :goat).map(goat => goat.kind)
}

pub fn Wildlife.kept(self) -> List<Kind> {
  claim every kind: Kind {
    result.count(goat => goat == kind)
      == @animals.count(goat => goat.kind == kind and goat.is_kept())
  }

  @animals.filter(animal => animal.is_kept()).map(goat => goat.kind)
}

pub spec fn Wildlife.count_of(self, kind: Kind) -> Int {
  @animals.count(animal => animal.kind == kind)
}

pub fn Wildlife.hear_whistle(edit self, whistling: Whistling, tonight: Hardship) {
  earshot = species.earshot(whistling.whistle, tonight)
  for edit animal in @animals {
    if animal.at.is_within(earshot, whistling.from) { animal.last_whistle = whistling }
  }
}

// Makes each animal's move in turn. One whose way is barred just looks that way.
pub fn Wildlife.advance(edit self, moves: [Move], ground: Hill, herder: Tile) {
  require moves.size == @animals.size
  claim have_walked(old @animals, @animals, ground)
  claim every id, before in old @animals {
    after = @animals[id]
    after == Animal { ..before, at: after.at, gaze: after.gaze }
      and if before.is_present() {
        has_made(moves[id], before, after, Traffic {
          before: old @animals,
          after: @animals,
          ground,
          herder,
        })
      } else {
        after == before
      }
  }

  for id, move in moves {
    if not @animals[id].is_present() { continue }
    @animals[id].gaze = match move {
      :graze => none
      :look(direction) | :step(direction) => direction
    }

    :step(direction) = move else continue
    next = @animals[id].at.next(direction) else continue
    if ground.is_open(next) and next != herder and not @is_occupied(next) { @animals[id].at = next }
  }
}

// The wolf carries this goat off, if it's in the dark and the wolf is beside it.
pub fn Wildlife.seize(edit self, id: Size, light: Light) -> Bool {
  require id < @animals.size

  wolf = @wolf() else return false
  if not @animals[id].is_prey(light) or wolf.at.steps_to(@animals[id].at) != 1 { return false }
  @animals[id].status = :taken
  true
}

// Goats fall in behind the stick, lose it, or reach home. Returns those that did.
pub fn Wildlife.muster(edit self, light: Light, ground: Hill) -> List<Animal> {
  claim @animals.size == old @animals.size
  claim every id, before in old @animals {
    @animals[id] == Animal { ..before, status: next_status(before, light, ground) }
  }

  var changed = List<Animal>()
  for edit animal in @animals {
    status = next_status(animal, light, ground)
    if status != animal.status {
      animal.status = status
      changed.push(animal)
    }
  }

  changed
}

fn next_status(animal: Animal, light: Light, ground: Hill) -> Status {
  if animal.kind.species is not :goat { return animal.status }

  // Dawn comes as the fire dies, so a stick that goes out with it has lasted the night.
  has_stick_lasted = light.stick is not none or light.fire_glow is none
  match animal.status {
    :home | :taken => animal.status
    _ if animal.at.is_within(fold, hearth) => :home
    :loose if sight.is_lit_by_stick(animal.at, ground, light) => :following
    :following if has_stick_lasted and animal.at.is_within(leash, light.herder) => :following
    :loose | :following => :loose
  }
}
