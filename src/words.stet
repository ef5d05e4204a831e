// What the game says about things that happen.
import ./hardship { Hardship }
import ./night { Event, Refusal }
import ./pins { Pin }
import ./season { Onward }
import ./species { Kind, Species }
import ./tiles { Tile }
import ./wildlife { Animal, Wildlife }

pub const opening = "The hurdle is down, and the goats are out on the hill."

pub table refusal(reason: Refusal) -> Str {
  :night_over    => "The night is over."
  :edge          => "The hillside drops away here."
  :blocked       => "Something is in the way."
  :far_from_fire => "You have to be beside the fire for that."
  :no_wood       => "You have no wood. Walk over a fallen branch to pick it up."
  :fire_too_low  => "The fire is too low to spare a stick."
}

pub fn event(noticed: Event, herder: Tile) -> Text {
  match noticed {
    :whistled(:call) => "Your long call carries over the hill."
    :whistled(:sharp) => "You give a short, sharp whistle."
    :found_branch => "You pick up a dry branch."
    :arms_full => "Another branch, but your arms are full."
    :fed_fire => "The wood catches, and the fire leaps up."
    :took_stick => "You pull a long stick from the fire."
    :stick_out => "Your stick gutters out."
    :fire_low => "The fire is sinking. It needs wood!"
    :goat_changed(goat) => match goat.status {
      :following => "A {goat.kind.name} falls in behind you."
      :loose => "A {goat.kind.name} has lost your light."
      :home => "A {goat.kind.name} settles by the fire."
      :taken => "A cry {whereabouts(herder, goat.at)} stops short. The wolf has a {goat.kind.name}."
    }
    :bleat(from) => "A goat bleats, somewhere {whereabouts(herder, from)}."
    :howl(from) => "The wolf howls {whereabouts(herder, from)}. It has begun to hunt."
    :scream(from) => "A goat screams {whereabouts(herder, from)}!"
    :wolf_driven_off => "Your light falls on the wolf! It shrinks back, and loses its nerve."
  }
}

pub fn ending(all: Wildlife) -> Str {
  if all.animals.any(animal => animal.is_goat_out()) {
    "The fire is out. You sit out the dark, and dawn shows you where they all were."
  } else if all.count_goats(:taken) > 0 {
    "There are no more goats to find. At dawn you count them, and count again."
  } else {
    "Every goat is home. You mend the hurdle, and sleep until dawn."
  }
}

pub fn night_name(tonight: Hardship) -> Text {
  "Night {tonight.night_number()} of {Hardship.all.size}: {tonight.name}"
}

pub fn goats(kind: Kind, count: Size) -> Text {
  plural: Text = if kind.name.strip_suffix("y") is some(stem) {
    "{stem}ies"
  } else {
    "{kind.name}s"
  }

  count.with_noun(kind.name, plural)
}

pub table onward(next: Onward) -> Str {
  :another_night => "another night"
  :next_night(_) => "next night"
  :closing       => "end the season"
}

pub const nothing_to_pin = "There are no eyes to pin a guess on. Try a whistle."

pub fn pinned(guess: Species) -> Text {
  "A {guess.name}, you think. Take your light there to find out."
}

pub fn pulled(pin: Pin?) -> Text {
  if pin is some(last) {
    "You pull up your last pin, the {last.guess.name}."
  } else {
    "You have no pins out."
  }
}

pub fn finding(pin: Pin, animal: Animal, has_met: Bool) -> Text {
  truth = animal.kind.species
  verdict: Text = if pin.guess == truth { "You were right" } else { "Not a {pin.guess.name}" }
  if has_met { return "{verdict}: it was a {truth.name}." }
  if not animal.is_present() { return "{verdict}: the wolf's goat stood at your pin." }
  "{verdict}: {truth.name} tracks lead {bearing(pin.eyes.at, animal.at)} from your pin."
}

// Animals never block the herder, so a sound can come from the herder's own tile.
fn whereabouts(herder: Tile, sound: Tile) -> Text {
  if sound == herder { "at your feet" } else { "to the {bearing(herder, sound)}" }
}

fn bearing(from: Tile, to: Tile) -> Str {
  require from != to

  (from.bearing_to(to) else panic("the tiles differ")).words
}

expect bearing(Tile { x: 20, y: 20 }, Tile { x: 8, y: 17 }) == "west"
expect bearing(Tile { x: 20, y: 20 }, Tile { x: 21, y: 10 }) == "north"
expect bearing(Tile { x: 20, y: 20 }, Tile { x: 25, y: 28 }) == "south-east"

// The steps from one tile to another, such as "3N 12W".
pub fn way(from: Tile, to: Tile) -> Text {
  var legs = List<Text>()
  if to.y < from.y { legs.push("{from.y - to.y}N") }
  if to.y > from.y { legs.push("{to.y - from.y}S") }
  if to.x < from.x { legs.push("{from.x - to.x}W") }
  if to.x > from.x { legs.push("{to.x - from.x}E") }
  if legs.is_empty() { "here" } else { legs.join(" ") }
}

expect way(Tile { x: 20, y: 20 }, Tile { x: 8, y: 17 }) == "3N 12W"
expect way(Tile { x: 20, y: 20 }, Tile { x: 21, y: 22 }) == "2S 1E"
expect way(Tile { x: 20, y: 20 }, Tile { x: 20, y: 20 }) == "here"
