// The player's guesses. A pin marks where a pair of eyes was, and doesn't follow the animal.
import bytes { Bytes }
import ./sight { Sighting }
import ./species { Species }
import ./tiles { Tile }

pub data Pin { eyes: Sighting, guess: Species }

// `open` is oldest first. A pin is settled once the herder has found out whose eyes they were.
pub type Pins { pub readonly open: List<Pin> = [], pub readonly settled: List<Pin> = [] }

pub Pins is Bytes

pub fn Pins.new() -> Pins { Pins {} }

pub fn Pins.guess_at(self, tile: Tile) -> Species? {
  @open.first_where(pin => pin.eyes.at == tile)?.guess
}

// A new guess replaces any other on the same spot.
pub fn Pins.place(edit self, pin: Pin) {
  claim @open.has(pin)
  claim every other in old @open { other.eyes.at == pin.eyes.at or @open.has(other) }

  @open.retain(other => other.eyes.at != pin.eyes.at)
  @open.push(pin)
}

pub fn Pins.pull_newest(edit self) -> Pin? { @open.pop() }

pub fn Pins.settle(edit self, found_out: [Pin]) {
  @open.retain(pin => not found_out.has(pin))
  @settled.extend(found_out)
}
