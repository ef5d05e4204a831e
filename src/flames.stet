// The fire, the burning stick and the wood in the herder's arms. Fuel is counted in turns.
import bytes { Bytes }
import ./hardship { Hardship }
import ./hill { hearth }
import ./tiles { Radius, Tile }

pub const fire_at_dusk = 180
pub const full_stick = 110
pub const armful = 3

// What the fire loses when a new stick is pulled out of it.
pub const stick_cost = 20

pub fn turns_per_branch(tonight: Hardship) -> Int {
  if tonight is :rain { 20 } else { 35 }
}

pub type Load = Int where 0 <= it <= armful

pub type Flames { pub readonly fire: Int, pub readonly stick: Int, pub readonly branches: Int }
  claim @fire >= 0 and 0 <= @stick <= full_stick and 0 <= @branches <= armful

pub Flames is Bytes

pub fn Flames.new(branches: Load = 0) -> Flames {
  Flames { fire: fire_at_dusk, stick: full_stick, branches }
}

// How long the fire could last on what's in it and what's being carried.
pub spec fn Flames.fuel(self, tonight: Hardship) -> Int {
  @fire + @branches * turns_per_branch(tonight)
}

pub fn Flames.burn(edit self) {
  if @fire > 0 { @fire -= 1 }
  if @stick > 0 { @stick -= 1 }
}

// Returns false if the herder's arms are full.
pub fn Flames.pick_up_branch(edit self) -> Bool {
  if @branches == armful { return false }
  @branches += 1
  true
}

// Throws the whole armful on the fire. Returns false if there's nothing to throw.
pub fn Flames.feed(edit self, tonight: Hardship) -> Bool {
  claim result == (old @branches > 0)
  claim @fuel(tonight) == (old self).fuel(tonight) and @branches == 0

  if @branches == 0 { return false }
  @fire += @branches * turns_per_branch(tonight)
  @branches = 0
  true
}

// Returns false if the fire wouldn't outlast the turn.
pub fn Flames.take_stick(edit self) -> Bool {
  claim if result { @stick == full_stick and 1 < @fire < old @fire } else { self == old self }

  if @fire <= stick_cost + 1 { return false }
  @fire -= stick_cost
  @stick = full_stick
  true
}

// The radius of a flame's light.
pub type Glow = Int where 1 <= it <= 4

// How far a stick of each length lights the ground, and how far off it makes eyes shine.
pub table Stick | glow: Glow | reach: Radius | reach_in_mist: Radius {
  long          | 3          | 10            | 7
  half          | 2          | 8             | 6
  stub          | 1          | 6             | 5
}

table stick_with(turns: Int) -> Stick? {
  0       => none
  1..=20  => :stub
  21..=55 => :half
  else    => :long
}

table fire_glow(turns: Int) -> Glow? {
  0        => none
  1..=50   => 2
  51..=120 => 3
  else     => 4
}

// Where the light falls, leaving shadows aside. A flame that has gone out is none.
pub data Light { herder: Tile, stick: Stick?, fire_glow: Glow?, is_misty: Bool = false }

pub fn Flames.light(self, herder: Tile, tonight: Hardship) -> Light {
  Light {
    herder,
    stick: stick_with(@stick),
    fire_glow: fire_glow(@fire),
    is_misty: tonight is :mist,
  }
}

// How far off eyes shine, or none once the stick is out.
pub fn Light.reach(self) -> Radius? {
  stick = try @stick
  if @is_misty { stick.reach_in_mist } else { stick.reach }
}

// A distance beyond the edge of the light.
pub type Margin = Int where 0 <= it <= 10

pub fn Light.stick_covers(self, tile: Tile, margin: Margin = 0) -> Bool {
  @stick is some(stick) and tile.is_within(stick.glow + margin, @herder)
}

pub fn Light.fire_covers(self, tile: Tile, margin: Margin = 0) -> Bool {
  @fire_glow is some(glow) and tile.is_within(glow + margin, hearth)
}

pub fn Light.covers(self, tile: Tile, margin: Margin = 0) -> Bool {
  @stick_covers(tile, margin) or @fire_covers(tile, margin)
}
