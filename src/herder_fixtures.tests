// A simple herder, who goes only by what a player can see and hear.
import ./flames
import ./hill { fireside }
import ./night { Action, Event, Night }
import ./species { Kind }
import ./tiles { Tile }

pub type Herder { lead: Tile? = none, last_whistle: Int = -100 }

pub fn Herder.new() -> Herder { Herder {} }

fn walk_to(night: Night, goal: Tile) -> Action {
  next = night.ground.next_toward(night.herder, tile => tile.steps_to(goal), _ => 0)
  :walk(night.herder.direction_to(next else return :wait))
}

pub fn Herder.choose(edit self, night: Night) -> Action {
  here = night.herder
  if night.is_at_fire() and night.flames.branches > 0 { return :feed }
  if night.is_at_fire() and night.flames.stick < 60 and night.flames.fire > 60 {
    return :take_stick
  }

  in_light =
    night.wildlife.animals.count(goat => goat.status is :following and night.is_lit(goat.at))
  if in_light < night.wildlife.count_goats(:following) and night.turn % 3 == 1 { return :wait }

  wood =
    night.fallen_branches.filter(tile => night.is_at_hand(tile)).min_by(tile => here.steps_to(tile))
  if night.flames.branches < flames.armful and wood is some(branch) {
    return walk_to(night, branch)
  }

  time_left = min(night.flames.stick, night.flames.fire)
  is_done = night.wildlife.count_goats(:loose) == 0
  if is_done or time_left < here.steps_to(fireside) * 3 / 2 + 12 { return walk_to(night, fireside) }

  likely = night.sightings().filter(eyes => {
    Kind.all.any(
      kind => kind.species is :goat and kind.height == eyes.height and kind.tint == eyes.tint
    )
  })

  since_whistle = night.turn - @last_whistle
  if since_whistle == 1 and likely.any(eyes => eyes.tint is :green) { return :whistle(:sharp) }
  if since_whistle <= 2
      and likely.filter(eyes => here.steps_to(eyes.at) > 4).min_by(eyes => here.steps_to(eyes.at))
        is some(eyes) {
    @lead = eyes.at
  }

  if since_whistle >= 10 {
    @last_whistle = night.turn
    return :whistle(:call)
  }

  if @lead is some(goal) and here.steps_to(goal) > 2 { return walk_to(night, goal) }
  ring = night.ground.open_ring(10, 16)
  @lead = ring[night.turn * 97 % ring.size]
  :wait
}

// A sound gives a direction, but no distance.
pub fn Herder.listen(edit self, night: Night, event: Event) {
  :bleat(from) | :scream(from) = event else return
  way = night.herder.direction_to(from)
  @lead = night.ground.open_ring(0, 30).min_by(
    tile => (tile.x - night.herder.x - way.dx * 10).abs()
      + (tile.y - night.herder.y - way.dy * 10).abs()
  )
}
