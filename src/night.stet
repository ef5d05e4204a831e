// One night on the hillside. Everything that changes it goes through `Night.act`, a turn at a time.
import bytes { Bytes }
import random { Rng }
import ./flames { Flames, Light, Load }
import ./habit_spec { Turn }
import ./habits { Surroundings }
import ./hardship { Hardship }
import ./hill { Hill, fireside, hearth }
import ./hunt
import ./scatter
import ./sight { Sighting }
import ./species { Kind, Whistle, whole_flock }
import ./tiles { Direction, Radius, Tile }
import ./wildlife { Animal, Move, Traffic, Whistling, Wildlife }

part turn_spec

// The fire can be tended from this far away.
const tending_distance: Radius = 2

// The nearest stray bleats this often, so that the last goat can be found.
const bleat_period = 20

// A goat screams this often while the wolf is stalking it from close by.
const scream_period = 5
const scream_distance: Radius = 3

// The herder is warned as the fire sinks to each of these.
const low_fire_marks = [50, 25, 10]

pub type Action = walk(Direction) | wait | whistle(Whistle) | feed | take_stick

// Why an action can't be done. It then takes no turn.
pub type Refusal = night_over | edge | blocked | far_from_fire | no_wood | fire_too_low

// What the herder noticed during a turn.
pub type Event =
  | whistled(Whistle)
  | found_branch
  | arms_full
  | fed_fire
  | took_stick
  | stick_out
  | fire_low
  | goat_changed(Animal)
  | bleat(Tile)
  | howl(Tile)
  | scream(Tile)
  | wolf_driven_off

pub type Night {
  pub readonly hardship: Hardship = :clear,
  pub readonly ground: Hill,
  pub readonly herder: Tile = fireside,
  pub readonly flames: Flames = Flames.new(),
  pub readonly fallen_branches: List<Tile> = [],
  pub readonly wildlife: Wildlife,
  pub readonly turn: Size = 0,
  // Turns since the wolf last ate or was driven off.
  pub readonly hunger: Size = 0,
  rng: Rng = random.new(0),
}

// Saved seasons know this field by its old name.
pub Night is Bytes { ground as "hill" }

pub fn Night.new(
  hill_number: Int,
  tonight: Hardship = :clear,
  flock: [Kind] = whole_flock,
  branches: Load = 0,
) -> Night {
  // **The hillside is fair.** Everything starts on ground that the herder can walk to.
  claim result.ground.is_connected() and result.herder == fireside
  claim every branch in result.fallen_branches { result.ground.is_open(branch) }
  claim every animal in result.wildlife.animals {
    result.ground.is_open(animal.at) and animal.status is :loose
  }

  // Just this flock is out, among the usual wild animals, and only the wood is left from yesterday.
  claim every kind: Kind {
    result.wildlife.count_of(kind) == scatter.number_out(kind, flock)
  }

  claim result.hardship == tonight and result.turn == 0 and result.hunger == 0
  claim (result.flames.fire, result.flames.stick, result.flames.branches) == (180, 110, branches)

  var rng = random.new(hill_number)
  ground = Hill.generate(edit rng)
  fallen_branches = scatter.branches(ground, edit rng)
  animals = scatter.animals(ground, flock, edit rng)
  Night {
    hardship: tonight,
    ground,
    flames: Flames.new(branches),
    fallen_branches,
    wildlife: Wildlife.new(animals),
    rng,
  }
}

pub fn Night.light(self) -> Light {
  // The stick is where the herder is, and each flame gives light for just as long as it has fuel.
  claim result.herder == @herder
  claim (result.fire_glow is some(glow) and glow >= 2) == (@flames.fire > 0)
  claim if result.stick is some(stick) {
    @flames.stick > 0
      and stick.glow == if @flames.stick > 55 { 3 } else if @flames.stick > 20 { 2 } else { 1 }
  } else {
    @flames.stick == 0
  }

  // Mist shortens the reach at which eyes shine, and leaves the light as wide as ever.
  claim if result.reach() is some(reach) {
    (long, half, stub) = if @hardship is :mist { (7, 6, 5) } else { (10, 8, 6) }
    @flames.stick > 0
      and reach == if @flames.stick > 55 { long } else if @flames.stick > 20 { half } else { stub }
  } else {
    @flames.stick == 0
  }

  @flames.light(@herder, @hardship)
}

pub fn Night.is_lit(self, tile: Tile) -> Bool { sight.is_lit(tile, @ground, @light()) }

// Whether the herder can examine this tile by the stick's own light.
pub fn Night.is_at_hand(self, tile: Tile) -> Bool { sight.is_lit_by_stick(tile, @ground, @light()) }

pub fn Night.sightings(self) -> List<Sighting> {
  claim @shows(result)

  // **Eyes in sight are in earshot,** so an animal never stares on just because it didn't hear.
  claim every eyes in result {
    every whistle: Whistle {
      blown = @whistling_in(:whistle(whistle))
      habit_spec.last_whistle(@wildlife.animals[eyes.id], blown, @hardship) == blown
    }
  }

  if @is_over() { [] } else { sight.sightings(@wildlife, @ground, @light()) }
}

// Whether these are just the eyes that shine now. None do at dawn.
pub spec fn Night.shows(self, seen: [Sighting]) -> Bool {
  if @allows(:wait) {
    sight.are_true_sightings(seen, @wildlife, @ground, @light())
  } else {
    seen.is_empty()
  }
}

pub fn Night.is_over(self) -> Bool {
  @flames.fire == 0 or @wildlife.animals.all(animal => not animal.is_goat_out())
}

pub fn Night.is_at_fire(self) -> Bool { @herder.is_within(tending_distance, hearth) }

pub fn Night.act(edit self, action: Action) -> List<Event> {
  // Whatever the rules allow is done, and takes one turn. Anything else is refused, and changes
  // nothing. Waiting is only refused once the night is over.
  claim succeeds == (old self).allows(action)
  claim if succeeds { @turn == old @turn + 1 } else { identical(self, old self) }
  claim if action is :wait { fails == (old self).is_over() }

  // The hardship and the ground last all night, and **animals walk.**
  claim @hardship == old @hardship and identical(@ground, old @ground)
  claim wildlife.have_walked(old @wildlife.animals, @wildlife.animals, @ground)

  // turn_spec.stet gives each of these in full.
  claim if succeeds { herder_keeps_rules(old self, action, self) }
  claim if succeeds { animals_keep_habits(old self, action, self) }
  claim if succeeds { goats_keep_rules(old self, self, result) }
  claim light_keeps_goats_safe(old self, self)
  claim if succeeds { wolf_keeps_rules(old self, self, result) }
  claim if succeeds { flames_keep_rules(old self, action, self, result) }
  claim if succeeds { wood_keeps_rules(old self, action, self) }
  claim if succeeds { nothing_burns_for_free(old self, action, self) }

  if @is_over() { fail Refusal.night_over }
  were_seen = @wildlife.animals.map(animal => @is_lit(animal.at))
  fire_before = @flames.fire
  var events = @perform(action)
  events += @burn(fire_before)
  was_wolf_lit = @scare_wolf()
  spec ready = self
  proof wildlife.wolf_is_the_same(old @wildlife, @wildlife)
  @move_animals()
  spec moved = @turn_since(ready)
  if @scare_wolf() or was_wolf_lit { events.push(:wolf_driven_off) }
  events += @wildlife.muster(@light(), @ground).map(goat => Event.goat_changed(goat))
  spec mustered = self
  events += @let_wolf_hunt(were_seen)
  proof wildlife.wolf_is_the_same(old @wildlife, @wildlife)
  prove @has_lost_goat_since(old self) == @has_lost_goat_since(mustered)
  @turn += 1
  proof habit_spec.habits_ignore_the_rest(moved, @turn_since(old self))
  events + @bleats() + @screams()
}

// Does the herder's part of a turn.
fn Night.perform(edit self, action: Action) -> List<Event> {
  claim @wildlife.animals.size == old @wildlife.animals.size
  claim every id, before in old @wildlife.animals {
    @wildlife.animals[id] == Animal {
      ..before,
      last_whistle: habit_spec.last_whistle(before, (old self).whistling_in(action), @hardship),
    }
  }

  match action {
    :walk(direction) => @walk(direction)
    :wait => []
    :whistle(whistle) => {
      @wildlife.hear_whistle(Whistling { whistle, from: @herder, turn: @turn }, @hardship)
      [:whistled(whistle)]
    }
    :feed | :take_stick if not @is_at_fire() => fail Refusal.far_from_fire
    :feed => if @flames.feed(@hardship) { [:fed_fire] } else { fail Refusal.no_wood }
    :take_stick => if @flames.take_stick() { [:took_stick] } else { fail Refusal.fire_too_low }
  }
}

fn Night.walk(edit self, direction: Direction) -> List<Event> {
  next = @herder.next(direction) else fail Refusal.edge
  if not @ground.is_open(next) { fail Refusal.blocked }
  @herder = next

  branch = @fallen_branches.find(next) else return []
  if not @flames.pick_up_branch() { return [:arms_full] }
  _ = @fallen_branches.swap_remove(branch)
  [:found_branch]
}

// `fire_before` is what the fire had when the turn began, before it was fed or robbed of a stick.
fn Night.burn(edit self, fire_before: Int) -> List<Event> {
  var events = List<Event>()
  if @flames.stick == 1 { events.push(:stick_out) }
  @flames.burn()
  if low_fire_marks.any(mark => @flames.fire <= mark < fire_before) { events.push(:fire_low) }
  events
}

// Returns whether light falls on the wolf. The herder can carry it there, and a wolf that flees
// from a shadow can run into it.
fn Night.scare_wolf(edit self) -> Bool {
  is_lit = @wildlife.wolf() is some(wolf) and @is_lit(wolf.at)
  if is_lit { @hunger = 0 }
  is_lit
}

fn Night.quarry(self) -> Size? { hunt.quarry(@hunger, @hardship, @wildlife, @light()) }

fn Night.surroundings(self) -> Surroundings {
  Surroundings {
    light: @light(),
    turn: @turn,
    quarry: @quarry().map(id => @wildlife.animals[id].at),
  }
}

fn Night.move_animals(edit self) {
  claim wildlife.have_walked(old @wildlife.animals, @wildlife.animals, @ground)
  claim every id, before in old @wildlife.animals {
    after = @wildlife.animals[id]
    after == Animal { ..before, at: after.at, gaze: after.gaze }
      and if before.status is :home | :taken { after.at == before.at }
  }

  claim habit_spec.all_keep_habits(@turn_since(old self))

  around = @surroundings()
  var moves = List<Move>()
  for id, animal in @wildlife.animals {
    invariant every done in 0..id {
      habits.suits(moves[done], @wildlife.animals[done], around, @wildlife, @ground)
    }

    moves.push(habits.choose_move(animal, around, @wildlife, @ground, edit @rng))
  }

  spec all = @wildlife
  @wildlife.advance(moves, @ground, @herder)
  spec turn = @turn_since(old self)
  prove every id in 0..all.animals.size {
    habit_spec.keeps_habits(all.animals[id], @wildlife.animals[id], turn)
  } by {
    habits.suiting_moves_keep_habits(
      moves[id],
      all.animals[id],
      @wildlife.animals[id],
      around,
      all,
      turn,
    )
  }
}

// `were_seen` says which animals stood in the light when the turn began.
fn Night.let_wolf_hunt(edit self, were_seen: [Bool]) -> List<Event> {
  require were_seen.size == @wildlife.animals.size
  claim @wildlife.animals.size == old @wildlife.animals.size
  claim every id, before in old @wildlife.animals {
    after = @wildlife.animals[id]
    after == before
      or (@is_open_to_wolf(before)
        and not were_seen[id]
        and old @hunger >= @hunger_to_strike()
        and after == Animal { ..before, status: :taken })
  }

  claim if (old @wildlife).wolf() is some(wolf) {
    if @has_lost_goat_since(old self) {
      @hunger == 0 and not habit_spec.is_answering(wolf, @turn)
    } else {
      @hunger == old @hunger + 1 and if @hunger == @hunger_to_howl() { result.has(:howl(wolf.at)) }
    }
  }

  wolf = @wildlife.wolf() else return []
  is_ready =
    @hunger >= hunt.strikes_at(@hardship) and habits.intent(wolf, @surroundings()) is :stalk(_)
  if is_ready and @quarry() is some(id) and not were_seen[id] and @wildlife.seize(id, @light()) {
    @hunger = 0
    return [:goat_changed(@wildlife.animals[id])]
  }

  @hunger += 1
  if @hunger == hunt.howls_at(@hardship) { [:howl(wolf.at)] } else { [] }
}

fn Night.bleats(self) -> List<Event> {
  claim if @turn % 20 == 0 { @has_nearest_bleat(result) }

  if @turn % bleat_period != 0 { return [] }
  strays = @wildlife.animals.filter(animal => animal.is_goat_out() and animal.status is :loose)
  nearest = strays.min_by(goat => goat.at.distance_squared(@herder)) else return []
  [:bleat(nearest.at)]
}

fn Night.screams(self) -> List<Event> {
  if @turn % scream_period != 0 { return [] }
  goat = @surroundings().quarry else return []
  wolf = @wildlife.wolf() else return []
  if wolf.at.is_within(scream_distance, goat) { [:scream(goat)] } else { [] }
}
