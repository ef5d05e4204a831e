// The state of the interface: the night being played, and what the player remembers of it.
import bytes { Bytes }
import ./hardship { Hardship }
import ./hearing { Heard }
import ./hill { HillNumber }
import ./night { Action, Night }
import ./pins { Pin, Pins }
import ./season { Onward, Outcome, Season }
import ./sight { Sighting }
import ./species { Kind, Species }
import ./tiles { Direction, Tile, all_tiles }
import ./wildlife { Animal, Wildlife }
import ./words

// Only a lone night has `confirming_quit`, and only a season has the last three. Its `first_guide`
// is the same page as `guide`, but leads to dusk.
pub type Screen = guide | hillside | confirming_quit | first_guide | dusk | closing

pub type App {
  pub screen: Screen = :guide,
  // This is none for a night that's played alone.
  pub readonly season: Season? = none,
  pub readonly hill_number: HillNumber,
  pub readonly night: Night,
  // Ground that has been lit stays on the map.
  pub readonly explored: Set<Tile> = Set(),
  pub readonly pins: Pins = Pins.new(),
  // The position in `eyes()` of the pair that the next pin goes on.
  pub readonly chosen: Size = 0,
  // Where the player has looked to at dawn, if that's away from the herder.
  looking_at: Tile? = none,
  pub readonly news: Text = words.opening,
  pub readonly is_news_fresh: Bool = true,
  // Tonight's last bleat, howl or scream.
  pub readonly heard: Heard? = none,
}

// A season's file holds all of this, so that it resumes just as it was left.
pub App is Bytes {
  is_saved = true
  hill_number as "seed"  // Saved seasons know this field by its old name.
}

pub fn App.new(hill_number: HillNumber) -> App { App.begin(hill_number, Night.new(hill_number)) }

pub fn App.begin(hill_number: HillNumber, night: Night) -> App {
  claim identical(result, App { hill_number, night, explored: result.explored })
  claim every tile: Tile { result.explored.has(tile) == night.is_lit(tile) }

  var app = App { hill_number, night }
  app.look_around()
  app
}

pub fn App.new_season(hill_number: HillNumber) -> App {
  App { ..App.new(hill_number), screen: :first_guide, season: Season {} }
}

pub fn App.onward(self) -> Onward {
  if @season is none { return :another_night }
  if season.hardship_after(@night) is some(tonight) { :next_night(tonight) } else { :closing }
}

// Leaves dawn for the next hill, or for the closing page if a season ends here.
pub fn App.go_on(edit self) {
  proved require @night.is_over()

  // The night joins the tally.
  claim if old @season is some(before) {
    @season is some(after) and after.tally == before.tally + [(old self).outcome()]
  } else {
    @season is none
  }

  claim if old @season is not none {
    if season.hardship_after(old @night) is some(tonight) {
      @screen is :dusk and @night.hardship == tonight and @is_dusk_after(old self)
    } else {
      @screen is :closing and identical(@night, old @night)
    }
  }

  // No sound is carried into another night.
  claim @screen is :closing or @heard is none

  self = match @onward() {
    :another_night => App { ..App.new(@next_hill_number()), screen: :hillside }
    :next_night(tonight) => App { ..@next_dusk(tonight), season: @season_with_tonight() }
    :closing => App { ..self, screen: :closing, season: @season_with_tonight() }
  }
}

fn App.next_hill_number(self) -> HillNumber { @hill_number +% 1 }

fn App.next_dusk(self, tonight: Hardship) -> App {
  hill_number = @next_hill_number()
  night = Night.new(hill_number, tonight, @night.wildlife.kept(), @night.flames.branches)
  App { ..App.begin(hill_number, night), screen: :dusk }
}

fn App.season_with_tonight(self) -> Season? {
  so_far = try @season
  Season { tally: so_far.tally + [@outcome()] }
}

// **The flock carries over,** and so do the branches in the herder's arms. The rest starts afresh.
spec fn App.is_dusk_after(self, dawn: App) -> Bool {
  has_flock = every kind: Kind {
    @night.wildlife.count_of(kind)
      == if kind.species is :goat {
        dawn.night.wildlife.animals.count(
          goat => goat.kind == kind and goat.status is :home | :following
        )
      } else {
        kind.count
      }
  }

  has_fresh_map = every tile: Tile { @explored.has(tile) == @night.is_lit(tile) }
  has_flock
    and has_fresh_map
    and @hill_number == dawn.hill_number +% 1
    and @night.flames.branches == dawn.night.flames.branches
    and (@night.flames.fire, @night.flames.stick, @night.hunger, @night.turn) == (180, 110, 0, 0)
    and @pins.open.is_empty()
    and @pins.settled.is_empty()
}

// Tonight's row of the tally, once it's dawn.
pub fn App.outcome(self) -> Outcome {
  claim result.hardship == @night.hardship and result.hill_number == @hill_number
  claim result.goats_out == @night.wildlife.animals.count(animal => animal.kind.species is :goat)
  claim result.kept == @night.wildlife.animals.count(
    goat => goat.kind.species is :goat and goat.status is :home | :following
  )
  claim result.pinned == @score().pinned.size and result.right == @score().right.size

  score = @score()
  Outcome {
    hardship: @night.hardship,
    hill_number: @hill_number,
    goats_out: @night.wildlife.flock().size,
    kept: @night.wildlife.kept().size,
    pinned: score.pinned.size,
    right: score.right.size,
  }
}

pub fn App.act(edit self, action: Action) {
  // A refusal only changes the news.
  claim if @night.turn == old @night.turn {
    identical(self, App { ..old self, news: @news, is_news_fresh: true })
  }

  // The map gains the ground that's lit, and no other.
  claim if @night.turn != old @night.turn {
    every tile: Tile {
      @explored.has(tile) == ((old @explored).has(tile) or @night.is_lit(tile))
    }
  }

  // A pin stays as it is until the stick lights its spot or its animal.
  claim if @night.turn != old @night.turn {
    @pins.open == (old @pins.open).filter(pin => not is_found_out(pin, old @night.wildlife, @night))
      and @pins.settled
        == old @pins.settled
          + (old @pins.open).filter(pin => is_found_out(pin, old @night.wildlife, @night))
  }

  // **Light keeps a goat safe** at dawn too. Any that's home or in the light is kept.
  claim if @night.turn != old @night.turn and @night.is_over() {
    every goat in @night.wildlife.animals {
      is_safe = goat.status is :home or (goat.is_present() and @night.is_lit(goat.at))
      if goat.kind.species is :goat and is_safe { goat.is_kept() }
    }
  }

  // So is one that's following in the stick's light as the fire's last turn begins.
  claim if @night.turn != old @night.turn and @night.flames.fire == 0 {
    every id, goat in old @night.wildlife.animals {
      if goat.status is :following and (old @night).is_at_hand(goat.at) {
        @night.wildlife.animals[id].is_kept()
      }
    }
  }

  // **The Heard line is true.** Only a sound of this very turn replaces the last, and any does.
  claim if @night.turn != old @night.turn {
    last Night.act(_, _) returned noticed
      and if hearing.is_silent(noticed) {
        @heard == old @heard
      } else {
        @heard is some(heard)
          and heard.turn == @night.turn
          and hearing.is_most_urgent(heard, noticed, @night.herder)
      }
  }

  before = @night.wildlife
  events = @night.act(action) catch refusal { return @tell(words.refusal(refusal)) }
  proof lit_goats_stay_near(old @night, @night)

  @is_news_fresh = false
  @chosen = 0
  @look_around()
  @heard = hearing.most_urgent(events, @night.herder, @night.turn) else @heard

  var sentences = events.map(event => words.event(event, @night.herder))
  for finding in @settle_pins(before) { _ = sentences.push_unique(finding) }
  if @night.is_over() { sentences.push(words.ending(@night.wildlife)) }
  if not sentences.is_empty() { @tell(sentences.join(" ")) }
}

// A goat follows only from within 5 tiles. One that began a turn in the stick's light is still that
// near at its end, which is why it's kept if that turn was the fire's last.
proof fn lit_goats_stay_near(before: Night, after: Night) {
  require wildlife.have_walked(before.wildlife.animals, after.wildlife.animals, after.ground)
  require before.herder.steps_to(after.herder) <= 1
  claim every id, goat in before.wildlife.animals {
    if before.is_at_hand(goat.at) { after.wildlife.animals[id].at.is_within(5, after.herder) }
  } by {
    if before.is_at_hand(goat.at) {
      tiles.steps_part_by_two(goat.at, before.herder, after.wildlife.animals[id].at, after.herder)
    }
  }
}

// The herder acts before the animals move, so light can fall on one at either end of its step.
spec fn is_found_out(pin: Pin, before: Wildlife, now: Night) -> Bool {
  now.is_at_hand(pin.eyes.at) or was_met(pin, before, now) or was_met(pin, now.wildlife, now)
}

spec fn was_met(pin: Pin, all: Wildlife, now: Night) -> Bool {
  all.animals.get(pin.eyes.id) is some(animal) and animal.is_present() and now.is_at_hand(animal.at)
}

// The tile in the middle of the map.
pub fn App.center(self) -> Tile { @looking_at else @night.herder }

pub fn App.pan(edit self, direction: Direction) {
  if @center().next(direction) is some(tile) { @looking_at = tile }
}

// The eyes that are shining, nearest first. Ties go by place, since ids are in order of species.
pub fn App.eyes(self) -> List<Sighting> {
  claim @night.shows(result)

  // The order goes by place alone, so it can't give a species away.
  claim every j in 0..result.size {
    every i in 0..j { is_listed_before(result[i].at, result[j].at, @night.herder) }
  }

  @night.sightings().sorted_by(eyes => (eyes.at.distance_squared(@night.herder), eyes.at.index()))
}

spec fn is_listed_before(one: Tile, other: Tile, herder: Tile) -> Bool {
  (near, far) = (one.distance_squared(herder), other.distance_squared(herder))
  near < far or (near == far and (one.y < other.y or (one.y == other.y and one.x < other.x)))
}

pub fn App.chosen_eyes(self) -> Sighting? { @eyes().get(@chosen) }

pub fn App.choose_next(edit self) {
  @chosen = if @chosen + 1 < @eyes().size { @chosen + 1 } else { 0 }
}

pub fn App.pin(edit self, guess: Species) {
  // **A pin is only a guess.** It takes no time, and changes nothing on the hillside.
  claim identical(@night, old @night)

  // It goes on the chosen eyes, and neither the pins nor the news depend on whose those are.
  claim identical(self, App { ..old self, pins: @pins, news: @news, is_news_fresh: true })
  claim @pins.settled == old @pins.settled
  claim if (old self).chosen_eyes() is some(eyes) {
    @pins.open == (old @pins.open).filter(other => other.eyes.at != eyes.at) + [Pin { eyes, guess }]
      and @news == words.pinned(guess)
  } else {
    @pins.open == old @pins.open and @news == words.nothing_to_pin
  }

  eyes = @chosen_eyes() else return @tell(words.nothing_to_pin)
  @pins.place(Pin { eyes, guess })
  @tell(words.pinned(guess))
}

pub fn App.pull_pin(edit self) {
  claim identical(@night, old @night) and @pins.settled == old @pins.settled
  claim @heard == old @heard
  claim @pins.open == (old @pins.open).first_items(max(old @pins.open.size - 1, 0))

  @tell(words.pulled(@pins.pull_newest()))
}

// Leaves just the part of the news that the player has yet to read.
pub fn App.read_on(edit self, unread: Str) { @news = unread }

// The ids of the animals that were pinned, and of those that were guessed right. They're sets, so
// **no animal counts twice,** however many pins it has.
pub data Score { pinned: Set<Size>, right: Set<Size> }

pub fn App.score(self) -> Score {
  spec standing = @pins.settled + @pins.open
  claim every id: Size {
    result.pinned.has(id) == standing.any(pin => pin.eyes.id == id)
  }

  claim result.pinned.has_all(result.right)

  // An animal is right only if every pin on it names its species.
  claim every id, animal in @night.wildlife.animals {
    result.right.has(id)
      == (result.pinned.has(id) and every pin in standing {
        if pin.eyes.id == id { pin.guess == animal.kind.species }
      })
  }

  guesses = @pins.settled + @pins.open
  mistakes = guesses.filter(pin => pin.guess != @animal_of(pin).kind.species)
  pinned = Set.of(guesses.map(pin => pin.eyes.id))
  Score { pinned, right: pinned.difference(Set.of(mistakes.map(pin => pin.eyes.id))) }
}

fn App.animal_of(self, pin: Pin) -> Animal { @night.wildlife.animals[pin.eyes.id] }

// The herder finds out by meeting the animal, or by reading its tracks at the pin.
fn App.settle_pins(edit self, before: Wildlife) -> List<Text> {
  claim @pins.open == (old @pins.open).filter(pin => not is_found_out(pin, before, @night))
  claim @pins.settled
    == old @pins.settled + (old @pins.open).filter(pin => is_found_out(pin, before, @night))

  found_out = @pins.open.filter(pin => @has_met(pin, before) or @night.is_at_hand(pin.eyes.at))
  @pins.settle(found_out)
  found_out.map(pin => words.finding(pin, @animal_of(pin), @has_met(pin, before)))
}

// `before` has the animals as they were when the turn began.
fn App.has_met(self, pin: Pin, before: Wildlife) -> Bool {
  (was, now) = (before.animals[pin.eyes.id], @animal_of(pin))
  (was.is_present() and @night.is_at_hand(was.at))
    or (now.is_present() and @night.is_at_hand(now.at))
}

fn App.tell(edit self, news: Str) { (@news, @is_news_fresh) = (news, true) }

fn App.look_around(edit self) {
  claim every tile: Tile {
    @explored.has(tile) == ((old @explored).has(tile) or @night.is_lit(tile))
  }

  prove every tile: Tile { all_tiles.has(tile) } by { tiles.is_listed(tile) }
  @explored.extend(all_tiles.filter(tile => @night.is_lit(tile)))
}
