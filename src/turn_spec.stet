// What `Night.act` claims of a turn, a subject at a time. `before` and `after` are the night on
// either side of it, and `events` is what the herder noticed.
//
// A rule spells out its numbers, so that a slip in a constant shows. A harm, whose comment opens in
// bold, is said in its own terms, and stays even if the rules imply it, so that a slip in a rule
// shows.
part of night

spec fn Night.allows(self, action: Action) -> Bool {
  is_goat_out = any goat in @wildlife.animals {
    goat.kind.species is :goat and goat.status is :loose | :following
  }

  is_goat_out and @flames.fire > 0 and match action {
    :walk(direction) => @herder.next(direction) is some(next) and not @ground.obstacles.has(next)
    :wait | :whistle(_) => true
    :feed => @herder.is_within(2, hearth) and @flames.branches > 0
    :take_stick => @herder.is_within(2, hearth) and @flames.fire - 20 - 1 > 0
  }
}

// The herder moves only by walking: one step, the way that was asked, onto open ground.
spec fn herder_keeps_rules(before: Night, action: Action, after: Night) -> Bool {
  if action is :walk(direction) {
    before.herder.next(direction) == after.herder and after.ground.is_open(after.herder)
  } else {
    after.herder == before.herder
  }
}

// Each animal hears what's in earshot, and does as the field guide says.
spec fn animals_keep_habits(before: Night, action: Action, after: Night) -> Bool {
  have_heard = every id, animal in before.wildlife.animals {
    after.wildlife.animals[id].last_whistle
      == habit_spec.last_whistle(animal, before.whistling_in(action), after.hardship)
  }

  have_heard and habit_spec.all_keep_habits(after.turn_since(before))
}

spec fn Night.whistling_in(self, action: Action) -> Whistling? {
  if action is :whistle(whistle) { Whistling { whistle, from: @herder, turn: @turn } } else { none }
}

spec fn Night.turn_since(self, earlier: Night) -> Turn {
  Turn {
    number: earlier.turn,
    light: @light(),
    is_wolf_hungry: earlier.hunger >= earlier.hunger_to_howl(),
    traffic: Traffic {
      before: earlier.wildlife.animals,
      after: @wildlife.animals,
      ground: @ground,
      herder: @herder,
    },
  }
}

spec fn goats_keep_rules(before: Night, after: Night, events: [Event]) -> Bool {
  // A goat counts as home only once it's at the fire, and until dawn follows only a burning stick.
  are_mustered = every id, goat in before.wildlife.animals {
    wildlife.is_mustered(goat, after.wildlife.animals[id], after.light(), after.ground)
  }

  // Whatever else is heard, the nearest stray bleats every 20 turns.
  are_mustered and if after.turn % 20 == 0 { after.has_nearest_bleat(events) }
}

// If any goat is astray, one of these is the bleat of a stray that's as near as any.
spec fn Night.has_nearest_bleat(self, events: [Event]) -> Bool {
  strays =
    @wildlife.animals.filter(animal => animal.kind.species is :goat and animal.status is :loose)
  strays.is_empty() or any goat in strays {
    events.has(:bleat(goat.at)) and every other in strays {
      goat.at.distance_squared(@herder) <= other.at.distance_squared(@herder)
    }
  }
}

// **Light keeps a goat safe.**
spec fn light_keeps_goats_safe(before: Night, after: Night) -> Bool {
  every id, was in before.wildlife.animals {
    now = after.wildlife.animals[id]
    if was.status is :home | :taken {
      now.status == was.status
    } else if now.status is :taken {
      // It was in the dark when the player chose their action, and is still, beside the wolf.
      not before.is_lit(was.at)
        and not after.is_lit(now.at)
        and any other in after.wildlife.animals {
          other.kind is :wolf and other.at.steps_to(now.at) == 1
        }
    }
  }
}

// The wolf's hunger starts again at a meal or in the light, and otherwise grows by a turn. So it
// has to pass the mark where it howls 35 turns before each strike.
spec fn wolf_keeps_rules(before: Night, after: Night, events: [Event]) -> Bool {
  (some(was), some(now)) = (before.wildlife.wolf(), after.wildlife.wolf()) else return true
  was_lit = after.is_lit(was.at) or after.is_lit(now.at)
  is_hunger_right = if after.has_lost_goat_since(before) {
    after.hunger == 0
      and before.hunger >= after.hunger_to_strike()
      and not was_lit
      and not habit_spec.is_answering(now, before.turn)
  } else {
    after.hunger == if was_lit { 1 } else { before.hunger + 1 }
  }

  is_hunger_right and if after.hunger == after.hunger_to_howl() { events.has(:howl(now.at)) }
}

spec fn Night.hunger_to_howl(self) -> Int {
  if @hardship is :hunger { 70 - 40 } else { 70 }
}

spec fn Night.hunger_to_strike(self) -> Int { @hunger_to_howl() + 35 }

spec fn Night.has_lost_goat_since(self, earlier: Night) -> Bool {
  any id in 0..min(earlier.wildlife.animals.size, @wildlife.animals.size) {
    earlier.wildlife.animals[id].is_present() and not @wildlife.animals[id].is_present()
  }
}

spec fn Night.is_open_to_wolf(self, goat: Animal) -> Bool {
  goat.is_prey(@light())
    and any wolf in @wildlife.animals { wolf.kind is :wolf and wolf.at.steps_to(goat.at) == 1 }
}

spec fn flames_keep_rules(before: Night, action: Action, after: Night, events: [Event]) -> Bool {
  (was, now) = (before.flames, after.flames)

  // Each flame loses just one turn, apart from what's thrown on the fire or pulled out of it.
  is_fire_right = match action {
    :feed => now.fire == was.fire + after.branch_worth() * was.branches - 1
    :take_stick => now.fire == was.fire - 20 - 1
    :walk(_) | :wait | :whistle(_) => now.fire == was.fire - 1
  }

  is_stick_right = now.stick == if action is :take_stick { 110 - 1 } else { max(was.stick - 1, 0) }

  // The herder is warned just when the fire sinks to 50, 25 or 10 turns, or drops past one of them.
  is_low = now.fire <= 50 < was.fire or now.fire <= 25 < was.fire or now.fire <= 10 < was.fire
  is_fire_right and is_stick_right and events.has(:fire_low) == is_low
}

spec fn Night.branch_worth(self) -> Int {
  if @hardship is :rain { 20 } else { 35 }
}

// Wood goes from the ground that's walked on to the herder's arms, and from there to the fire.
spec fn wood_keeps_rules(before: Night, action: Action, after: Night) -> Bool {
  (carried, lying) = (before.flames.branches, before.fallen_branches)
  if action is :walk(_) and lying.has(after.herder) and carried < 3 {
    after.flames.branches == carried + 1
      and is_permutation(after.fallen_branches + [after.herder], lying)
  } else {
    after.flames.branches == (if action is :feed { 0 } else { carried })
      and after.fallen_branches == lying
  }
}

// **Nothing burns for free.** Each turn uses up fuel, only wood that's carried back holds up the
// fire, and only the fire gives a longer stick.
spec fn nothing_burns_for_free(before: Night, action: Action, after: Night) -> Bool {
  (was, now) = (before.flames, after.flames)
  is_fed = action is :feed and before.is_at_fire() and was.branches > 0
  is_relit = action is :take_stick and before.is_at_fire()
  after.fuel() < before.fuel()
    and (is_fed or now.fire < was.fire)
    and (is_relit or now.stick == max(was.stick - 1, 0))
}

// How long the fire could last if every branch on the hillside went on it.
spec fn Night.fuel(self) -> Int {
  @flames.fuel(@hardship) + @fallen_branches.size * flames.turns_per_branch(@hardship)
}
