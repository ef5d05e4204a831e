// What the herder remembers of a bleat, a howl or a scream.
import ./night { Event }
import ./tiles { Bearing, Tile }

pub type Cry = bleat | howl | scream

// `way` is the one that the news gave, or none for a sound at the herder's feet. The sound's tile
// isn't kept, since a way that turned as the herder walked would give that tile away, and **the
// dark keeps its secrets.**
pub data Heard { cry: Cry, way: Bearing?, turn: Size }

// The most urgent of one turn's sounds, if it had any.
pub fn most_urgent(events: [Event], herder: Tile, turn: Size) -> Heard? {
  claim if result is some(heard) {
    heard.turn == turn and is_most_urgent(heard, events, herder)
  } else {
    is_silent(events)
  }

  sounds = events.filter_map(event => sound_of(event))
  (cry, from) = try sounds.max_by(((cry, _)) => urgency(cry))
  Heard { cry, way: herder.bearing_to(from), turn }
}

pub spec fn is_silent(events: [Event]) -> Bool {
  every event in events { event is not :bleat(_) | :howl(_) | :scream(_) }
}

// It's one of these sounds, from the way that it says, and none of them comes before it.
pub spec fn is_most_urgent(heard: Heard, events: [Event], herder: Tile) -> Bool {
  was_heard = any event in events {
    match event {
      :bleat(from) => heard.cry is :bleat and heard.way == herder.bearing_to(from)
      :howl(from) => heard.cry is :howl and heard.way == herder.bearing_to(from)
      :scream(from) => heard.cry is :scream and heard.way == herder.bearing_to(from)
      else => false
    }
  }

  was_heard and every event in events {
    match event {
      :scream(_) => heard.cry is :scream
      :howl(_) => heard.cry is :scream | :howl
      else => true
    }
  }
}

table urgency(cry: Cry) -> Int {
  :bleat  => 0
  :howl   => 1
  :scream => 2
}

fn sound_of(event: Event) -> (Cry, Tile)? {
  match event {
    :bleat(from) => (:bleat, from)
    :howl(from) => (:howl, from)
    :scream(from) => (:scream, from)
    else => none
  }
}
