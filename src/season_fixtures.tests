// Plays a season by its keys.
import ./app { App }
import ./herder_fixtures { Herder }
import ./night { Action }
import ./screen_fixtures { screen_after }

// Leaves the field guide and the first dusk.
pub const go_out = "\r\r"

// The game saved this before it remembered sounds, on hill 29 after Space 25 times.
pub const before_heard: [u8] = embed "before_heard.season"

pub fn with_byte_changed(contents: [u8], at: Int) -> List<u8> {
  var changed = copy contents
  changed[at] ^= 1
  changed
}

// A new season on this hill, in which the herder goes out, types these keys and waits for dawn.
pub fn first_dawn(hill_number: u32, keys: Str) -> App {
  var state = App.new_season(hill_number)
  _ = screen_after("{go_out}{keys}", edit state)
  while not state.night.is_over() { state.act(:wait) }
  state
}

table key_for(action: Action) -> Str {
  :walk(:north)    => "w"
  :walk(:east)     => "d"
  :walk(:south)    => "s"
  :walk(:west)     => "a"
  :wait            => " "
  :whistle(:call)  => "c"
  :whistle(:sharp) => "x"
  :feed            => "f"
  :take_stick      => "t"
}

// The keys with which the simple herder plays a whole season, pinning guesses after each call and
// looking round at dawn. They come in stretches, which end at dusk, in mid-night and at dawn.
pub fn keys_for_season(hill_number: u32) -> List<Text> {
  var state = App.new_season(hill_number), stretches: List<Text> = ["\r"]
  while state.screen is not :closing {
    var night = copy state.night, herder = Herder.new(), keys = "\r"
    while not night.is_over() {
      action = herder.choose(night)
      for event in night.act(action) { herder.listen(night, event) }
      state.act(action)
      keys.add(key_for(action))
      if action is :whistle(:call) { keys.add("1\t3\t") }
    }

    stretches += [keys.first_bytes(keys.size / 2), "{keys[keys.size / 2..]}wwa", "n"]
    state.go_on()
  }

  stretches
}
