// Plays a season by its keys, and reads the screen back as text.
import colors { ColorSupport }
import extra/term_ui as ui
import ./app { App }
import ./herder_fixtures { Herder }
import ./night { Action }
import ./view

// Leaves the field guide and the first dusk.
pub const go_out = "\r\r"

// The game saved this before it remembered sounds, on hill 29 after Space 25 times.
pub const before_heard: [u8] = embed "before_heard.season"

// Types these keys, and returns the rows of an 80 by 24 screen, with one space between words.
pub fn rows_after(keys: Str, edit state: App, palette: ColorSupport = :true_color) -> List<Text> {
  var session = ui.Session.new((80, 24))
  session.send_keys(keys)
  frame = session.render((edit provider) => with ui.View = edit provider {
    view.show(edit state, palette)
  })

  frame.text().lines().map(row => row.words().list().join(" "))
}

pub fn text_after(keys: Str, edit state: App) -> Text { rows_after(keys, edit state).join("\n") }

// A new season on this hill, in which the herder goes out, types these keys and waits for dawn.
pub fn first_dawn(hill: u32, keys: Str) -> App {
  var state = App.new_season(hill)
  _ = rows_after("{go_out}{keys}", edit state)
  while not state.night.is_over() { state.act(:wait) }
  state
}

table key_for(action: Action) -> Str {
  :walk(:north)    => "w"
  :walk(:east)     => "d"
  :walk(:south)    => "s"
  :walk(:west)     => "a"
  :wait            => " "
  :whistle(:call)  => "c"
  :whistle(:sharp) => "x"
  :feed            => "f"
  :take_stick      => "t"
}

// The keys with which the simple herder plays a whole season, pinning guesses after each call and
// looking round at dawn. They come in stretches, which end at dusk, in mid-night and at dawn.
pub fn keys_for_season(hill: u32) -> List<Text> {
  var state = App.new_season(hill), stretches: List<Text> = ["\r"]
  while state.screen is not :closing {
    var night = copy state.night, herder = Herder.new(), keys = "\r"
    while not night.is_over() {
      action = herder.choose(night)
      for event in night.act(action) { herder.listen(night, event) }
      state.act(action)
      keys.add(key_for(action))
      if action is :whistle(:call) { keys.add("1\t3\t") }
    }

    stretches += [keys.first_bytes(keys.size / 2), "{keys[keys.size / 2..]}wwa", "n"]
    state.go_on()
  }

  stretches
}
