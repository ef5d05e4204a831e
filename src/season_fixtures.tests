// Plays a season by its keys, and reads the screen back as text.
import extra/term_ui as ui
import ./app { App }
import ./view

// Leaves the field guide and the first dusk.
pub const go_out = "\r\r"

// Types these keys, and returns the rows of an 80 by 24 screen, with one space between words.
pub fn rows_after(keys: Str, edit state: App) -> List<Text> {
  var session = ui.Session.new((80, 24))
  session.send_keys(keys)
  frame = session.render((edit provider) => with ui.View = edit provider {
    view.show(edit state, :true_color)
  })

  frame.text().lines().map(row => row.words().list().join(" "))
}

pub fn text_after(keys: Str, edit state: App) -> Text { rows_after(keys, edit state).join("\n") }

// A new season on this hill, in which the herder goes out, types these keys and waits for dawn.
pub fn first_dawn(hill: u32, keys: Str) -> App {
  var state = App.new_season(hill)
  _ = rows_after("{go_out}{keys}", edit state)
  while not state.night.is_over() { state.act(:wait) }
  state
}
