// A Session runs the view with no terminal.

fn render(edit session: ui.Session, edit state: App) -> Text {
  session
    .render((edit provider) => with ui.View = edit provider { show(edit state, :true_color) })
    .text()
}

// Returns the text on the screen after the guide is closed and these keys are typed.
fn screen_after(keys: Str) -> Text {
  var state = App.new(1), session = ui.Session.new((80, 24))
  session.send_keys("\r{keys}")
  render(edit session, edit state)
}

test "the night begins beside the fire" {
  screen = screen_after("")

  // The herder has ten rows above and below, which is as far as eyes can shine.
  expect screen.lines()[10].contains("@/") and screen.lines()[20].contains("Hill 1")
  expect screen.contains("Camp  1N") and screen.contains("turn 0")
}

test "arrows, wasd and hjkl all walk" {
  screen = screen_after(each("\x1b[B\x1b[B\x1b[A\x1b[C\x1b[C\x1b[D", "sswdda", "jjkllh"))
  expect screen.contains("Camp  2N 1W") and screen.contains("turn 6")
}

test "each of the other keys does what the footer says" {
  (keys, news) = each(
    ("c", "long call"),
    ("x", "sharp whistle"),
    ("t", "pull a long stick"),
    ("sst", "beside the fire"),
  )
  expect screen_after(keys).contains(news)
  expect screen_after(each(" ", ".")).contains("turn 1")
}

test "a refusal is explained, and takes no turn" {
  screen = screen_after("f")
  expect screen.contains("You have no wood") and screen.contains("turn 0")
}

test "a number pins a guess on the chosen eyes, and u pulls it up" {
  (key, guess) = each(("1", "goat?"), ("2", "fox?"), ("3", "deer?"), ("4", "wolf?"))
  screen = screen_after("sssssc{key}")
  expect screen.contains("1 pin ") and screen.count(guess) == 2 and screen.contains("turn 6")
  expect not screen_after("sssssc{key}u").contains(guess)
}

test "the guide fits the screen, and gives each species' eyes and habits" {
  lines = screen_after("?").lines().map(line => line.words().list().join(" "))
  expect lines.has("goat .. low amber •• mid amber •• mid green looks up looks up follows")
  expect lines.has("fox .. low amber .. low red runs off looks up shuns")
  expect lines.has("deer •• mid green °° high green °° high white looks up runs off shuns")
  expect lines.has("wolf •• mid amber comes looks up shuns")
  expect lines.has("Press Enter to go out")
}

// The guide's words, without its line breaks.
fn guide_text() -> Text { screen_after("?").words().list().join(" ") }

test "the guide says how far each whistle carries" {
  expect guide_text().contains("A call carries 16 tiles, and a sharp whistle 10.")
}

test "it warns of a stare at the light's edge, and still fits from its title to its last line" {
  text = guide_text()
  expect text.contains("A wild animal at the light's edge may stare like a goat")
  expect text.contains("A step toward it tells them apart")
  expect text.starts_with(".. EYES PAST THE FIRELIGHT") and text.ends_with("Press Enter to go out")
  expect not text.contains("…")
}

test "the key that closes the guide takes no turn" { expect screen_after("s?s").contains("turn 1") }

test "quitting asks first, once there's something to lose" {
  (keys, has_quit) = each(("q", true), ("\rsq", false), ("\rsqy", true), ("\rsqny", false))
  var state = App.new(1), session = ui.Session.new((80, 24))
  session.send_keys(keys)
  _ = render(edit session, edit state)
  expect session.has_quit() == has_quit
}

test "in a season, q quits without asking, and leaves the game on the same page" {
  (keys, screen) = each(
    ("", app.Screen.first_guide),
    ("\r", app.Screen.dusk),
    ("\r\rs", app.Screen.hillside),
    ("\r\rs?", app.Screen.guide),
  )
  var state = App.new_season(1), session = ui.Session.new((80, 24))
  session.send_keys("{keys}q")
  _ = render(edit session, edit state)
  expect session.has_quit() and state.screen == screen
}

test "the game waits while the terminal is too small" {
  var state = App.new(1), session = ui.Session.new(each((79, 24), (80, 23)))
  session.send_keys("\rss")
  expect render(edit session, edit state).contains("enlarge") and state.night.turn == 0
  session.resize((80, 24))
  expect render(edit session, edit state).contains("FIRELIGHT")
}

test "dawn counts the goats and the guesses, which can't be taken back by then" {
  // The nearest eyes are high, so they're a deer's.
  to_dawn = "sssssc3\t2" + " ".repeat(180)
  screen = screen_after(to_dawn + "uu1")
  expect screen.contains("The fire is out") and screen.contains("turn 180")
  expect screen.contains("of 7 goats home") and screen.contains("1 of 2 guesses right")
  expect screen_after(to_dawn + "n").contains("Hill 2, turn 0")
  expect screen_after("sn").contains("Hill 1, turn 1")
}

test "at dawn, the walking keys look over the hill as far as its edge" {
  screen = screen_after(" ".repeat(180) + "w".repeat(30))
  expect screen.contains("~~~~") and not screen.contains("@") and screen.contains("turn 180")
}

test "no run of keys breaks the screen" (seed: u32, choices: List<u8>, columns: u8, rows: u8) {
  keys = "wasdwasd cxcxft1234u\t?n"
  var state = App.new(seed), session = ui.Session.new((80 + Int(columns), 24 + Int(rows) / 4))
  for choice in choices.first_items(60) { session.send_keys("{Char(keys[choice % keys.size])}") }
  session.send_keys("\r")
  expect render(edit session, edit state).contains("turn {state.night.turn}")
}
