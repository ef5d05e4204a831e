// A Session runs the view with no terminal.

fn render(edit session: ui.Session, edit state: App) -> Text {
  session.render((edit provider) => with ui.View = edit provider { show(edit state) }).text()
}

// Returns the text on the screen after these keys are typed.
fn screen_after(keys: Str) -> Text {
  var state = App.new(1), session = ui.Session.new((80, 24))
  session.send_keys(keys)
  render(edit session, edit state)
}

test "the night begins beside the fire" {
  screen = screen_after("")
  expect screen.contains("@/") and screen.contains("Camp  1N") and screen.contains("turn 0")
}

test "arrows, wasd and hjkl all walk" {
  screen = screen_after(each("\x1b[B\x1b[B\x1b[A\x1b[C\x1b[C\x1b[D", "sswdda", "jjkllh"))
  expect screen.contains("Camp  2N 1W") and screen.contains("turn 6")
}

test "a refusal is explained, and takes no turn" {
  screen = screen_after("f")
  expect screen.contains("You have no wood") and screen.contains("turn 0")
}

test "a number pins a guess on the chosen eyes, and u pulls it up" {
  (key, guess) = each(("1", "goat?"), ("2", "fox?"), ("3", "deer?"), ("4", "wolf?"))
  screen = screen_after("sssssc{key}")
  expect screen.contains("1 pin ") and screen.count(guess) == 2 and screen.contains("turn 6")
  expect not screen_after("sssssc{key}u").contains(guess)
}
