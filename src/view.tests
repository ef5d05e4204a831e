// What each key does.
import ./screen_fixtures { Screen, Window, screen_after }

// The screen of hill 1, after the guide is closed and these keys are typed.
fn on_hill_1(keys: Str) -> Screen {
  var state = App.new(1)
  screen_after("\r{keys}", edit state)
}

test "the night begins beside the fire" {
  screen = on_hill_1("").text()

  // The herder has ten rows above and below, which is as far as eyes can shine.
  expect screen.lines()[10].contains("@/") and screen.lines()[20].contains("Hill 1")
  expect screen.contains("Camp  1N") and screen.contains("turn 0")
}

test "arrows, wasd and hjkl all walk" {
  screen = on_hill_1(each("\x1b[B\x1b[B\x1b[A\x1b[C\x1b[C\x1b[D", "sswdda", "jjkllh")).text()
  expect screen.contains("Camp  2N 1W") and screen.contains("turn 6")
}

test "the keys that whistle, take a stick and wait do what the footer says" {
  (keys, news) = each(
    ("c", "long call"),
    ("x", "sharp whistle"),
    ("t", "pull a long stick"),
    ("sst", "beside the fire"),
  )
  expect on_hill_1(keys).shows(news)
  expect on_hill_1(each(" ", ".")).shows("turn 1")
}

test "a refusal is explained, and takes no turn" {
  screen = on_hill_1("f").text()
  expect screen.contains("You have no wood") and screen.contains("turn 0")
}

test "the fire is in the way of a step toward it, which takes no turn" {
  var state = App.new(29)
  screen = screen_after("\rw", edit state)
  expect screen.lines()[21] == "Something is in the way." and screen.shows("Hill 29, turn 0")
}

test "a number pins a guess on the chosen eyes, and u pulls it up" {
  (key, guess) = each(("1", "goat?"), ("2", "fox?"), ("3", "deer?"), ("4", "wolf?"))
  screen = on_hill_1("sssssc{key}").text()
  expect screen.contains("1 pin ") and screen.count(guess) == 2 and screen.contains("turn 6")
  expect not on_hill_1("sssssc{key}u").shows(guess)
}

test "the key that closes the guide takes no turn" { expect on_hill_1("s?s").shows("turn 1") }

test "quitting asks first, once there's something to lose" {
  (keys, has_quit) = each(("q", true), ("\rsq", false), ("\rsqy", true), ("\rsqny", false))
  var state = App.new(1), window = Window.new()
  _ = window.press(keys, edit state)
  expect window.has_quit() == has_quit
}

test "in a season, q quits without asking, and leaves the game on the same page" {
  (keys, screen) = each(
    ("", app.Screen.first_guide),
    ("\r", app.Screen.dusk),
    ("\r\rs", app.Screen.hillside),
    ("\r\rs?", app.Screen.guide),
  )
  var state = App.new_season(1), window = Window.new()
  _ = window.press("{keys}q", edit state)
  expect window.has_quit() and state.screen == screen
}

test "the game waits while the terminal is too small" {
  var state = App.new(1), window = Window.new(each((79, 24), (80, 23)))
  expect window.press("\rss", edit state).shows("enlarge") and state.night.turn == 0
  window.resize((80, 24))
  expect window.press("", edit state).shows("FIRELIGHT")
}

test "dawn counts the goats and the guesses, which can't be taken back by then" {
  // The nearest eyes are high, so they're a deer's.
  to_dawn = "sssssc3\t2" + " ".repeat(180)
  screen = on_hill_1(to_dawn + "uu1").text()
  expect screen.contains("The fire is out") and screen.contains("turn 180")
  expect screen.contains("of 7 goats home") and screen.contains("1 of 2 guesses right")
  expect on_hill_1(to_dawn + "n").shows("Hill 2, turn 0")
  expect on_hill_1("sn").shows("Hill 1, turn 1")
}

test "at dawn, the walking keys look over the hill as far as its edge" {
  screen = on_hill_1(" ".repeat(180) + "w".repeat(30)).text()
  expect screen.contains("~~~~") and not screen.contains("@") and screen.contains("turn 180")
}

test "no run of keys breaks the screen" (
  hill_number: u32,
  choices: List<u8>,
  columns: u8,
  rows: u8,
) {
  keys = "wasdwasd cxcxft1234u\t?n"
  var state = App.new(hill_number), window = Window.new((80 + Int(columns), 24 + Int(rows) / 4))
  typed = choices.first_items(60).map(choice => "{Char(keys[choice % keys.size])}").join("")
  expect window.press("{typed}\r", edit state).shows("turn {state.night.turn}")
}
