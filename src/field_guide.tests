// The field guide's page.
import ./night_fixtures { Layout }
import ./screen_fixtures { Screen, out_on, screen_after }

fn opened_guide() -> Screen {
  var state = out_on(1)
  screen_after("?", edit state)
}

test "the guide fits the screen, and gives each species' eyes and habits" {
  lines = opened_guide().lines()
  expect lines.has("goat .. low amber •• mid amber •• mid green looks up looks up follows")
  expect lines.has("fox .. low amber .. low red runs off looks up shuns")
  expect lines.has("deer •• mid green °° high green °° high white looks up runs off shuns")
  expect lines.has("wolf •• mid amber comes looks up shuns")
  expect lines.has("Press Enter to go out")
}

test "the guide says how far each whistle carries" {
  expect opened_guide().words().contains("A call carries 16 tiles, and a sharp whistle 10.")
}

test "the guide warns of a stare at the light's edge, and fits from its title to its last line" {
  text = opened_guide().words()
  expect text.contains("A wild animal at the light's edge may stare like a goat")
  expect text.contains("A step toward it tells them apart")
  expect text.starts_with(".. EYES PAST THE FIRELIGHT") and text.ends_with("Press Enter to go out")
  expect not text.contains("…")
}

test "the guide says how far a call carries tonight" {
  tonight = each(Hardship.all)
  var state = Layout { hardship: tonight }.begin()
  carries = if tonight is :wind { 10 } else { 16 }
  expect screen_after("?", edit state)
    .shows("A call carries {carries} tiles, and a sharp whistle 10.")
}
