import ./app { App }
import ./night_fixtures { Layout }
import ./screen_fixtures { screen_after }
import ./season_fixtures { first_dawn }
import ./species { whole_flock }
import ./tiles { Tile }
import ./wildlife { Animal }

// The widest rows that a tally can have.
fn season_after(nights: Size, kept: Size) -> Season {
  tally = Hardship.all[..nights].map(hardship => Outcome {
    hardship,
    hill_number: 4_294_967_295,
    goats_out: 7,
    kept,
    pinned: 21,
    right: 20,
  })

  Season { tally }
}

// The words on a page of this season. None of them may be cut off.
fn words_on(screen: app.Screen, so_far: Season, night: Night) -> Text {
  var state = app.in_season(so_far, night)
  state.screen = screen
  text = screen_after("", edit state).words()
  expect not text.contains("…")
  text
}

test "the guide comes first, then dusk, and a key goes out without taking a turn" {
  var state = App.new_season(120)
  expect screen_after("", edit state).shows("EYES PAST THE FIRELIGHT")
  rows = screen_after("s", edit state).lines()
  expect rows.has(".. NIGHT 1 OF 5: CLEAR °°") and rows.has("No nights played yet")
  expect rows.filter(row => row.contains("›")) == [
    "2 kids g› g› .. low amber",
    "3 nannies G› G› G› •• mid amber",
    "2 billies G› G› •• mid green",
  ]
  expect screen_after(each("\r", "s", " ", "n", "?"), edit state).shows("Hill 120, turn 0")
  expect screen_after("s?s", edit state).shows("Hill 120, turn 1")
}

test "the next dusk gives the night, its hardship, the goats that were kept and the tally" {
  var state = first_dawn(120, "ddddswwwwww")
  rows = screen_after("n", edit state).lines()
  expect rows.has(".. NIGHT 2 OF 5: MIST °°")
  expect rows.filter(row => row.contains("›")) == ["2 billies G› G› •• mid green"]
  expect rows.filter(row => row.contains("○")) == ["1 clear 120 2 of 7 ●●○○○○○ 0 of 0"]
}

test "a single goat isn't put in the plural" {
  var state = first_dawn(8, "{" ".repeat(140)}tsssssssss")
  expect screen_after("n", edit state).lines().has("1 kid g› .. low amber")
}

test "a season with no goat kept closes with one row, and other keys leave it there" {
  var state = first_dawn(29, "ddddc3\t1")
  rows = screen_after("n", edit state).lines()
  expect rows.has(".. THE SEASON IS OVER °°") and rows.has("No goats")
  expect rows.filter(row => row.contains("○")) == ["1 clear 29 0 of 7 ○○○○○○○ 2 of 2"]
  expect screen_after("n\r ?s1", edit state).lines() == rows
}

test "each dusk fits 80 by 24 with a whole flock, and gives its hardship in plain words" {
  (tonight, forecast) = each(
    (Hardship.clear, "there's no hardship"),
    (Hardship.mist, "eyes shine at 7, 6 and 5 tiles, in place of 10, 8 and 6"),
    (Hardship.wind, "A call carries 10 tiles"),
    (Hardship.rain, "A branch adds 20 to the fire"),
    (Hardship.hunger, "It howls 40 turns sooner, each time. It still can't strike for 35 turns"),
  )
  text = words_on(:dusk, season_after(Int(tonight), kept: 7), Night.new(1, tonight))
  expect text.starts_with(".. NIGHT {Int(tonight) + 1} OF 5") and text.contains(forecast)
  expect text.count("4294967295 7 of 7 ●●●●●●● 20 of 21") == Int(tonight)
  expect text.ends_with("Press Enter to go out")
}

test "the closing page fits 80 by 24, with five rows and whatever flock is left" {
  (kept, farewell, last_kind) = each(
    (7, "all 7 goats through 5 nights", "2 billies"),
    (6, "6 of your 7 goats through 5 nights", "1 billy"),
    (3, "3 of your 7 goats through 5 nights", "1 nanny"),
    (0, "The hill has had all 7", "No goats"),
  )
  goats = List.filled_by(7, at => Animal {
    kind: whole_flock[at],
    at: Tile { x: at, y: 0 },
    status: if at < kept { :home } else { :taken },
  })

  dawn = Layout { animals: goats, has_far_goat: false, hardship: :hunger }.night()
  text = words_on(:closing, season_after(5, kept), dawn)
  expect text.starts_with(".. THE SEASON IS OVER") and text.ends_with("Press q to quit")
  expect text.contains(farewell) and text.contains(last_kind) and text.count("›") == kept
  expect text.count("4294967295 {kept} of 7") == 5
}
