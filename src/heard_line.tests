// The panel's line for the last sound, read back from the screen.
import random
import ./app { App }
import ./hardship { Hardship }
import ./night { Night }
import ./night_fixtures { Layout, east_of_outpost }
import ./paint
import ./screen_fixtures { Screen, out_on, screen_after, text_of }
import ./tiles { Tile }
import ./wildlife { Animal }

fn heard_line(screen: Screen) -> Text? {
  row = try screen.panel().first_where(cells => text_of(cells).contains("Heard"))
  text_of(row).trim_end()
}

// Presses Space until this turn.
fn line_at(turn: Size, edit state: App) -> Text? {
  screen = screen_after(" ".repeat(turn - state.night.turn), edit state)
  expect state.night.turn == turn
  heard_line(screen)
}

// The sound that a turn's news tells of, such as "bleat SE".
fn sound_in(news: Str) -> Text? {
  for (cry, opening) in [
    ("scream", "A goat screams "),
    ("howl", "The wolf howls "),
    ("bleat", "A goat bleats, somewhere "),
  ] {
    (_, some(rest)) = news.cut_text(opening) else continue
    if rest.starts_with("at your feet") { return "{cry} here" }
    way = rest.replace("!", ".").cut('.').0.trim_prefix("to the ")
    return "{cry} {way.split('-').map(word => word.first_bytes(1).upper_ascii()).join("")}"
  }

  none
}

test "the Heard line follows a whole night's sounds, from the first bleat until dawn" {
  var state = if each(true, false) { App.new(29) } else { App.new_season(29) }
  state.screen = :hillside
  expect line_at(19, edit state) is none
  for (turn, line) in [
    (20, "Heard bleat SE, now"),
    (21, "Heard bleat SE, 1 ago"),
    (39, "Heard bleat SE, 19 ago"),
    (70, "Heard howl SW, now"),
    (79, "Heard howl SW, 9 ago"),
    (80, "Heard scream SW, now"),
    (110, "Heard scream S, 5 ago"),
    (120, "Heard bleat SE, now"),
  ] {
    expect line_at(turn, edit state) == line
  }

  expect line_at(180, edit state) is none and state.news.contains("A goat bleats")
}

test "the next night begins without a Heard line" {
  var state = out_on(29)
  screen = screen_after("{" ".repeat(180)}n", edit state)
  expect (state.hill_number, state.night.turn) == (30, 0) and heard_line(screen) is none
}

test "the Heard line gives a scream, and not the howl of the same turn" {
  var state = out_on(120)
  expect line_at(70, edit state) == "Heard scream SE, now" and state.news.contains("The wolf howls")
}

test "the Heard line says here for a sound at the herder's feet" {
  var state = Layout { animals: [east_of_outpost(:kid, 1)] }.begin()
  expect heard_line(screen_after("{"c".repeat(119)}d", edit state)) == "Heard bleat here, now"
}

test "a howl or a scream is in the color of danger, and a bleat isn't" {
  (turn, is_danger) = each((21, false), (71, true), (81, true))
  var state = out_on(29)
  rows = screen_after(" ".repeat(turn), edit state).panel()
  row = rows.first_where(cells => text_of(cells).starts_with("Heard ")) else panic("it was heard")
  danger = paint.danger.on(paint.panel).color
  expect row[6..].all(cell => cell.glyph == ' ' or (cell.style.color == danger) == is_danger)
}

test "the Heard line fits 80 by 24 with a full page of eyes and four pins" {
  strays = [(12, 2), (12, 5), (12, 8), (5, 13)].map(((x, y)) => Animal {
    kind: :kid,
    at: Tile { x: tiles.Column(x), y: tiles.Row(y) },
  })

  var state = Layout { animals: strays }.begin()
  expect screen_after("{"c".repeat(21)}1\t2\t3\t4", edit state).panel_lines()[6..] == [
    "Wolf quiet",
    "",
    "Eyes, 4 of 4 (Tab: next)",
    ".. low amber 7E goat?",
    ".. low amber 3N 7E fox?",
    ".. low amber 3S 7E deer?",
    "> .. low amber 8S wolf?",
    "1 goat 2 fox 3 deer 4 wolf",
    "Heard bleat E, 1 ago",
    "4 pins (u: pull up last)",
    "goat? 7E",
    "fox? 3N 7E",
    "deer? 3S 7E",
    "wolf? 8S",
    "Hill 0, turn 21",
  ]
}

test "wherever the herder goes, the Heard line repeats the news's last sound, with its age" {
  hill_number = u32(each(0..5))
  var state = App.begin(hill_number, Night.new(hill_number, Hardship.all[hill_number]))
  var rng = random.new(hill_number)
  state.screen = :hillside
  var sound: Text? = none, age = 0
  while not state.night.is_over() {
    keys = rng.choice(["wwww", "aaaa", "ssss", "dddd", "c1", "x\t2", "u", "f", " "])
      else panic("there are keys")
    for key in keys.chars {
      turn = state.night.turn
      screen = screen_after("{key}", edit state)
      if state.night.turn != turn { age += 1 }
      if state.night.turn != turn and state.is_news_fresh and sound_in(state.news) is some(told) {
        (sound, age) = (told, 0)
      }

      when: Text = if age == 0 { "now" } else { "{age} ago" }
      expect heard_line(screen)
        == if state.night.is_over() { none } else { sound.map(told => "Heard {told}, {when}") }
    }
  }

  expect sound is not none
}
