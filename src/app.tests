import ./night_fixtures { east_of_outpost, night_with, outpost }

// The animals have all just looked up.
fn app_watching(animals: [Animal]) -> App {
  var app = App.begin(0, night_with(animals))
  app.act(:whistle(:sharp))
  app
}

// A season that has come to this night. Only this file may fill in an App's fields.
pub fn in_season(so_far: Season, night: Night, hill_number: HillNumber = 0) -> App {
  App { ..App.begin(hill_number, night), season: so_far }
}

// A season's dawn, after a night spent standing still with these animals and one far stray.
fn dawn_with(animals: [Animal], tonight: Hardship, hill_number: HillNumber = 0) -> App {
  var app = in_season(Season {}, night_with(animals, tonight), hill_number)
  while not app.night.is_over() { app.act(:wait) }
  app
}

const billy_at_home = Animal { kind: :billy, at: Tile { x: 26, y: 19 }, status: :home }

test "a pin takes no time, and doesn't say whether it's right" {
  var with_kid = app_watching([east_of_outpost(:kid, 8)])
  var with_vixen = app_watching([east_of_outpost(:vixen, 8)])
  with_kid.pin(:goat)
  with_vixen.pin(:goat)
  expect with_kid.pins == with_vixen.pins and with_kid.news == with_vixen.news
  expect with_kid.pins.open.size == 1 and with_kid.night.turn == 1
}

test "a pin stays when the animal leaves, and its tracks are read by the stick's light" {
  var app = app_watching([east_of_outpost(:vixen, 8)])
  app.pin(:goat)
  app.act(:whistle(:call))
  for _ in 0..4 { app.act(:walk(:east)) }
  expect app.pins.open.map(pin => pin.eyes.at) == [Tile { x: outpost.x + 8, y: outpost.y }]

  app.act(:walk(:east))
  expect app.news == "Not a goat: fox tracks lead east from your pin."
  expect app.pins.open == [] and app.score().right.size == 0
}

test "meeting the animal settles its pin" {
  var app = app_watching([east_of_outpost(:kid, 4)])
  app.pin(:goat)
  app.act(:walk(:east))
  expect app.news.ends_with("You were right: it was a goat.")
  expect app.pins.open == [] and app.score().right.size == 1
}

test "light that falls on the wolf settles its pin, though it's gone by the end of the turn" {
  var app = app_watching([east_of_outpost(:wolf, 8)])
  app.pin(:goat)
  for _ in 0..4 { app.act(:whistle(:call)) }
  app.act(:walk(:east))
  expect app.news.starts_with("Your light falls on the wolf!")
  expect app.news.ends_with("Not a goat: it was a wolf.") and app.pins.open == []
}

test "a guess can be changed or pulled up" {
  var app = app_watching([east_of_outpost(:kid, 8)])
  app.pin(:goat)
  app.pin(:fox)
  expect app.pins.open is [Pin { guess: :fox, .. }]
  app.pull_pin()
  app.pull_pin()
  expect app.pins == Pins.new()
}

test "eyes are chosen nearest first, in an order that gives no species away" {
  (east, south) =
    each((species.Kind.kid, species.Kind.vixen), (species.Kind.vixen, species.Kind.kid))
  animals = [
    east_of_outpost(east, 8),
    Animal { kind: south, at: Tile { x: 5, y: 13 } },
    Animal { kind: :wolf, at: Tile { x: 9, y: 9 } },
  ]
  var app = app_watching(animals.sorted_by(animal => Int(animal.kind)))
  for x in [9, 13, 5, 9] {
    expect app.chosen_eyes() is some(eyes) and eyes.at.x == x
    app.choose_next()
  }
}

test "there's nothing to pin in empty darkness" {
  var app = app_watching([])
  app.choose_next()
  app.pin(:wolf)
  expect app.pins.open == [] and app.news.contains("no eyes")
}

test "the news gives the way to a bleat and to the howl, whatever else happens that turn" {
  var app = App.begin(0, night_with([Animal { kind: :wolf, at: Tile { x: 5, y: 38 } }]))
  for _ in 0..19 { app.act(:wait) }
  app.act(:whistle(:sharp))
  expect app.news == "You give a short, sharp whistle. A goat bleats, somewhere to the south-east."

  for _ in 20..69 { app.act(:wait) }
  app.act(:whistle(:sharp))
  expect app.news.ends_with("whistle. The wolf howls to the south. It has begun to hunt.")
}

test "a goat that bleats underfoot, once the stick is out, isn't said to be somewhere else" {
  var app = App.begin(0, night_with([east_of_outpost(:kid, 1)]))
  for _ in 0..119 { app.act(:whistle(:call)) }
  app.act(:walk(:east))
  expect app.night.herder == app.night.wildlife.animals[0].at
  expect app.news == "A goat bleats, somewhere at your feet."
}

test "a sound is remembered through other news, until the next one" {
  var app = App.begin(0, night_with([]))
  for _ in 0..19 { app.act(:wait) }
  expect app.heard is none
  for _ in 19..39 { app.act(:whistle(:sharp)) }
  expect app.heard == Heard { cry: :bleat, way: :south_east, turn: 20 }
  app.act(:wait)
  expect app.heard?.turn == 40
}

test "each turn starts again from the nearest eyes" {
  var app =
    app_watching([east_of_outpost(:kid, 8), Animal { kind: :kid, at: Tile { x: 5, y: 12 } }])
  app.choose_next()
  expect app.chosen == 1
  app.act(:wait)
  expect app.chosen == 0 and app.eyes().size == 2
}

test "a season's first night plays as that hill does alone" (
  hill_number: HillNumber,
  actions: List<Action>,
) {
  var first = App.new_season(hill_number), alone = App.new(hill_number)
  for action in [Action.wait] + actions.first_items(30) {
    first.act(action)
    alone.act(action)
    expect (first.night.ground, first.night.wildlife, first.night.flames, first.news)
      == (alone.night.ground, alone.night.wildlife, alone.night.flames, alone.news)
  }
}

test "each dawn with a goat kept leads to the next hardship and hill, until the fifth" {
  (tonight, next) = each(
    (Hardship.clear, Hardship.mist),
    (Hardship.mist, Hardship.wind),
    (Hardship.wind, Hardship.rain),
    (Hardship.rain, Hardship.hunger),
  )
  (number, next_number) = each((7, 8), (4_294_967_295, 0))
  var app = dawn_with([billy_at_home, east_of_outpost(:kid, 20)], tonight, HillNumber(number))
  expect app.heard is not none
  app.go_on()
  expect app.heard is none
  expect app.screen is :dusk and app.night.hardship == next and app.hill_number == next_number
  expect app.night.wildlife.flock() == [:billy]
  expect app.season?.tally == [
    Outcome {
      hardship: tonight,
      hill_number: HillNumber(number),
      goats_out: 3,
      kept: 1,
      pinned: 0,
      right: 0,
    },
  ]
}

test "the season ends at the fifth dawn, or at one where no goat is kept" {
  var app = if each(true, false) {
    dawn_with([billy_at_home], :hunger)
  } else {
    dawn_with([], each(Hardship.all))
  }

  at_dawn = app.night.wildlife
  app.go_on()
  expect app.screen is :closing and app.night.wildlife == at_dawn and app.season?.tally.size == 1
}
