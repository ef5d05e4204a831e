// The panel's rows on the fuel, the flock, the wolf and the pins.
import ./night_fixtures { Layout, boulders_at, far_goat, far_wolf }
import ./screen_fixtures { follow, out_on, screen_after, wander }

test "the panel gives the true fuel, flock, wolf and way to each pin" {
  wander(u32(each(0..8)), (state, screen) => {
    (night, all) = (state.night, state.night.wildlife)
    rows = screen.panel_lines()
    expect rows[0].starts_with("Stick") and rows[0].ends_with(" {night.flames.stick}")
    expect rows[1].starts_with("Fire") and rows[1].ends_with(" {night.flames.fire}")
    expect rows[2].count("-<") == night.flames.branches
    expect follow(night.herder, rows[3].words().list()[1..]) == hearth
    expect rows[4] == "Goats {all.count_goats(:home)} home, {all.count_goats(:following)} following"
    expect rows[5].starts_with("{all.count_goats(:loose)} astray")
    expect rows[5].ends_with(", {all.count_goats(:taken)} taken") == (all.count_goats(:taken) > 0)
    expect rows[6] == match night.hunger {
      0..70 => "Wolf quiet"
      70..105 => "Wolf hunting, strikes in {105 - night.hunger}"
      else => "Wolf ready to strike"
    }

    for number, pin in state.pins.open.last_items(4) {
      listed = rows[16 + number].words().list()
      expect listed[0] == "{pin.guess.name}?"
      expect follow(night.herder, listed[1..].filter(leg => leg != "here")) == pin.eyes.at
    }
  })
}

test "on the night of hunger, the panel counts down to the strike from turn 30" {
  var state = Layout { animals: [far_wolf], hardship: :hunger }.begin()
  expect screen_after(" ".repeat(29), edit state).panel_lines().has("Wolf quiet")
  expect screen_after(" ", edit state).panel_lines().has("Wolf hunting, strikes in 35")
  expect state.news.contains("The wolf howls")
  expect screen_after(" ".repeat(35), edit state).panel_lines().has("Wolf ready to strike")
}

test "once the night is over, the wolf is quiet" {
  var state = out_on(29)
  expect screen_after(" ".repeat(179), edit state).panel_lines().has("Wolf hunting, strikes in 32")
  expect screen_after(" ", edit state).panel_lines().has("Wolf quiet")
}

test "a wolf that was ready to strike at a goat that it couldn't reach is quiet at dawn" {
  var state = Layout { animals: [far_wolf], ground: boulders_at(far_goat.at.neighbors()) }.begin()
  expect screen_after(" ".repeat(179), edit state).panel_lines().has("Wolf ready to strike")
  expect screen_after(" ", edit state).panel_lines().has("Wolf quiet")
}
