// The column beside the hillside, which says in words what the herder has and sees.
import extra/term_ui as ui
import extra/tui { Run }
import ./app { App }
import ./flames
import ./hill { hearth }
import ./hunt
import ./night { Night }
import ./paint { Paint }
import ./scene
import ./season { Outcome }
import ./words

const width = 30
const gauge_cells = 14
const list_rows = 4

// The columns of the lists of eyes and of pins, which come after a margin for the chosen one's
// mark.
const name_width = 14
const way_width = 7

pub fn for_lone_night(state: App) {
  frame(state, () => {
    gap()
    if not state.night.is_over() { return watch(state) }
    outcome = state.outcome()
    goats_home(state, outcome)
    guesses_and_way_on(state, outcome)
  })
}

pub fn for_season(state: App) {
  frame(state, () => {
    // Until dawn the panel has no row to spare, so the night is named in what's otherwise a gap.
    line([inked(words.night_name(state.night.hardship), paint.flame)])
    if not state.night.is_over() { return watch(state) }
    outcome = state.outcome()
    gap()
    goats_home(state, outcome)
    goats_kept(outcome)
    guesses_and_way_on(state, outcome)
  })
}

// The rows at the top and at the foot, which every panel has.
fn frame(state: App, middle: fn()) {
  ui.column(width: :fixed(width), padding: (1, 0), style: paint.muted.on(paint.panel), () => {
    supplies(state)
    flock(state)
    middle()
    ui.spacer()
    ui.label("Hill {state.hill_number}, turn {state.night.turn}")
  })
}

fn supplies(state: App) {
  fuel = state.night.flames
  gauge("Stick", fuel.stick, flames.full_stick)
  gauge("Fire ", fuel.fire, flames.fire_at_dusk)
  line([
    plain("Wood  "),
    inked("-< ".repeat(fuel.branches), paint.wood),
    inked("__ ".repeat(flames.armful - fuel.branches), paint.memory),
  ])
  line([plain("Camp  "), inked(words.way(state.night.herder, hearth), paint.bright)])
}

fn flock(state: App) {
  all = state.night.wildlife
  taken = all.count_goats(:taken)
  line([
    plain("Goats "),
    inked("{all.count_goats(:home)} home, {all.count_goats(:following)} following", paint.bright),
  ])
  line([
    plain("      {all.count_goats(:loose)} astray"),
    inked(if taken > 0 { ", {taken} taken" } else { "" }, paint.danger),
  ])
  line([plain("Wolf  "), wolf_mood(state.night)])
}

fn wolf_mood(night: Night) -> Run {
  if night.is_over() or night.hunger < hunt.howls_at(night.hardship) { return plain("quiet") }
  turns_to_strike = hunt.strikes_at(night.hardship) - night.hunger
  if turns_to_strike <= 0 { return inked("ready to strike", paint.danger) }
  inked("hunting, strikes in {turns_to_strike}", paint.danger)
}

fn goats_home(state: App, outcome: Outcome) {
  home = state.night.wildlife.count_goats(:home)
  line([inked("DAWN", paint.flame)])
  line([inked("{home} of {outcome.goats_out} goats home", paint.bright)])
}

fn goats_kept(outcome: Outcome) {
  lost = outcome.goats_out - outcome.kept
  line([
    inked("{outcome.kept} kept", paint.bright),
    inked(if lost > 0 { ", {lost} lost for good" } else { "" }, paint.danger),
  ])
}

fn guesses_and_way_on(state: App, outcome: Outcome) {
  line([inked("{outcome.right} of {outcome.pinned} guesses right", paint.bright)])
  gap()
  line([inked("n: {words.onward(state.onward())}", paint.grass)])
}

// What the herder sees, hears and has guessed while it's dark.
fn watch(state: App) {
  ui.column(height: :fixed(list_rows + 2), () => eyes_list(state))
  last_sound(state)
  pin_list(state)
}

// Lists the page of sightings that has the chosen one.
fn eyes_list(state: App) {
  shining = state.eyes()
  if shining.is_empty() { return ui.label("No eyes are on you") }
  ui.label("Eyes, {state.chosen + 1} of {shining.size} (Tab: next)")
  for at, eyes in shining {
    if at / list_rows != state.chosen / list_rows { continue }
    line([
      inked(if at == state.chosen { "> " } else { "  " }, paint.bright),
      inked(
        scene.eyes_label(eyes.height, eyes.tint).pad_end(name_width),
        paint.eyeshine(eyes.tint),
      ),
      plain(words.way(state.night.herder, eyes.at).pad_end(way_width)),
      inked(state.pins.guess_at(eyes.at).map(guess => "{guess.name}?") else "", paint.bright),
    ])
  }

  line([inked("1 goat 2 fox 3 deer 4 wolf", paint.grass)])
}

// The row is left blank until the night's first sound.
fn last_sound(state: App) {
  heard = state.heard else return gap()
  age = state.night.turn - heard.turn
  when: Text = if age == 0 { "now" } else { "{age} ago" }
  color = if heard.cry is :bleat { paint.bright } else { paint.danger }
  line([plain("Heard "), inked("{heard.cry.name} {heard.way?.letters else "here"}, {when}", color)])
}

// Lists the newest pins.
fn pin_list(state: App) {
  if state.pins.open.is_empty() { return }
  ui.label("{state.pins.open.size.with_noun("pin", "pins")} (u: pull up last)")
  for pin in state.pins.open.last_items(list_rows) {
    line([
      inked("  " + "{pin.guess.name}?".pad_end(name_width), paint.coat(pin.guess)),
      plain(words.way(state.night.herder, pin.eyes.at)),
    ])
  }
}

// A fire that's been built up beyond `full` just shows a full bar.
fn gauge(title: Str, turns: Int, full: Int) {
  filled = min((turns * gauge_cells).ceil_div(full), gauge_cells)
  color = if turns * 4 <= full { paint.danger } else { paint.ember }
  line([
    plain("{title} "),
    inked("━".repeat(filled), color),
    inked("┄".repeat(gauge_cells - filled), paint.memory),
    inked(" {turns}", paint.bright),
  ])
}

fn gap() { ui.label("") }

fn line(take runs: List<Run>) { ui.styled_text(runs, wraps: false) }

fn plain(text: Str) -> Run { inked(text, paint.muted) }

fn inked(text: Str, color: Paint) -> Run { Run { text, style: color.on(paint.panel) } }
