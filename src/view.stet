// The layout of the screen, and what each key does.
import colors { ColorSupport }
import extra/term_ui as ui
import extra/tui { Key, Run }
import ./app { App }
import ./field_guide
import ./night { Action, Night }
import ./paint
import ./panel
import ./scene { Scene }
import ./season { Season }
import ./season_pages
import ./words

const flicker_period = 180ms
const footer_rows = 3

// On a smaller screen, the guide wouldn't fit and eyes could shine out of view.
const min_columns = 80
const min_rows = 24

const night_keys = "←↑↓→ walk  Space wait  c call  x sharp  f feed  t new stick  ? guide  q quit"

fn dawn_keys(state: App) -> Text {
  "←↑↓→ look over the hill  n {words.onward(state.onward())}  ? guide  q quit"
}

table action_for(key: Key) -> Action? {
  :up or :char('w') or :char('k')    => :walk(:north)
  :right or :char('d') or :char('l') => :walk(:east)
  :down or :char('s') or :char('j')  => :walk(:south)
  :left or :char('a') or :char('h')  => :walk(:west)
  :char(' ') or :char('.')           => :wait
  :char('c')                         => :whistle(:call)
  :char('x')                         => :whistle(:sharp)
  :char('f')                         => :feed
  :char('t')                         => :take_stick
  else                               => none
}

pub fn show(edit state: App, palette: ColorSupport) {
  ui.with_size((columns, rows) => {
    if columns < min_columns or rows < min_rows {
      ui.text("Please enlarge the terminal to {min_columns} by {min_rows}, or press q to quit.")
      if ui.is_pressed(:char('q')) { ui.quit() }
      return
    }

    // A season and a lone night each add their own pages and keys to those of any night.
    if state.season is some(so_far) {
      season_page(state, so_far, palette, columns)
      on_key(key => press_in_season(edit state, key, columns))
    } else {
      night_page(state, palette, columns, () => panel.for_lone_night(state))
      on_key(key => press_in_lone_night(edit state, key, columns))
    }
  })
}

fn season_page(state: App, so_far: Season, palette: ColorSupport, columns: Size) {
  match state.screen {
    :first_guide => field_guide.show(state.night.hardship)
    :dusk => season_pages.dusk(so_far, state.night)
    :closing => season_pages.closing(so_far, state.night)
    else => night_page(state, palette, columns, () => panel.for_season(state))
  }
}

// The hillside with its panel, unless the player has opened the field guide.
fn night_page(state: App, palette: ColorSupport, columns: Size, side_panel: fn()) {
  if state.screen is :guide { return field_guide.show(state.night.hardship) }

  // The timer's only job is to make the view run again.
  _ = ui.every("flicker", flicker_period)
  beat = ui.elapsed().ms() / flicker_period.ms()

  ui.row(height: :fill, () => {
    ui.canvas((edit frame) => Scene { state, beat, palette }.draw(edit frame))
    side_panel()
  })

  ui.column(
    height: :fixed(footer_rows),
    padding: (1, 0),
    style: paint.grass.on(paint.panel),
    () => footer(state, columns),
  )
}

// On an eventful turn, the news takes the keys' row too, and if that isn't enough it comes in
// pages.
fn footer(state: App, columns: Size) {
  if state.screen is :confirming_quit {
    return ui.label(
      "Leave the goats to the night? y quits, and any other key stays.",
      style: paint.bright.on(paint.panel),
    )
  }

  color = if state.is_news_fresh { paint.bright } else { paint.muted }
  rows = news_rows(state, columns)
  has_more = rows.size > footer_rows
  for row in rows.first_items(if has_more { footer_rows - 1 } else { footer_rows }) {
    ui.label(row.trim_end(), style: color.on(paint.panel))
  }

  if has_more {
    ui.label("Enter: more")
  } else if rows.size < footer_rows {
    ui.spacer()
    ui.label(if state.night.is_over() { dawn_keys(state) } else { night_keys })
  }
}

// The news, wrapped to fit between the footer's margins.
fn news_rows(state: App, columns: Size) -> List<Text> {
  rows = tui.wrap([Run { text: state.news, style: tui.Style {} }], columns - 2)
  rows.map(row => row.map(run => run.text).join(""))
}

fn show_more_news(edit state: App, columns: Size) {
  rows = news_rows(state, columns)
  if rows.size > footer_rows { state.read_on(rows[footer_rows - 1..].join("")) }
}

// `press`, like each function below, returns false if the key means nothing.
fn on_key(press: fn(Key) -> Bool) {
  ui.intercept_keys(event => event is :key(key, :plain) and press(key))
}

// A season is saved, so quitting loses nothing.
fn press_in_season(edit state: App, key: Key, columns: Size) -> Bool {
  match (state.screen, key) {
    (_, :char('q')) => ui.quit()
    (:first_guide, _) => state.screen = :dusk
    (:dusk, _) => state.screen = :hillside
    (:closing, _) => return false
    else => return press_in_any_night(edit state, key, columns)
  }

  true
}

fn press_in_lone_night(edit state: App, key: Key, columns: Size) -> Bool {
  match (state.screen, key) {
    (:confirming_quit, :char('y')) => ui.quit()
    (:confirming_quit, _) => state.screen = :hillside
    (_, :char('q')) if is_under_way(state.night) => state.screen = :confirming_quit
    (_, :char('q')) => ui.quit()
    else => return press_in_any_night(edit state, key, columns)
  }

  true
}

fn is_under_way(night: Night) -> Bool { night.turn > 0 and not night.is_over() }

fn press_in_any_night(edit state: App, key: Key, columns: Size) -> Bool {
  match key {
    _ if state.screen is :guide => state.screen = :hillside
    :char('?') => state.screen = :guide
    :enter => show_more_news(edit state, columns)
    _ if state.night.is_over() => return press_at_dawn(edit state, key)
    else => return press_in_the_dark(edit state, key)
  }

  true
}

fn press_at_dawn(edit state: App, key: Key) -> Bool {
  proved require state.night.is_over()

  match (key, action_for(key)) {
    (:char('n'), _) => state.go_on()
    (_, some(:walk(direction))) => state.pan(direction)
    else => return false
  }

  true
}

fn press_in_the_dark(edit state: App, key: Key) -> Bool {
  match key {
    :tab => state.choose_next()
    :char('1') => state.pin(:goat)
    :char('2') => state.pin(:fox)
    :char('3') => state.pin(:deer)
    :char('4') => state.pin(:wolf)
    :char('u') => state.pull_pin()
    else => state.act(action_for(key) else return false)
  }

  true
}
