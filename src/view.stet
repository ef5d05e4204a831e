// The layout of the screen, and what each key does.
import colors { ColorSupport }
import extra/term_ui as ui
import extra/tui { Key, Run }
import ./app { App }
import ./field_guide
import ./night { Action }
import ./paint
import ./panel
import ./scene { Scene }
import ./season { Season }
import ./season_pages
import ./words

const flicker_period = 180ms
const footer_rows = 3

// On a smaller screen, the guide wouldn't fit and eyes could shine out of view.
const min_columns = 80
const min_rows = 24

const night_keys = "←↑↓→ walk  Space wait  c call  x sharp  f feed  t new stick  ? guide  q quit"

fn dawn_keys(state: App) -> Text {
  "←↑↓→ look over the hill  n {words.onward(state.onward())}  ? guide  q quit"
}

table action_for(key: Key) -> Action? {
  :up or :char('w') or :char('k')    => :walk(:north)
  :right or :char('d') or :char('l') => :walk(:east)
  :down or :char('s') or :char('j')  => :walk(:south)
  :left or :char('a') or :char('h')  => :walk(:west)
  :char(' ') or :char('.')           => :wait
  :char('c')                         => :whistle(:call)
  :char('x')                         => :whistle(:sharp)
  :char('f')                         => :feed
  :char('t')                         => :take_stick
  else                               => none
}

pub fn show(edit state: App, palette: ColorSupport) {
  ui.with_size((columns, rows) => {
    if columns < min_columns or rows < min_rows {
      ui.text("Please enlarge the terminal to {min_columns} by {min_rows}, or press q to quit.")
      if ui.is_pressed(:char('q')) { ui.quit() }
      return
    }

    match state.screen {
      :guide | :first_guide => field_guide.show(state.night.hardship)
      :hillside | :confirming_quit => hillside(state, palette, columns)
      :dusk => season_pages.dusk(season_of(state), state.night)
      :closing => season_pages.closing(season_of(state), state.night)
    }

    ui.intercept_keys(event => event is :key(key, :plain) and press(edit state, key, columns))
  })
}

fn season_of(state: App) -> Season { state.season else panic("only a season has this page") }

fn hillside(state: App, palette: ColorSupport, columns: Size) {
  // The timer's only job is to make the view run again.
  _ = ui.every("flicker", flicker_period)
  beat = ui.elapsed().ms() / flicker_period.ms()

  ui.row(height: :fill, () => {
    ui.canvas((edit frame) => Scene { state, beat, palette }.draw(edit frame))
    panel.show(state)
  })

  ui.column(
    height: :fixed(footer_rows),
    padding: (1, 0),
    style: paint.grass.on(paint.panel),
    () => footer(state, columns),
  )
}

// On an eventful turn, the news takes the keys' row too, and if that isn't enough it comes in
// pages.
fn footer(state: App, columns: Size) {
  if state.screen is :confirming_quit {
    return ui.label(
      "Leave the goats to the night? y quits, and any other key stays.",
      style: paint.bright.on(paint.panel),
    )
  }

  color = if state.is_news_fresh { paint.bright } else { paint.muted }
  rows = news_rows(state, columns)
  has_more = rows.size > footer_rows
  for row in rows.first_items(if has_more { footer_rows - 1 } else { footer_rows }) {
    ui.label(row.trim_end(), style: color.on(paint.panel))
  }

  if has_more {
    ui.label("Enter: more")
  } else if rows.size < footer_rows {
    ui.spacer()
    ui.label(if state.night.is_over() { dawn_keys(state) } else { night_keys })
  }
}

// The news, wrapped to fit between the footer's margins.
fn news_rows(state: App, columns: Size) -> List<Text> {
  rows = tui.wrap([Run { text: state.news, style: tui.Style {} }], columns - 2)
  rows.map(row => row.map(run => run.text).join(""))
}

fn show_more_news(edit state: App, columns: Size) {
  rows = news_rows(state, columns)
  if rows.size > footer_rows { state.read_on(rows[footer_rows - 1..].join("")) }
}

// Returns false if the key means nothing.
fn press(edit state: App, key: Key, columns: Size) -> Bool {
  match (state.screen, key) {
    (:confirming_quit, :char('y')) => ui.quit()
    (:confirming_quit, _) => state.screen = :hillside
    (_, :char('q')) if has_night_to_lose(state) => state.screen = :confirming_quit
    (_, :char('q')) => ui.quit()
    (:first_guide, _) => state.screen = :dusk
    (:guide | :dusk, _) => state.screen = :hillside
    (:closing, _) => return false
    (:hillside, :char('?')) => state.screen = :guide
    (:hillside, :enter) => show_more_news(edit state, columns)
    (:hillside, _) if state.night.is_over() => return press_at_dawn(edit state, key)
    (:hillside, _) => return press_at_night(edit state, key)
  }

  true
}

// A season is saved, so quitting loses nothing.
fn has_night_to_lose(state: App) -> Bool {
  state.season is none and state.night.turn > 0 and not state.night.is_over()
}

fn press_at_dawn(edit state: App, key: Key) -> Bool {
  proved require state.night.is_over()

  match (key, action_for(key)) {
    (:char('n'), _) => state.go_on()
    (_, some(:walk(direction))) => state.pan(direction)
    else => return false
  }

  true
}

fn press_at_night(edit state: App, key: Key) -> Bool {
  match key {
    :tab => state.choose_next()
    :char('1') => state.pin(:goat)
    :char('2') => state.pin(:fox)
    :char('3') => state.pin(:deer)
    :char('4') => state.pin(:wolf)
    :char('u') => state.pull_pin()
    else => state.act(action_for(key) else return false)
  }

  true
}
