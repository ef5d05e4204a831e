// The layout of the screen, and what each key does.
import extra/term_ui as ui
import extra/tui { Key }
import ./app { App }
import ./night { Action }
import ./paint
import ./panel
import ./scene

const flicker_period = 180ms

table action_for(key: Key) -> Action? {
  :up or :char('w') or :char('k')    => :walk(:north)
  :right or :char('d') or :char('l') => :walk(:east)
  :down or :char('s') or :char('j')  => :walk(:south)
  :left or :char('a') or :char('h')  => :walk(:west)
  :char(' ') or :char('.')           => :wait
  :char('c')                         => :whistle(:call)
  :char('x')                         => :whistle(:sharp)
  :char('f')                         => :feed
  :char('t')                         => :take_stick
  else                               => none
}

pub fn show(edit state: App) {
  // The timer's only job is to make the view run again.
  _ = ui.every("flicker", flicker_period)
  beat = ui.elapsed().ms() / flicker_period.ms()

  ui.row(height: :fill, () => {
    ui.canvas((edit frame) => scene.draw(edit frame, state, beat))
    panel.show(state)
  })

  footer(state)

  ui.intercept_keys(event => event is :key(key, :plain) and press(edit state, key))
}

fn footer(state: App) {
  news_color = if state.is_news_fresh { paint.bright } else { paint.muted }
  ui.column(
    height: :fixed(2),
    padding: (1, 0),
    style: news_color.on(paint.panel),
    () => ui.text(state.news),
  )
  ui.column(padding: (1, 0), style: paint.grass.on(paint.panel), () => {
    ui.label("←↑↓→ walk  c call  x sharp  f feed  t stick  q quit")
  })
}

// Returns false if the key means nothing.
fn press(edit state: App, key: Key) -> Bool {
  match key {
    :char('q') => ui.quit()
    :tab => state.choose_next()
    :char('1') => state.pin(:goat)
    :char('2') => state.pin(:fox)
    :char('3') => state.pin(:deer)
    :char('4') => state.pin(:wolf)
    :char('u') => state.pull_pin()
    else => state.act(action_for(key) else return false)
  }

  true
}
