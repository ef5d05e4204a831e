// The look that every full-screen page of words has.
import extra/term_ui as ui
import extra/tui { Run }
import ./paint { Paint }

// Centers the title, the paragraphs that `body` shows, and a last line that says what to press.
pub fn show(width: Size, title: Str, prompt: Str, body: fn()) {
  ui.row(height: :fill, style: paint.muted.on(paint.dark), () => {
    ui.spacer()
    ui.column(width: :fixed(width), () => {
      ui.spacer()
      ui.column(gap: 1, () => {
        heading(title)
        body()
        ui.label(prompt, style: paint.flame.on(paint.dark), align: :center)
      })

      ui.spacer()
    })

    ui.spacer()
  })
}

fn heading(title: Str) {
  middle = Run { text: "     {title}     ", style: paint.ember.on(paint.dark, bold: true) }
  ui.styled_text(
    [inked("..", paint.eyeshine(:amber)), middle, inked("°°", paint.eyeshine(:green))],
    align: :center,
  )
}

// Whatever is between asterisks stands out.
pub fn prose(text: Str) {
  var runs = List<Run>()
  for at, piece in text.split('*').list() {
    runs.push(inked(piece, if at % 2 == 1 { paint.flame } else { paint.muted }))
  }

  ui.styled_text(runs)
}

pub fn inked(text: Str, color: Paint) -> Run { Run { text, style: color.on(paint.dark) } }

// Fills a table's cell that has several colors out to the width of its column.
pub fn padded(take runs: List<Run>, width: Size) -> List<Run> {
  runs.push(inked(" ".repeat(width - tui.row_width(runs)), paint.bright))
  runs
}
