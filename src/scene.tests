import ./night { Action }

fn picture(state: App) -> Text {
  var frame = Frame.new((50, 21))
  Scene { state, beat: 0, palette: :true_color }.draw(edit frame)
  frame.text()
}

test "an animal is drawn whole only where it's lit" {
  var state = App.new(u32(each(0..20)))
  for _ in 0..7 {
    state.act(:walk(:east))
    lit = state.night.wildlife.animals.count(animal => state.night.is_lit(animal.at))
    expect picture(state).bytes.count(letter => "gfdw".has(letter.lower_ascii())) == lit
  }
}

test "the eyes on the screen are exactly the ones that shine" (
  hill_number: u16,
  actions: List<Action>,
) {
  var state = App.new(hill_number)
  for _ in 0..6 { state.act(:walk(:south)) }
  for action in actions.first_items(30) {
    state.act(action)
    var drawn = Set<(Int, Int, Text)>()
    for row, line in picture(state).lines() {
      cells = line.char_list()
      for column in 0..cells.size - 1 by 2 {
        pair = "{cells[column]}{cells[column + 1]}"
        if pair is ".." | "••" | "°°" { drawn.add((column / 2 - 12, row - 10, pair)) }
      }
    }

    herder = state.night.herder
    shining = state.night.sightings().map(eyes => {
      glyph: Text = match eyes.height {
        :low => ".."
        :mid => "••"
        :high => "°°"
      }

      (eyes.at.x - herder.x, eyes.at.y - herder.y, glyph)
    })

    expect drawn == Set.of(shining)
  }
}
