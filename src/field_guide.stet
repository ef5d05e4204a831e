// The opening page. Its field guide is built from the tables that the animals themselves follow.
import extra/term_ui as ui
import extra/tui { Run }
import ./hardship { Hardship }
import ./page { inked, prose }
import ./paint
import ./scene
import ./species { Kind, Response, Species, earshot }

const width = 78

table response_text(response: Response) -> Str {
  :look_up     => "looks up"
  :move_away   => "runs off"
  :come_closer => "comes"
}

pub fn show(tonight: Hardship) {
  page.show(width, "EYES PAST THE FIRELIGHT", "Press Enter to go out", () => paragraphs(tonight))
}

fn paragraphs(tonight: Hardship) {
  prose(
    "Your goats are out, and eyes are all you'll see of them. Whistle, guess, and get your light on a goat to lead it home. Wait when it dawdles."
  )
  ui.column(() => {
    prose("{"".pad_end(6)}{"eyes".pad_end(43)}*c* call    *x* sharp   flame")
    for one in Species.all { entry(one) }
  })

  prose(
    "A wild animal at the light's edge may stare like a goat, whatever you whistle. A step toward it tells them apart, or a few steps if it's cornered."
  )
  prose(
    "A call carries {earshot(:call, tonight)} tiles, and a sharp whistle {earshot(:sharp, tonight)}. Once the wolf has howled, it stalks goats in the dark. Call it to you, and step at it with your flame. Gather *-<* branches as you go: if the fire dies, the night is over."
  )
  ui.column(() => {
    prose("*arrows* walk (or *wasd*, *hjkl*)   *Tab* choose eyes    *f* feed the fire")
    prose("*Space*  wait                   *1-4* pin a guess    *t* take a new stick from it")
    prose("*?*      this page   *q* quit     *u*   pull up a pin")
  })
}

fn entry(animal: Species) {
  var runs: List<Run> = [inked(animal.name.pad_end(6), paint.coat(animal))]
  for kind in Kind.all.filter(kind => kind.species == animal) {
    runs.push(inked("{scene.eyes_label(kind.height, kind.tint)} ", paint.eyeshine(kind.tint)))
  }

  gap = " ".repeat(49 - tui.row_width(runs))
  flame = if animal.shyness is none { "follows" } else { "shuns" }
  habits =
    "{response_text(animal.to_call).pad_end(10)}{response_text(animal.to_sharp).pad_end(10)}{flame}"
  ui.styled_text(runs + [inked(gap + habits, paint.bright)], wraps: false)
}
