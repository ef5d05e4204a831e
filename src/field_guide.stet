// The opening page. Its field guide is built from the tables that the animals themselves follow.
import extra/term_ui as ui
import extra/tui { Run }
import ./hardship { Hardship }
import ./page { inked, padded, prose }
import ./paint
import ./scene
import ./species { Kind, Response, Species, earshot }

const width = 78

// The columns of the table of species.
const species_width = 6
const eyes_width = 43
const answer_width = 10

table response_text(response: Response) -> Str {
  :look_up     => "looks up"
  :move_away   => "runs off"
  :come_closer => "comes"
}

pub fn show(tonight: Hardship) {
  page.show(width, "EYES PAST THE FIRELIGHT", "Press Enter to go out", () => paragraphs(tonight))
}

fn paragraphs(tonight: Hardship) {
  prose(
    "Your goats are out, and eyes are all you'll see of them. Whistle, guess, and get your light on a goat to lead it home. Wait when it dawdles."
  )
  ui.column(() => {
    headings()
    for one in Species.all { entry(one) }
  })

  prose(
    "A wild animal at the light's edge may stare like a goat, whatever you whistle. A step toward it tells them apart, or a few steps if it's cornered."
  )
  prose(
    "A call carries {earshot(:call, tonight)} tiles, and a sharp whistle {earshot(:sharp, tonight)}. Once the wolf has howled, it stalks goats in the dark. Call it to you, and step at it with your flame. Gather *-<* branches as you go: if the fire dies, the night is over."
  )
  ui.column(() => {
    prose("*arrows* walk (or *wasd*, *hjkl*)   *Tab* choose eyes    *f* feed the fire")
    prose("*Space*  wait                   *1-4* pin a guess    *t* take a new stick from it")
    prose("*?*      this page   *q* quit     *u*   pull up a pin")
  })
}

fn headings() {
  eyes = "".pad_end(species_width) + "eyes".pad_end(eyes_width)
  prose("{eyes}{whistle_heading("c", "call")}{whistle_heading("x", "sharp")}flame")
}

// The asterisks take no room on the screen, so they're left out of the padding.
fn whistle_heading(key: Str, name: Str) -> Text {
  "*{key}*" + " {name}".pad_end(answer_width - key.size)
}

fn entry(animal: Species) {
  eyes = Kind.all
    .filter(kind => kind.species == animal)
    .map(kind => inked("{scene.eyes_label(kind.height, kind.tint)} ", paint.eyeshine(kind.tint)))
  to_call = response_text(animal.to_call).pad_end(answer_width)
  to_sharp = response_text(animal.to_sharp).pad_end(answer_width)
  to_flame = if animal.shyness is none { "follows" } else { "shuns" }

  var runs: List<Run> = [inked(animal.name.pad_end(species_width), paint.coat(animal))]
  runs += padded(eyes, eyes_width)
  runs.push(inked("{to_call}{to_sharp}{to_flame}", paint.bright))
  ui.styled_text(runs, wraps: false)
}
