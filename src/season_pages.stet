// The page that opens each night of a season, and the one that closes it.
import extra/term_ui as ui
import extra/tui { Run }
import ./flames { Stick }
import ./hardship { Hardship }
import ./hunt
import ./night { Night }
import ./page { inked, padded, prose }
import ./paint
import ./scene
import ./season { Outcome, Season }
import ./species { Kind, earshot }
import ./tiles { Radius }
import ./words

const width = 62

// The columns of the flock.
const kind_width = 17
const bodies_width = 13

// The columns of the tally.
const night_width = 7
const hardship_width = 10
const hill_width = 13
const kept_width = 17

pub fn dusk(so_far: Season, night: Night) {
  page.show(width, words.night_name(night.hardship).upper_ascii(), "Press Enter to go out", () => {
    trail(so_far.tally.size, tonight: night.hardship)
    prose(forecast(night.hardship))
    flock("Your flock", night.wildlife.flock())
    tally(so_far.tally)
  })
}

pub fn closing(whole: Season, last_dawn: Night) {
  kept = last_dawn.wildlife.kept()
  page.show(width, "THE SEASON IS OVER", "Press q to quit", () => {
    trail(whole.tally.size, tonight: none)
    prose(farewell(kept.size))
    flock("Flock left", kept)
    tally(whole.tally)
  })
}

// The numbers come from the rules themselves.
fn forecast(tonight: Hardship) -> Text {
  match tonight {
    :clear => "The sky is *clear*, and there's no hardship tonight. At dawn you keep the goats that are home or following. The rest are lost for good."
    :mist => "*Mist* lies on the hill. As your stick burns down, eyes shine at *{reaches(stick => stick.reach_in_mist)} tiles*, in place of {reaches(stick => stick.reach)}. Your light is as wide as ever."
    :wind => "The *wind* snatches at your voice. A call carries *{earshot(:call, :wind)} tiles*, in place of {earshot(:call, :clear)}. A sharp whistle carries as far as ever."
    :rain => "*Rain* has soaked the wood, even what's in your arms. A branch adds *{flames.turns_per_branch(:rain)}* to the fire, in place of {flames.turns_per_branch(:clear)}."
    :hunger => "*Hunger* drives the wolf. It howls *{hunt.howls_at(:clear) - hunt.howls_at(:hunger)} turns sooner*, each time. It still can't strike for {hunt.strikes_at(:hunger) - hunt.howls_at(:hunger)} turns after that."
  }
}

fn reaches(of: fn(Stick) -> Radius) -> Text { "{of(:long)}, {of(:half)} and {of(:stub)}" }

fn farewell(kept: Size) -> Text {
  (goats, nights) = (species.whole_flock.size, Hardship.all.size)
  if kept == 0 {
    "The hill has had all {goats} of your goats. You kick the ashes apart, and walk down to the valley alone."
  } else if kept == goats {
    "You've brought *all {goats} goats* through {nights} nights. You lead them down to the valley, and the wolf goes hungry."
  } else {
    "You've brought *{kept} of your {goats} goats* through {nights} nights. You start down to the valley, and look back once for the rest."
  }
}

// The season's nights as stops along a path, with the fire at tonight's.
fn trail(nights_played: Size, tonight: Hardship?) {
  var runs = List<Run>()
  for at, hardship in Hardship.all {
    (is_played, is_tonight) = (at < nights_played, hardship == tonight)
    if at > 0 {
      runs.push(
        if is_played or is_tonight {
          inked(" ━━━━━━ ", paint.ember)
        } else {
          inked(" ┄┄┄┄┄┄ ", paint.memory)
        }
      )
    }

    runs.push(
      if is_tonight {
        inked("/\\", paint.flame)
      } else if is_played {
        inked("▟▙", paint.stone)
      } else {
        inked("__", paint.memory)
      }
    )
  }

  ui.styled_text(runs, wraps: false, align: :center)
}

// Each kind has a row, with the eyes to look for.
fn flock(title: Str, goats: [Kind]) {
  ui.column(() => {
    rule(title)
    if goats.is_empty() { row([inked("No goats", paint.bright)]) }
    for kind in Kind.all.filter(kind => goats.has(kind)) {
      count = goats.count(goat => goat == kind)
      body = scene.body_glyph(kind, :east)
      row([
        inked(words.goats(kind, count).pad_end(kind_width), paint.bright),
        inked("{body} ".repeat(count).pad_end(bodies_width), paint.coat(:goat)),
        inked(scene.eyes_label(kind.height, kind.tint), paint.eyeshine(kind.tint)),
      ])
    }
  })
}

fn tally(nights: [Outcome]) {
  ui.column(() => {
    rule("Tally")
    if nights.is_empty() { return row([inked("No nights played yet", paint.muted)]) }
    headings = first_columns("Night", "Hardship", "Hill") + "Goats kept".pad_end(kept_width)
    row([inked("{headings}Guesses right", paint.muted)])
    for night in nights { tally_row(night) }
  })
}

fn first_columns(night: Str, hardship: Str, hill: Str) -> Text {
  night.pad_end(night_width) + hardship.pad_end(hardship_width) + hill.pad_end(hill_width)
}

fn tally_row(night: Outcome) {
  which =
    first_columns("{night.hardship.night_number()}", night.hardship.name, "{night.hill_number}")
  kept: List<Run> = [
    inked("{night.kept} of {night.goats_out} ", paint.bright),
    inked("●".repeat(night.kept), paint.flame),
    inked("○".repeat(night.goats_out - night.kept), paint.danger),
  ]

  var runs: List<Run> = [inked(which, paint.bright)]
  runs += padded(kept, kept_width)
  runs.push(inked("{night.right} of {night.pinned}", paint.bright))
  row(runs)
}

fn rule(title: Str) {
  ui.styled_text(
    [inked("{title} ", paint.grass), inked("─".repeat(width - title.size - 1), paint.memory)],
    wraps: false,
  )
}

fn row(runs: [Run]) {
  ui.styled_text([inked("  ", paint.muted)] + runs, wraps: false)
}
