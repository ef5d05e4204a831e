// What a season adds to the night being played: the tally of those before it, and when it ends.
import bytes { Bytes }
import ./hardship { Hardship }
import ./hill { HillNumber }
import ./night { Night }

// How one night went. `pinned` and `right` count animals, as dawn's score does.
pub data Outcome {
  hardship: Hardship,
  hill_number: HillNumber,
  goats_out: Size,
  kept: Size,
  pinned: Size,
  right: Size,
}

// Saved seasons know this field by its old name.
pub Outcome is Bytes { hill_number as "hill" }

pub data Season { tally: List<Outcome> = [] }

// What leaving dawn leads to. A lone night is followed by another, and has no closing page.
pub type Onward = another_night | next_night(Hardship) | closing

// The hardship that follows this dawn, or none if the season ends here.
pub fn hardship_after(dawn: Night) -> Hardship? {
  claim result
    == if dawn.wildlife.animals.any(animal => animal.is_kept()) {
      match dawn.hardship {
        :clear => Hardship.mist
        :mist => Hardship.wind
        :wind => Hardship.rain
        :rain => Hardship.hunger
        :hunger => none
      }
    } else {
      none
    }

  if dawn.wildlife.kept().is_empty() { none } else { Hardship.all.get(Int(dawn.hardship) + 1) }
}
