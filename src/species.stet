// The animals of the hillside: what their eyes look like, and their fixed habits.
import ./flames { Margin }
import ./hardship { Hardship }
import ./tiles { Radius }

pub type Height = low | mid | high
pub type Tint = amber | green | red | white

pub type Whistle = call | sharp

pub table earshot(whistle: Whistle, tonight: Hardship) -> Radius {
  :call  | :wind => 10
  :call  | _     => 16
  :sharp | _     => 10
}

pub type Response = look_up | move_away | come_closer

// `shyness` is how far it keeps from the edge of any light, and `curiosity` is how near the stick
// has to be for it to stop and stare.
pub table Species | to_call: Response | to_sharp: Response | shyness: Margin? | curiosity: Radius {
  goat            | :look_up          | :look_up           | none             | 5
  fox             | :move_away        | :look_up           | 1                | 7
  deer            | :look_up          | :move_away         | 2                | 6
  wolf            | :come_closer      | :look_up           | 0                | 7
}

pub fn Species.response_to(self, whistle: Whistle) -> Response {
  match whistle {
    :call => @to_call
    :sharp => @to_sharp
  }
}

// The two whistles are enough to tell any species from any other.
pub proof fn whistles_tell_apart(one: Species, other: Species) {
  require one != other
  claim one.response_to(:call) != other.response_to(:call)
    or one.response_to(:sharp) != other.response_to(:sharp)
}

// `count` is how many are out each night, unless a season has lost some of its goats.
pub table Kind | species: Species | height: Height | tint: Tint | count: Size {
  kid          | :goat            | :low           | :amber     | 2
  nanny        | :goat            | :mid           | :amber     | 3
  billy        | :goat            | :mid           | :green     | 2
  vixen        | :fox             | :low           | :amber     | 4
  dog_fox      | :fox             | :low           | :red       | 2
  yearling     | :deer            | :mid           | :green     | 4
  hind         | :deer            | :high          | :green     | 2
  stag         | :deer            | :high          | :white     | 1
  wolf         | :wolf            | :mid           | :amber     | 1
}

pub const whole_flock: List<Kind> =
  Kind.all.filter(kind => kind.species is :goat).flat_map(kind => List.filled(kind.count, kind))

pub fn Kind.looks_like(self, other: Kind) -> Bool {
  @height == other.height and @tint == other.tint
}

// No goat can be known by its eyes alone.
claim every kind: Kind {
  if kind.species is :goat {
    Kind.all.any(other => other.species is not :goat and other.looks_like(kind))
  }
}
