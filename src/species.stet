// The animals of the hillside, and what their eyes look like.

pub type Height = low | mid | high
pub type Tint = amber | green | red | white

pub type Species = goat | fox | deer | wolf

// `count` is how many are out each night.
pub table Kind | species: Species | height: Height | tint: Tint | count: Size {
  kid          | :goat            | :low           | :amber     | 2
  nanny        | :goat            | :mid           | :amber     | 3
  billy        | :goat            | :mid           | :green     | 2
  vixen        | :fox             | :low           | :amber     | 4
  dog_fox      | :fox             | :low           | :red       | 2
  yearling     | :deer            | :mid           | :green     | 4
  hind         | :deer            | :high          | :green     | 2
  stag         | :deer            | :high          | :white     | 1
  wolf         | :wolf            | :mid           | :amber     | 1
}

pub fn Kind.looks_like(self, other: Kind) -> Bool {
  @height == other.height and @tint == other.tint
}

// No goat can be known by its eyes alone.
claim every kind: Kind {
  if kind.species is :goat {
    Kind.all.any(other => other.species is not :goat and other.looks_like(kind))
  }
}
