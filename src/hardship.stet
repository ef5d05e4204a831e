// What makes each night of a season harder, in the order that they come. The rules that a hardship
// bends are with the flames, the whistles and the hunt. A night that's played alone is clear.
pub type Hardship = clear | mist | wind | rain | hunger

// Which night of the season this is, from 1.
pub fn Hardship.night_number(self) -> Int { Int(self) + 1 }
