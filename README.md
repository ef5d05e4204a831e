# Eyes Past the Firelight

A turn-based game for the terminal. Seven goats are out on a dark hillside, among foxes, deer and a wolf. Past the light of your burning stick, an animal is only a pair of eyes, and only while it looks your way. Whistle, guess which eyes are goats, and lead them home before the fire dies.

    stet build
    tmp/main        # a random hillside
    tmp/main 42     # hill 42, which is the same every time

It needs a terminal of at least 80 by 24, and looks best in true color. The side panel gives every sighting in words too.

## How to play

| Key | What it does |
|-|-|
| arrows, `wasd` or `hjkl` | Walk. You pick up any branch `-<` that you cross, up to three |
| Space or `.` | Wait, so that a dawdling goat can catch up |
| `c`, `x` | Give a long call, or a sharp whistle that carries half as far |
| Tab, `1` to `4`, `u` | Choose a pair of eyes, pin a guess on it, or pull up the last pin |
| `f`, `t` | Feed the fire, or take a new stick from it |
| `?`, `q` | Open the field guide, or quit |

Eyes are low `..`, mid `••` or high `°°`. Every goat has a look-alike.

| | Eyes | At a call | At a sharp whistle | At a flame |
|-|-|-|-|-|
| goat | low amber, mid amber, mid green | looks up | looks up | follows it |
| fox | low amber, low red | runs off | looks up | keeps clear of the light |
| deer | mid green, high green, high white | looks up | runs off | keeps well clear |
| wolf | mid amber | comes | looks up | stops at the light's edge |

Carry your light to a pin, and the tracks there tell you what it was and which way it went. Once the wolf howls, it's after any goat in the dark. Call it to you, and step at it with your flame.

## What's proved

- **Sightings.** They are exactly the animals in the dark that face a burning stick, within its reach, with no obstacle or other animal in between. Each has that animal's place, height and tint, and no two share an animal or a spot.
- **Walking.** In a turn, each animal keeps its kind, and stays put or takes one step onto open ground. None is added, and no two share a tile.
- **Habits.** In the same situation, all animals of a species mean to do the same, and no two species have the same answers to both whistles. One that means to look at something chooses to face it, one that means to flee never chooses a step nearer, and no wild animal chooses to step inside its distance from a flame.
- **Goats.** One that's home stays home. One is taken only in the dark, by a hungry wolf that's beside it.
- **Fuel.** Every turn uses some. The stick shortens unless you take a new one at the fire, and the fire sinks unless you feed it there. A refused action changes nothing.
- **Pins.** Placing one takes no time, and changes nothing on the hillside.

## What's only tested

- The geometry that those proofs rest on: which tiles are faced, in between or lit.
- That the screen shows just what can be seen, and that the keys do what they say.
- That each species' habit is the one in the table above, that goats follow and settle, and that a howl comes before each loss.
- That every goat and branch can be reached, and that a simple automatic player saves most goats. Not every hill is known to allow a perfect night.
- That a pin stays put and gives nothing away.

That no two animals start on one tile is checked each time a night begins.
