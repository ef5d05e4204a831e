# Notes

## Open questions
None.

## Rules that must always hold
1. **Eyes never lie.** I see a pair of eyes only when an animal faces my burning stick with nothing in between, and each pair is one real animal, at its own place, height and tint.
2. **Animals walk.** None appears, jumps, changes its kind, passes through a rock or stands on another.
3. **Habits are fixed.** In the same situation, all animals of a species answer a whistle or a flame in the same way. Any animal whose eyes I can see is in earshot of both whistles. So a whistle tells a goat from its look-alike if it's more than 2 tiles beyond any light, and no other animal is in its way.
4. **Light keeps a goat safe.** I never lose a goat that's in the light or already home.
5. **Nothing burns for free.** Every turn shortens the stick and the fire, and only wood that I carry back feeds it.
6. **The hillside is fair.** I can walk to every goat and every branch, and back to the fire.
7. **A pin is only my guess.** It stays where I put it, costs no time, and tells me nothing until I go and look. However many pins an animal has, it counts at most once in dawn's score.
8. **Light shows, and the dark keeps its secrets.** On any terminal I can tell lit ground from dark, and the screen gives nothing away about what's in the dark.
9. **The Heard line is true.** It tells only of a sound that I really heard tonight, and its age is exact.
10. **The flock carries over.** The flock at dusk is exactly the goats that I kept at the last dawn.
11. **A season can be put down.** It resumes exactly as if I had never stopped, whichever version of the game saved it. When I leave, either FILE holds the season that I was shown or I'm told that it doesn't. A kill never takes back a move that I've been shown. A power cut never takes back more than the sitting that it interrupts: the season resumes at a point that I really reached, or has no file if I've never left it.
12. **What isn't mine is left alone.** The game doesn't overwrite what something else has put in FILE.
13. **A refusal is honest.** The reason that I'm given for one is true.

## Other rules
These are the ones that neither SPEC.md nor README.md gives.

### Light and sight
- Only the burning stick makes eyes shine, and not the fire. An animal inside either light is seen whole, and whatever is in the firelight shows from anywhere on the screen.
- An animal faces you if you're within 45 degrees of its gaze. Boulders, junipers, the hearth and other animals all hide eyes, whatever their height, but a line that only touches a tile's corner is clear. So eyes shine between two boulders that meet at a corner, though nobody can walk there.
- A stick lasts 110 turns. It lights 3 tiles, then 2 for its last 55 turns, and 1 for its last 20. The reach at which eyes shine drops at the same times.
- The fire starts with 180 turns, and can be tended from within 2 tiles. A stick is refused if taking it would put the fire out.
- No boulder or juniper stands within 6 tiles of the fire.
- With 16 colors or none, each lit tile of bare ground has its mark, even at the hill's edge or beside the chosen eyes' bracket. A branch, a boulder or a juniper has none, and nor does dawn's map.

### Animals
- A whistle carries as far whatever the state of the stick, and is measured as the stick's reach is. A goat that's following, going home or home ignores it.
- A called wolf stands and stares for as long as another animal bars its step.
- An animal with nowhere to run faces a flame, but puts its head down at a whistle that it would run from.
- Any animal stops to stare at a stick that's near enough: a goat at 5 tiles, a deer at 6, a fox or the wolf at 7.
- A goat that's following stops to eat every sixth turn. Within 2 tiles of the firelight, any goat walks home by itself, and waits if it's shut in.
- No animal blocks or harms the herder.
- A turn in which light falls on the wolf counts toward its hunger, so it howls 69 turns later, or 29 on the night of hunger.
- A goat that the wolf is after screams every fifth turn, while the wolf is within 3 tiles of it. The cry of a goat that's taken doesn't go on the Heard line.

### Pins
- A pin is settled when the stick lights its animal, even if the animal runs out of the light in that turn.
- A new guess replaces one on the same spot. A pin that was replaced or pulled up doesn't count at dawn.

### A season
- A night joins the tally when `n` leaves its dawn. Its guesses are counted as dawn counts them.
- On the closing page, only `q` does anything.
- A season resumes on the page that was showing, even the field guide, and at dawn with the map where it was moved to. One that was saved before there was a Heard line has no such line until the next sound.

### A season's file
- A new season's file is made before the screen opens. One that's saved again after being removed is private to its owner, as a new one is.
- If FILE is a link, the season is kept in the file that it leads to, and the link is followed afresh at each save. If the link is removed, the season is saved again as a plain file of that name.
- A FILE that can be read but not written is refused at the start. One that's made so during play stops the game at its next save.
- If an empty file or an exact copy is moved over FILE, play goes on in that one, unless another copy of the game has opened it. A folder or a pipe in its place is a change.
- Another copy of the game is known by its lock on FILE, so any program that takes that lock is taken for one.
