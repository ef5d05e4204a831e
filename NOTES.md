# Notes

## Open questions
None.

## Rules that must always hold
1. **Eyes never lie.** I see a pair of eyes only when an animal faces my burning stick with nothing in between, and each pair is one real animal, at its own place, height and tint.
2. **Animals walk.** None appears, jumps, changes its kind, passes through a rock or stands on another.
3. **Habits are fixed.** In the same situation, all animals of a species answer a whistle or a flame in the same way. So a whistle tells a goat from its look-alike if it's more than 2 tiles beyond any light, and no other animal is in its way.
4. **Light keeps a goat safe.** I never lose a goat that's in the light or already home.
5. **Nothing burns for free.** Every turn shortens the stick and the fire, and only wood that I carry back feeds it.
6. **The hillside is fair.** I can walk to every goat and every branch, and back to the fire.
7. **A pin is only my guess.** It stays where I put it, costs no time, and tells me nothing until I go and look.
8. **Eyes in sight are in earshot.** Any animal whose eyes I can see is in earshot of both whistles.
9. **The score can't be padded.** No animal counts more than once in dawn's score.
10. **Light shows, and the dark keeps its secrets.** On any terminal I can tell lit ground from dark, and the screen gives nothing away about what's in the dark.
11. **A season can be put down.** A resumed season goes on exactly as if I had never stopped, and even a kill never takes back a move that I've been shown.
12. **The flock carries over.** The flock at dusk is exactly the goats that I kept at the last dawn.
13. **The Heard line is true.** It tells only of a sound that I really heard tonight, and its age is exact.
14. **An old season still resumes.** One that was saved before there was a Heard line resumes where it was, with no such line until the next sound.
15. **A power cut spares the flock.** It never takes back more than the sitting that it interrupts. The season resumes at a point that I really reached, and one that I've never left either resumes or has no file.
16. **What isn't mine is left alone.** The game doesn't overwrite what something else has put in FILE.
17. **Leaving loses nothing silently.** When I leave, either FILE holds the season that I was shown or I'm told that it doesn't.
18. **A refusal is honest.** The reason that I'm given for one is true.

## Other rules
- The hillside moves by turns, and only when the player acts.
- Only the burning stick makes eyes shine, and not the fire. An animal inside either light is seen whole.
- An animal faces you if you're within 45 degrees of its gaze. Boulders, junipers, the hearth and other animals all hide eyes, whatever their height, but a line that only touches a tile's corner is clear. So eyes shine between two boulders that meet at a corner, though nobody can walk there.
- A stick lasts 110 turns. It lights 3 tiles and makes eyes shine at 10, then 2 and 8 for its last 55 turns, and 1 and 6 for its last 20. In mist, eyes shine at 7, 6 and 5.
- The fire starts with 180 turns. A branch adds 35, or 20 in rain, and a new stick costs 20, both from within 2 tiles. A stick is refused if taking it would put the fire out. You're warned when the fire sinks to 50, 25 or 10 turns, or drops past one of them.
- No boulder or juniper stands within 6 tiles of the fire.
- Whatever is in the firelight shows from anywhere on the screen, and ground that has been lit stays on the map.
- With 16 colors or none, each lit tile of bare ground has a mark in place of the glow, even at the hill's edge or beside the chosen eyes' bracket. A branch, a boulder or a juniper has none, and nor does dawn's map.
- A call carries 16 tiles, or 10 in wind, and a sharp whistle 10, whatever the state of the stick, and both are measured as its reach is. An animal answers for 4 turns. It ignores a whistle while it's fleeing a flame, or if it's a goat that's following, going home or home.
- Flame comes before a whistle. A called wolf stops at the light's edge and stares like a goat, until a step toward it puts the light on it. So does a fox or a deer that a flame has cornered, though the light can take a few steps to reach it.
- A called wolf also stands and stares for as long as another animal bars its step.
- An animal with nowhere to run faces a flame, but puts its head down at a whistle that it would run from.
- Any animal stops to stare at a stick that's near enough: a goat at 5 tiles, a deer at 6, a fox or the wolf at 7.
- A goat follows once the stick lights it, and stops to eat every sixth turn. It strays again if it falls more than 5 tiles behind or the stick goes out, though a stick that goes out on the same turn as the fire makes no goat stray. Within 2 tiles of the firelight, it walks home by itself, round anyone in its way. If it's shut in, it waits.
- Animals never block the herder.
- The nearest stray bleats every 20 turns, which gives its rough direction. A goat that the wolf is after screams every fifth turn, while the wolf is within 3 tiles of it.
- The Heard line has tonight's last sound. Of several in one turn, a scream comes before a howl, and a howl before a bleat. The cry of a goat that's taken doesn't count. There's no line before a night's first sound, or at dawn. Its way doesn't turn as I walk, and nor does `here`.
- Once the night is over, the panel calls the wolf "quiet".
- The wolf howls 70 turns after dusk or its last meal, or 69 after light last fell on it, and 40 turns sooner on the night of hunger. It can strike once 35 more have passed. It doesn't strike while it's answering a whistle, or at a goat that was lit when the turn began, and it never harms the herder.
- A pin is settled when the stick lights its spot or its animal, even one that runs out of the light in that turn. A new guess replaces one on the same spot.
- Dawn counts a pinned animal as right only if every pin on it, open or settled, names its species. A pin that was pulled up or replaced doesn't count.
- The night ends when the fire dies or no goat is still out. Only a season is saved between runs.
- In a season, any key but `q` leaves the field guide or the dusk page, and only `q` does anything on the closing page.
- "Any key" leaves out Shift-Tab, Shift with an arrow, and keys with Ctrl.
- On a terminal that's too small, `q` quits without asking, as that page says.
- A season resumes on the page that was showing, even the field guide, and at dawn with the map where it was moved to.
- A night joins the tally when `n` leaves its dawn. Its guesses are counted as dawn counts them.
- A new season's file is made before the screen opens, and only its owner can read it, as with one that's saved again after being removed. A file that exists keeps its permissions. If FILE is a link, the season is kept in the file that it leads to.
- A FILE that can be read but not written is refused at the start. One that's made so during play stops the game at its next save. A season in a folder that can't be written may open, and then stop at its first save.
- Only FILE's contents count as a change. If an empty file or an exact copy is moved over it, play goes on in that one, unless another copy of the game has opened it. A folder or a pipe in its place is a change.
- Another copy of the game is known by its lock on FILE, so any program that takes that lock is taken for one.
- A link is followed afresh at each save. If FILE was a link and is removed, the season is saved again as a plain file of that name.
