# Notes

## Open questions
None.

## Rules that must always hold
1. **Eyes never lie.** I see a pair of eyes only when an animal faces my burning stick with nothing in between, and each pair is one real animal, at its own place, height and tint.
2. **Animals walk.** None appears, jumps, changes its kind, passes through a rock or stands on another.
3. **Habits are fixed.** In the same situation, all animals of a species answer a whistle or a flame in the same way. So a whistle tells a goat from its look-alike if it's more than 2 tiles beyond any light, and no other animal is in its way.
4. **Light keeps a goat safe.** I never lose a goat that's in the light or already home.
5. **Nothing burns for free.** Every turn shortens the stick and the fire, and only wood that I carry back feeds it.
6. **The hillside is fair.** I can walk to every goat and every branch, and back to the fire.
7. **A pin is only my guess.** It stays where I put it, costs no time, and tells me nothing until I go and look.
8. **Eyes in sight are in earshot.** Any animal whose eyes I can see is in earshot of both whistles.
9. **The score can't be padded.** No animal counts more than once in dawn's score.
10. **Light shows, and the dark keeps its secrets.** On any terminal I can tell lit ground from dark, and the screen gives nothing away about what's in the dark.

## Other rules
- The hillside moves by turns, and only when the player acts.
- Only the burning stick makes eyes shine, and not the fire. An animal inside either light is seen whole.
- An animal faces you if you're within 45 degrees of its gaze. Boulders, junipers, the hearth and other animals all hide eyes, whatever their height, but a line that only touches a tile's corner is clear. So eyes shine between two boulders that meet at a corner, though nobody can walk there.
- A stick lasts 110 turns. It lights 3 tiles and makes eyes shine at 10, then 2 and 8 for its last 55 turns, and 1 and 6 for its last 20.
- The fire starts with 180 turns. A branch adds 35 and a new stick costs 20, both from within 2 tiles. A stick is refused if taking it would put the fire out. You're warned when the fire sinks to 50, 25 or 10 turns, or drops past one of them.
- No boulder or juniper stands within 6 tiles of the fire.
- Whatever is in the firelight shows from anywhere on the screen, and ground that has been lit stays on the map.
- With 16 colors or none, each lit tile of bare ground has a mark in place of the glow, even at the hill's edge or beside the chosen eyes' bracket. A branch, a boulder or a juniper has none, and nor does dawn's map.
- A call carries 16 tiles and a sharp whistle 10, whatever the state of the stick, and both are measured as its reach is. An animal answers for 4 turns. It ignores a whistle while it's fleeing a flame, or if it's a goat that's following, going home or home.
- Flame comes before a whistle. A called wolf stops at the light's edge and stares like a goat, until a step toward it puts the light on it. So does a fox or a deer that a flame has cornered, though the light can take a few steps to reach it.
- A called wolf also stands and stares for as long as another animal bars its step.
- An animal with nowhere to run faces a flame, but puts its head down at a whistle that it would run from.
- Any animal stops to stare at a stick that's near enough: a goat at 5 tiles, a deer at 6, a fox or the wolf at 7.
- A goat follows once the stick lights it, and stops to eat every sixth turn. It strays again if it falls more than 5 tiles behind or the stick goes out. Within 2 tiles of the firelight, it walks home by itself, round anyone in its way. If it's shut in, it waits.
- Animals never block the herder.
- The nearest stray bleats every 20 turns, which gives its rough direction. A goat that the wolf is after screams every fifth turn, while the wolf is within 3 tiles of it.
- The wolf howls 70 turns after dusk or its last meal, or 69 after light last fell on it, and can strike once 35 more have passed. It doesn't strike while it's answering a whistle, or at a goat that was lit when the turn began, and it never harms the herder.
- A pin is settled when the stick lights its spot or its animal, even one that runs out of the light in that turn. A new guess replaces one on the same spot.
- Dawn counts a pinned animal as right only if every pin on it, open or settled, names its species. A pin that was pulled up or replaced doesn't count.
- The night ends when the fire dies or no goat is still out. Nothing is saved between runs.
