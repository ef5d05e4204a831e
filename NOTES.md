# Notes

## Open questions
- Does the hillside move in real time? The spec doesn't say. It moves a turn at a time, when the player acts, so that there's time to study a pair of eyes and pin a guess on it.
- Is the camp fire "your light" too? Here only the burning stick makes eyes shine. Animals inside either light are seen whole.

## Rules that must always hold
1. **Eyes never lie.** I see a pair of eyes only when an animal faces my burning stick with nothing in between, and each pair is one real animal, at its own place, height and tint.
2. **Animals walk.** None appears, jumps, changes its kind, passes through a rock or stands on another.
3. **Habits are fixed.** A species always answers the same whistle, and the same flame, in the same way, so I can tell any goat from its look-alike.
4. **Light keeps a goat safe.** I never lose a goat that's in the light or already home.
5. **Nothing burns for free.** Every turn shortens the stick and the fire, and only wood that I carry back feeds it.
6. **The hillside is fair.** I can walk to every goat and every branch, and back to the fire.
7. **A pin is only my guess.** It stays where I put it, costs no time, and tells me nothing until I go and look.
