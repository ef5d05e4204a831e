# Reviews

## 2027-01-08, at d58f6af

Two small bugs, both about a season's file. I found none in the game's rules or in the Heard line.

### Bugs

1. **A new season's file can be read by everyone.**
   - Input: with the usual `umask 022`, run `tmp/main --season flock 29`, press `q`, and run `ls -l flock`.
   - Right answer: `-rw-------`. NOTES.md says of a new season's file that "only its owner can read it".
   - What it did: `-rw-r--r--`, when it's made and after each save. With `umask 000` it's `-rw-rw-rw-`.
2. **A link into a missing folder is blamed on another copy of the game.**
   - Input: with no folder named gone, and no other copy running, `ln -s gone/flock link; tmp/main --season link`. It's the same with a HILL, or with a real season whose folder has been moved away, as when a drive isn't plugged in.
   - Right answer: exit 1 and a line that says the file or folder is missing, as `--season gone/flock` gives. README.md promises "a line that says why", and NOTES.md allows a link.
   - What it did: exit 1 with `firelight: another copy of the game is playing link`. Nothing is lost, but the player is sent to look for a game that isn't running.

### For the owner to decide

- **Should a power cut during play be able to cost the whole season?** NOTES.md allows damage. On the simulated disk, I put a season down, resumed it, made one move and cut the power. Some cuts only took back that move, but one left the file empty, so the earlier sitting was lost too, and the game said that it "isn't a season". No older copy is kept.
- **Should leaving notice that the file has changed?** If it's removed, emptied or replaced after the last move, `q` exits 0 with no word, and the season on the screen isn't saved. One more move first would have saved it again, or stopped the game with a message.
- **Should a save notice a file that was copied over its own?** After `cp other flock` during play, the next move overwrites that copy with no word. After `mv other flock`, the game stops and leaves it alone.

### What I tried

- **The built game, on a terminal:** a night to dawn and on to the next dusk, the ticket's cases 6 and 7, no color, resizing from 1 by 1 to 200 by 60, a paste, Escape, Ctrl-Z, a closed terminal, four signals, and HILL at and past its limits.
- **The file:** 200 kills amid random keys, each of which resumed and left no stray file. Links that dangle, chain or loop, a hard link, a second copy through a link, odd and 255-byte names, a pipe, a device, and a file or folder that's moved, removed or replaced during play.
- **The rules, in tests that I didn't commit:** 2,500 whole seasons by the simple herder, with random moves and pins mixed in. Nothing panicked, no goat in the light on the last turn was lost, and none took 25 turns to walk home from near the firelight. All 100,000 random hills begin, and their farthest goat is 49 steps from the fire (hill 47139).
- **Not tried:** a file that can be read but not written, since I ran as root, and whether every hill allows a perfect night.

## 2027-01-08, a second look, at ff0783e

I found no new bug. The code hasn't changed, so the two bugs and three questions above are still open.

### For the owner to decide

- **Should `q` ask first when the terminal is too small?** In a lone night, which isn't saved, I played two turns and shrank the terminal to 80 by 23. `q` then quit at once and the night was lost, where at full size it asks. The page does say "press q to quit".
- **Should a season in a folder that can't be written be refused at the start?** A FILE that can't be written is. With a writable FILE in such a folder, the season opens, and the first move stops the game with exit 1 and two lines that say why. Nothing is lost.
- **Does "any key" include those with Shift or Ctrl?** README.md and NOTES.md say that any key but `q` leaves the dusk page. Shift-Tab, Shift or Ctrl with an arrow, and Ctrl with a letter such as D don't. Capital letters, Escape and the function keys do.

### What I tried

- **Old seasons,** which the tests cover with one file. I built the game as it was before the Heard line (00d1a2d), and played four whole seasons, one of them past hill 4294967295. Today's game resumed all 128 saves that I took, from the guide, dusk, mid-night, dawn and the closing page. Each had no Heard line, the same map, news and panel text but for the wolf's line at dawn, and went on as the old game did.
- **A perfect night.** A player that sees in the dark and may try again brought all seven goats home on each of the 100,000 random hills, and on hills 0 to 9,999 under each of the other four hardships. That doesn't show that a player who sees only eyes can.
- **Screams, bleats and howls,** in those 47 million turns. None came at a wrong time or from a wrong tile, and no scream was missing while the wolf was within 3 steps of its goat.
- **The file:** read-only, write-only, made read-only during play, in a folder that can't be written or listed, and with limits on file size and open files. A save keeps the mode that `chmod` gave it. Of four copies that began one season at once, just one played, in each of 40 tries. 300 copies that started while another was saving were all refused.
- **The command line and the streams:** odd paths and forms of `--season`, each standard stream closed or sent to the season's own file, and the game piped into itself. No season was harmed. 1,000 random starts gave 996 different hills.
- **The terminal:** 14 settings of TERM, locale and color, where lit ground always had its glow or its mark, and 30 odd keys and terminal replies. Keys typed after `q` or Ctrl-C aren't played. A flood of 16,000 keys took about 1 ms each, in under 4 MB.
- **Not tried:** a real power cut, a full disk, or a network drive.
