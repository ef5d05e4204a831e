# Eyes Past the Firelight

This is a turn-based game for the terminal. Seven goats are out on a dark hillside, among foxes, deer and a wolf. Past the light of your burning stick, an animal is only a pair of eyes, and only while it looks your way. You whistle, guess which eyes are goats, and lead them home before the fire dies.

    stet build
    tmp/main                 # a night on a random hill
    tmp/main 42              # a night on hill 42, which is the same every time
    tmp/main --season flock  # five nights with one flock, saved in the file flock

The game needs a terminal of at least 80 by 24. On a smaller one it waits, and `q` quits without asking. It looks best in true color, and with 16 colors or none it marks lit ground with `` ` ``.

## An example

Run `tmp/main 29`, and press Enter to close the field guide. Type `dddd` to walk four tiles east, and `c` to call. You are `@/`, the fire is the flickering `/\`, and two pairs of eyes have looked up, 9 tiles to the south.

```
                                                   Stick ━━━━━━━━━━━━━━ 105
                                                   Fire  ━━━━━━━━━━━━━━ 175
                                                   Wood  __ __ __
                                                   Camp  1N 4W
                                                   Goats 0 home, 0 following
                , ,                                      7 astray
          ,   ,    , ,                             Wolf  quiet
        ,           , ,
                                                   Eyes, 1 of 2 (Tab: next)
         ,     ,/\     ,     ,                     > •• mid green  9S
           ,     ,      @/-<   ,                     •• mid green  9S 1E
                                                   1 goat 2 fox 3 deer 4 wolf
            -<  , ,
              ,    , ,  ,





                       [••••
                                                   Hill 29, turn 5
 Your long call carries over the hill.
```

Mid green eyes could be a goat's or a deer's. Press `x` for a sharp whistle, which sends a deer off, and only the pair at `9S 1E` is left. Press `1` to pin a guess that it's a goat, and then `s` six times to walk up to it. The news says "A billy falls in behind you. You were right: it was a goat."

## Playing a night

The hillside moves by turns, and only when you act. A goat follows you once your stick lights it, and is home when you've led it to the fire. Every turn shortens the stick and the fire, so gather branches as you go. The night ends when the fire dies or no goat is still out. Dawn then shows the whole hill and your score, and `n` starts a night on the next hill. A night that's played alone isn't saved.

| Key | What it does |
|-|-|
| arrows, `wasd` or `hjkl` | Walk. You pick up any branch `-<` that you cross, up to three |
| Space or `.` | Wait, so that a dawdling goat can catch up |
| `c`, `x` | Give a long call, which carries 16 tiles, or a sharp whistle, which carries 10 |
| Tab, `1` to `4`, `u` | Choose a pair of eyes, pin a guess on it, or pull up the last pin |
| `f`, `t` | Feed the fire, or take a new stick from it |
| Enter | Read on, when a turn has more news than fits |
| `?`, `q` | Open the field guide, which any key but `q` closes, or quit |

Eyes are low `..`, mid `••` or high `°°`, and the side panel gives every pair in words too. Every goat has a look-alike, but no two species answer both whistles in the same way.

| | Eyes | At a call | At a sharp whistle | At a flame |
|-|-|-|-|-|
| goat | low amber, mid amber, mid green | looks up | looks up | follows it |
| fox | low amber, low red | runs off | looks up | keeps clear of the light |
| deer | mid green, high green, high white | looks up | runs off | keeps well clear |
| wolf | mid amber | comes | looks up | stops at the light's edge |

An animal minds a flame before a whistle, so a wild one at the light's edge may stare like a goat. A step toward it tells them apart, or a few steps if it's cornered.

If you carry your light to a pin, the tracks there tell you what it was and which way it went. Once the wolf howls, it's after any goat in the dark. Call it to you, and step at it with your flame.

The panel keeps tonight's last bleat, howl or scream, with the way to it and its age in turns: `Heard bleat SE, 12 ago`. The way is the one that the news gave, from where you stood then, or `here` for a sound at your feet. It doesn't turn as you walk, and nor does `here`. Of several sounds in one turn, a scream comes before a howl, and a howl before a bleat.

## Playing a season

    tmp/main --season flock 42  # begin one on hill 42, or leave out the number for a random hill
    tmp/main --season flock     # resume it

A season is five nights with one flock, on hills that follow one another. Each night opens with a dusk page, which gives its hardship, your flock and the tally so far. Press any key but `q` to go out. "Any key" leaves out Shift-Tab, Shift with an arrow, and keys with Ctrl.

At dawn you keep the goats that are home or following, and the branches in your arms. Goats that are astray or taken are lost for good. Press `n` for the next dusk. The season closes after the fifth dawn, or after one at which you keep no goat.

| Night | Hardship | For that night only |
|-|-|-|
| 1 | clear | None |
| 2 | mist | Eyes shine at 7, 6 and 5 tiles as the stick burns down, in place of 10, 8 and 6 |
| 3 | wind | A call carries 10 tiles, in place of 16 |
| 4 | rain | A branch adds 20 to the fire, in place of 35 |
| 5 | hunger | The wolf howls 40 turns sooner, each time. It still can't strike for 35 turns after that |

Every move is saved, so `q` quits without asking, and you resume just where you were. A season that's over reopens at its closing page. To play another, name another file.

## What's proved

Each of these holds for every hillside, every hardship and every turn. The proofs stop at the game's state, before anything is drawn.

- **Sightings.** Until dawn, the list of eyes that the map and the panel draw from has exactly the animals in the dark that face a burning stick, within its reach, with no obstacle or other animal in between. Each has that animal's place, height and tint, no two share an animal or a spot, and their order goes by place alone. The reach is 10, 8 or 6, and in mist 7, 6 or 5.
- **Walking.** In a turn, each animal keeps its kind, and stays put or takes one step onto open ground. None is added, and no two share a tile. You move only when you walk: one step, the way you asked, onto open ground.
- **Actions.** Walking, waiting, whistling, feeding the fire and taking a stick each take one turn. They're refused only when the rules forbid them, and a refusal changes nothing on the hillside.
- **Whistles.** Every animal in earshot hears one, and no other. In wind, that's 10 tiles for a call. An animal whose eyes shine is in earshot of both whistles.
- **Answers.** An animal answers its last whistle for 4 turns, as the table above says. One that "looks up" holds still and faces the sound. One that "runs off" steps farther away, unless the way that it picks is shut or too near a flame. It never faces the sound, unless it stands where you whistled. This doesn't cover an animal that's too near a flame, a goat that's following, home or near the firelight, or the wolf's coming to a call.
- **Flames.** Each wild animal has a distance that it keeps from a flame. If it's clear of both flames, it never steps too near one. If it's too near already, it steps farther away, unless the way that it picks is shut. Too near both, it flees the stick. An animal with nothing else on its mind stares at a stick that's near.
- **Habits.** In the same situation, all animals of a species mean to do the same, and no two species have the same answers to both whistles. Every goat has a look-alike.
- **Goats.** A goat counts as home exactly when it has come within 2 tiles of the fire, and then stays where it is. It starts to follow when it ends a turn in the stick's light, and stops when it's over 5 tiles behind, or the stick is out while the fire still burns. One that's following in the stick's light as the fire's last turn begins is kept.
- **The wolf.** It takes a goat only from the next tile, if the goat both begins and ends the turn in the dark, and never while it's answering a whistle. Its hunger has to reach 105 first. That grows by one a turn, and starts again at a meal or when light falls on it, and the wolf howls at 70. On the night of hunger, both numbers are 40 less.
- **Fuel.** The fire and a burning stick each lose exactly one turn a turn. Apart from that, the fire gains 35 for each branch that you feed it, or 20 in rain, and loses 20 for a new stick, both only from beside it. You get a branch only by walking onto it, and it's then gone from the ground.
- **Warnings.** You're warned exactly when the fire sinks to 50, 25 or 10 turns, or drops past one of them. The nearest stray bleats every 20 turns.
- **The last sound.** The game remembers tonight's last bleat, howl or scream, and the turn that it came on. Of several in one turn, it keeps the most urgent. A turn without one, a refusal or a pin doesn't change what's remembered, and each night starts with nothing.
- **The hillside.** All open ground can be walked to from the fire, every animal and branch starts on it, and no obstacle ever changes.
- **Pins.** Placing one or pulling one up takes no time, and changes nothing on the hillside. A pin goes on the chosen eyes, with news that depends only on your guess. No turn moves it, and it's settled exactly when the stick lights its spot or its animal.
- **The score.** It counts each pinned animal once, and no other. One is right exactly when every pin on it, open or settled, names its species.
- **The map.** It remembers the ground that has been lit, and no other.
- **The flock.** Each dusk after the first has, kind for kind, exactly the goats that were home or following at dawn, among the usual wild animals. No goat that's home or in the light at dawn is lost. Your branches carry over, and the fire, the stick, the wolf's hunger, the map and the pins start afresh.
- **The season.** The hardships come in order, and each lasts a whole night. Each night has the next hill's number. Going on from dawn adds that night's true row to the tally, and closes the season exactly when it was the fifth or no goat was kept.

## What's only tested

- Which tiles are in between two others, and which are lit. The proofs rest on both.
- That the screen shows just what can be seen: each pair's place, height and tint on the map, its words and bearing in the panel, animals only in the light, and nothing on ground that was never lit.
- That lit ground can be told from dark on any terminal: by its glow with 256 colors or more, and otherwise by the mark on bare ground. The four tints differ with 256 colors and with 16, but only in true color is each checked against its name.
- That the screen gives nothing away, on any terminal. It's the same, cell for cell, when look-alikes change places, or when an unseen animal, branch or boulder that hides no eyes is gone.
- The routes that animals take: that a called wolf comes, that a goat follows, that it walks home past anyone unless it's shut in, and that the wolf stalks and does strike.
- When a goat screams, and that no bleat or howl comes at other times than those above. Both are tested on a few examples.
- That a whistle tells each stray goat from its look-alike, on any ground that's within 10 tiles of you and more than 2 beyond the light, with no other animal in the way. That steps tell them apart at the light's edge is tested on a few examples.
- That the keys do what they say, that the example above runs as shown, and that the news and the rest of the panel are true. All the news can be read, and each sound's direction leads toward it.
- That the Heard line gives the last sound's exact age and the way that the news gave, however you walk, and is gone at dawn, when the wolf is "quiet". That a season saved before there was such a line still resumes is tested on one real file.
- That a season's first night plays as its hill does alone, that each later night has its own hill's ground and branches (in one season), and that the dusk and closing pages are true and fit 80 by 24.
- That a resumed season goes on as if it had never stopped: at every key of five nights, and after random moves on random hills. A move that was shown outlasts a kill, and a power cut at any step on a simulated disk. No real power cut has been tried.
- That a file which is given other contents during play is left alone, and that one which is removed or emptied is saved again, both at a move and on leaving.
- That only its owner can read a new season's file, and that a file which exists keeps its permissions.
- That a file is refused if it's cut short at any length or has any one byte changed, that one copy at a time plays it, that a failed save leaves a whole one, and that the reason given for a refusal is the true one.
- How many goats a first night has, how many branches a night has, and that a simple automatic player saves most goats. Not every hill is known to allow a perfect night.

That the hill has room for all its animals, and that no two start on one tile, is checked each time a night begins.

## A season's file

You don't need any of this to play. Only you can read a new season's file, and one that exists keeps its permissions.

### When the game refuses a file or stops

The game exits with 1 and a line that says why, and leaves the file alone, if it isn't a season, is damaged, can't be opened or created, or is being played by another copy, or if it exists and you give a hill too. It stops in the same way if a save fails, and the file then has the last move that you were shown, or the one that was being saved. A season in a folder that can't be written may open, and then stop at its first save.

### When the file changes during play

If the file is given other contents while you play, as by `cp` or `mv`, your next move stops the game with exit 1 and leaves the file alone. One that's been removed or emptied is saved again. Reading it, or changing its time or permissions, isn't a change. Leaving by `q` or Ctrl-C treats the file in the same way. So does a signal such as SIGTERM, though the game still ends by that signal. A change at the very instant of a save may be missed, and so overwritten.

### Kills, power cuts and disks

Every move is on the disk before it's shown, so you resume just where you were even after a kill or a power cut. Each move waits for the disk, so a held key is slower on a slow one. Not every disk can promise that a save outlasts a power cut:

- On one with no journal, such as FAT or exFAT, a cut during a save can lose the whole season. So can a drive or a network share that reports a write as done before it is.
- If the disk can't sync a folder, or you may not list the season's folder, a cut can bring back an older save, or leave a new season with no file.
- On Linux, the promise needs version 5.15 or later.
