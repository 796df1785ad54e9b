# Reviews

## 2027-01-08, at 5f34a00

One small bug, in what README.md promises. Nothing was found that breaks SPEC.md, the reeds ticket or
the rules that must always hold.

### What I tried
- In the built program, on a terminal: the ticket's cases 1 to 4 and 7, the examples in NOTES.md,
  odd options, no terminal, `NO_COLOR`, and 20 by 12 with the longest week number.
- Twelve runs of about 250 random keys, in weeks and in practice. Each was typed all at once, and then
  a key at a time between resizes from 1 by 1 to 200 by 60. Both ways ended on the same screen.
- Pastes, control keys, Esc just before another key, retrying a night, and reopening scrolled pages.
- Through the rules' code: keeping still for 60 turns in marshes 0 to 99,999 on every night, and up
  to 399,999 on nights 1, 3 and 5.
- A search for a way to win each of the 100,000 nights that a random week can bring. It won them all.
  Marsh 98093 on night 4 (week 19618) was by far the hardest for it.

### Bugs
1. **A man can hunt in the first 60 turns though I keep still.** This is minor.
   - Input: `tmp/main --marsh 224611`, Enter, and then `.` 13 times.
   - Right answer: nobody is hunting. README.md says "nobody hunts in the first 60 turns if you keep
     still", and the test of that name in src/game.tests asks it of every marsh and night.
   - What it did: turn 13 shows "Too quiet! The warden is striding toward a silence." On night 3 the
     apprentice does so on turn 12 of marsh 126087, and the warden on turn 28 of marsh 138970.
   - Each hunt lasts a turn or two, and no marsh of a random week has one so early. NOTES.md allows a
     rare hunt like this, so it may be the promise that's wrong. But that test's check fails for
     marsh 224611, so a very unlucky draw can turn the gate red.

### Named gaps, for the owner to decide
- **A stroll can catch a player who has made no sound,** and costs a chance. Keeping still at the gate
  for 60 turns gets me caught in 7% of marshes on nights 1 and 2, 13% on nights 3 and 4, and 21% on
  night 5. It can come as early as turn 10, as in marsh 144 on night 5.
- **A man blames his boots for a step that hushed no frog,** when it's onto reeds (the second open
  question in NOTES.md). On turn 8 of `dddddddd` in marsh 1835, he gives up listening for my own spot
  that way. It helps the player, and is uncommon.
- **The kite's message hides the warning that a man is hunting,** for as long as I stand where it lay,
  and a man more than 9 spots off isn't drawn. So a player who waits there isn't told that he's
  coming. In marsh 0 the warden is hunting, with no word of it, after
  `wddssdddf..ddddddwd..ddd...ddd..dd..dddd..ddsdd..dddd..dddd....`.

## 2027-01-08, at b4fb98f

No new bug. This review looked where the first one didn't. The code hasn't changed since, so that
one's bug and gaps still stand.

### What I tried
- In the built program: SIGTERM, SIGHUP, SIGINT and SIGQUIT while it asks about quitting, which all put
  the terminal back. Closing the terminal ends the game, even with SIGHUP ignored. Ctrl-Z while aiming,
  a resize and then `fg` keep the crossing and the aim. Piped input or output is refused.
- 27 odd inputs, such as other terminals' arrows and keypads, mouse reports, a terminal's replies, cut
  escape sequences and bad UTF-8. None took a turn by mistake, or swallowed the next key.
- Terminals of 0 by 0 and 2000 by 1000, and the backgrounds in 256 colors, 16 colors and none.
- A week on terminals larger than 20 by 12, which README.md leaves untested: six screens of the marsh
  and two cards, at every width from 20 to 81 and five heights from 12 to 24. No word was lost.
- Through the rules' code: 7,500 crossings over all five nights, of random steps, throws, and frogs
  picked up and put down, and then up to 200 turns of keeping still. Nothing crashed. No frog called
  twice running, and none gave way to one that had waited less, unless that one was due back. No man
  got stuck hunting his own spot, and the men hunted for at most 19 of the turns that I kept still.
- 200,000 marshes from the whole range of numbers. Each has ponds and at least 55 frogs, and once its
  chorus has settled, no undisturbed frog paused for more than 3 turns.

### Named gaps, for the owner to decide
- **On a very small terminal, a man can catch me from off the screen.** The marsh scrolls, but at 20 by
  12 a week's heading and the hunting warning leave it four rows, and only one is below me. With
  `--week 26`, Enter and `da` seven times, neither the warden nor his light is in view, though he's
  three rows down and shows at 80 by 24. The next `d` gets me caught, and costs a chance. That's how
  3 of 78 catches went when I paced like this in weeks 0 to 79. The warning does show.
- **Without color, a track can come with no `×` in sight,** since too-quiet water only changes color,
  and a frog covers its mark. With `NO_COLOR=1` and `--marsh 51`, Enter and `ddddsddwddd` leave a track
  with no `×` in the marsh. It's rare: 1 of 244 tracks in a short walk through each of marshes 0 to 59.
