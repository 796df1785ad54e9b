# Reviews

## 2027-01-08, at 5f34a00

One small bug, in what README.md promises. Nothing was found that breaks SPEC.md, the reeds ticket or
the rules that must always hold.

### What I tried
- In the built program, on a terminal: the ticket's cases 1 to 4 and 7, the examples in NOTES.md,
  odd options, no terminal, `NO_COLOR`, and 20 by 12 with the longest week number.
- Twelve runs of about 250 random keys, in weeks and in practice. Each was typed all at once, and then
  a key at a time between resizes from 1 by 1 to 200 by 60. Both ways ended on the same screen.
- Pastes, control keys, Esc just before another key, retrying a night, and reopening scrolled pages.
- Through the rules' code: keeping still for 60 turns in marshes 0 to 99,999 on every night, and up
  to 399,999 on nights 1, 3 and 5.
- A search for a way to win each of the 100,000 nights that a random week can bring. It won them all.
  Marsh 98093 on night 4 (week 19618) was by far the hardest for it.

### Bugs
1. **A man can hunt in the first 60 turns though I keep still.** This is minor.
   - Input: `tmp/main --marsh 224611`, Enter, and then `.` 13 times.
   - Right answer: nobody is hunting. README.md says "nobody hunts in the first 60 turns if you keep
     still", and the test of that name in src/game.tests asks it of every marsh and night.
   - What it did: turn 13 shows "Too quiet! The warden is striding toward a silence." On night 3 the
     apprentice does so on turn 12 of marsh 126087, and the warden on turn 28 of marsh 138970.
   - Each hunt lasts a turn or two, and no marsh of a random week has one so early. NOTES.md allows a
     rare hunt like this, so it may be the promise that's wrong. But that test's check fails for
     marsh 224611, so a very unlucky draw can turn the gate red.

### Named gaps, for the owner to decide
- **A stroll can catch a player who has made no sound,** and costs a chance. Keeping still at the gate
  for 60 turns gets me caught in 7% of marshes on nights 1 and 2, 13% on nights 3 and 4, and 21% on
  night 5. It can come as early as turn 10, as in marsh 144 on night 5.
- **A man blames his boots for a step that hushed no frog,** when it's onto reeds (the second open
  question in NOTES.md). On turn 8 of `dddddddd` in marsh 1835, he gives up listening for my own spot
  that way. It helps the player, and is uncommon.
- **The kite's message hides the warning that a man is hunting,** for as long as I stand where it lay,
  and a man more than 9 spots off isn't drawn. So a player who waits there isn't told that he's
  coming. In marsh 0 the warden is hunting, with no word of it, after
  `wddssdddf..ddddddwd..ddd...ddd..dd..dddd..ddsdd..dddd..dddd....`.
