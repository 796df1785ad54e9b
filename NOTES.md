# Notes

## Open questions about the spec
None.

## Rules that must always hold
These hold on all five nights, with that night's numbers.

1. The warden and his apprentice never cheat. Where they go depends only on the calls they heard or
   missed, and never on where I really am.
2. A frog that's disturbed needs exactly its species' number of undisturbed turns. It calls on the
   last of them, and not before, so a peeper shows `2`, `1` and `♪`.
3. Either man's steps hush frogs just as mine do. A step onto reeds disturbs every frog within 1 that
   I'm not carrying, and no other. Any other step, on mud or in water, does so within 3. Only the spot
   that it lands on counts, whatever hides its reeds, and reeds change nothing else.
4. Frogs take turns: one that's singing doesn't call over a neighbor, and doesn't waste a pause. The
   only overlap is of neighbors that are due back on the same turn, which both call.
5. A man hurries only toward a patch that has been quiet too long, and he never ignores those that
   fall to him. Each falls to whoever is fewer steps from it, and to the warden on a tie.
6. I'm caught only in the light of a lantern, and I win only by bringing the kite to the gate.
7. I can always walk to the kite and back.
8. No single key but Ctrl-C ends a crossing or a week that's under way by quitting.
9. A frog that I'm not carrying never shares a spot with another such frog, the gate or the lost kite.
10. Within a week, only an escape moves me on a night, and only a catch changes my chances. Each
    crossing counts exactly once, and a night's stars never change once it's won.
11. After any turn that leaves me playing, on any terminal from 20 by 12 up, I'm told if a man is
    hunting, and I can see where each man within 9 of me is. A man who's farther off isn't shown, and
    nor is his lantern's `::`. Nothing gives away where he is but the hole that he makes.

## Other rules that a player would notice

### The frogs
- Every marsh has all three species. A frog stays put unless I carry it, and never blocks my way.
- A call fills the spots within 3 of its frog. Frogs within 3 of each other are neighbors, and the
  one that has waited longest calls first. A frog takes a breath for a turn after each call.
- Standing still disturbs nothing.
- A pebble flies up to 12 spots. Its ripples disturb the frogs within 4 for 8 turns, even one that I
  carry, whatever else I throw.
- I carry one frog at a time. Picking it up or putting it down takes a turn, and disturbs any frog on
  my spot, including that one.
- Stepping onto the kite is never refused. The frog that I carry hops off where I last stood, or where
  the kite lay if another frog sits there, and it feels that turn's footstep.

### The men
What's said of the warden goes for his apprentice too.

- He sets out from the same spot in every marsh, shortly before I arrive, and I never start out caught.
- He favors silences that are near and fresh, and would walk 2 more steps for one that's a turn
  fresher. He drops one as soon as a call fills it.
- With nothing to hunt, he strolls a step a turn toward one of the calls that he's hearing. A stroll
  can catch me though I've made no sound, even at the gate.
- He stops listening for a spot once his lantern has been over it, or once he blames his boots, and
  listens again after the next call there. So his wake is a hiding place.
- He blames his boots if he steps within 3 of where a spot's last call came from, even onto reeds,
  before the spot has had 4 quiet turns. He does so whoever caused the pause, which can excuse a gap of
  mine or a carried frog's, as on turn 8 of `dddddddd` in marsh 206 on night 1. Very rarely, frogs that
  he hushed come back and crowd a neighbor into a pause of 4 turns, just before his boots hush it too.
  Then he hunts a silence of his own making, as on turn 350 of keeping still in marsh 150875 on night 1.

### A crossing and a week
- Only the end of a turn counts for being caught, so a hunting warden can step beside me and away
  again, as on the last turn of `ddddddddssss.` in marsh 123 on night 1.
- Reaching the gate with the kite wins, even if a man is beside it.
- A too-quiet spot leaves a track whether it's wet or dry, and even on a crossing's last turn.
- A catch costs its chance at once, and an escape is won at once, so `q` doesn't ask after the fifth
  escape or the third catch. Nor does it ask before the first turn of a week or a practice.
- Week and marsh numbers wrap from 4294967295 to 0. A random week is below 20,000.

### The keys and the options
- A key that's refused, aiming, reading the rules and being asked about quitting take no turn.
- Going back from that question leaves the aim, the rules and the message just as they were. While it
  asks, every key but `y`, `n`, Esc and Ctrl-C does nothing, even `q` and Ctrl-Z.
- Waiting or pressing `f` while aiming puts the pebble away, and then acts as usual.
- `r` and `n` do nothing while a week's last marsh is still in view. They skip the rules page, and in
  a practice they keep the night.
- A night outside 1 to 5, `--night` without `--marsh`, and `--week` with `--marsh` are refused with a
  message and exit code 2.

### The screen
- A spot is marked `·` from its fourth quiet turn, which is longer than the chorus's usual pauses.
  That and `×` show only on spots that the men are listening for. Figures, ripples and a lantern's `::`
  cover both the marks and the reeds.
- On reeds the marks are `·"` and `×"`, all in the mark's color. Too-quiet water is `×≈`, with the `≈` in
  the water's color. Water that's only going quiet, or is in the light of a lantern that I can see,
  just changes color.
- `W` shows where the two men share a spot.
- The warning says which man is hunting, and comes before the kite's message. A refused key and aiming
  show their own messages in its place.
- The line that says where the men are also shows under a refused key's message, but not while I aim. A
  man whose letter is out of view is listed even if his `!` or his light shows, and two on one spot are
  both listed.
- The heading and the rules stay with the night that's in view until Enter brings up the card, where
  `?` gives the coming night's rules.
- A narrow terminal leaves out the title, the legend and most of the keys, which all still work.
