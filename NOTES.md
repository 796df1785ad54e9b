# Notes

## Open questions about the spec
None.

## Rules that must always hold
These hold on all five nights, with that night's numbers.

1. The warden and his apprentice never cheat. Where they go depends only on the calls they heard or
   missed, and never on where I really am.
2. A frog that's disturbed needs exactly its species' number of undisturbed turns. It calls on the
   last of them, and not before.
3. Either man's footsteps hush frogs just as mine do.
4. Frogs take turns: one that's singing doesn't call over a neighbor, and doesn't waste a pause.
5. A man hurries only toward a patch that has been quiet too long, and he never ignores those that
   fall to him. Each falls to whoever is fewer steps from it, and to the warden on a tie.
6. I'm caught only in the light of a lantern, and I win only by bringing the kite to the gate.
7. I can always walk to the kite and back.
8. No single key but Ctrl-C ends a crossing or a week that's under way by quitting.
9. A frog that I'm not carrying never shares a spot with another such frog, the gate or the lost kite.
10. Within a week, only an escape moves me on a night, and only a catch changes my chances. Each
    crossing counts exactly once, and a night's stars never change once it's won.
11. A step onto reeds disturbs every frog within 1 that I'm not carrying, and no other. Any other
    step does so within 3. Only the spot that it lands on counts, whatever hides its reeds.
12. Every marsh keeps the land, reeds and frogs that it had before reeds softened a step.
13. After any turn that leaves me playing, on any terminal from 20 by 12 up, I'm told if a man is
    hunting, and I can see where each man within 9 of me is.
14. Nothing on the screen gives away where a man farther than 9 is, but the hole that he makes.

## Other rules that a player would notice
What's said of the warden goes for his apprentice too.

- Week and marsh numbers wrap from 4294967295 to 0. A random week is below 20,000.
- `W` shows where the two men share a spot. The warning says which of them is hunting.
- A too-quiet spot leaves a track whether it's wet or dry, and so does a crossing's last turn.
- `r` and `n` wait for a week's last card, and do nothing while its last marsh is still in view.
- A catch costs its chance at once, and an escape is won at once, so `q` doesn't ask after the fifth
  escape or the third catch. The heading and the rules stay with the night that's in view until Enter
  brings up the card, where `?` gives the coming night's rules.
- `r` and `n` skip the rules page, and in practice they keep the night.
- A night outside 1 to 5, `--night` without `--marsh`, and `--week` with `--marsh` are refused with a
  message and exit code 2.
- A call fills the spots within 3 of its frog. Frogs within 3 of each other are neighbors, and the
  one that has waited longest calls first. A frog takes a breath for a turn after each call.
- Neighbors that are due back on the same turn both call. That's the only time that they overlap.
- A frog calls on its last undisturbed turn, so a peeper shows `2`, `1` and `♪`.
- Standing still disturbs nothing.
- A frog that you carry feels no footsteps, yours or the warden's. Handling it or a splash still
  hushes it.
- A spot is marked `·` from its fourth quiet turn, which is longer than the chorus's usual pauses.
  That and `×` show only on spots that the warden is listening for.
- Too-quiet water is `×≈`, with the `×` in the mark's color and the `≈` in the water's. Water that's
  only going quiet, or is in the light of a lantern that you can see, just changes color.
- On reeds the marks are `·"` and `×"`, all in the mark's color. Figures, ripples and `::` cover both
  marks and reeds.
- The warden favors silences that are near and fresh, and would walk 2 more steps for one that's a
  turn fresher. He drops one as soon as a call fills it.
- He stops listening for a spot once his lantern has been over it, or if he steps within 3 of where
  its last call came from before it has had 4 quiet turns. He listens again after the next call
  there. So his wake is a hiding place, even in reeds.
- He blames his boots for such a short pause whoever caused it, so that can excuse a gap of yours, or
  a carried frog's, as on turn 8 of `dddddddd` in marsh 206 on night 1.
- He blames his boots within 3 even when he steps onto reeds, which soften his step as they do yours.
  His step in water is as loud as on mud.
- Very rarely he hunts a silence of his own making, when frogs that he hushed come back and crowd a
  neighbor into a pause of 4 turns, just before his boots hush it too. Keep still on night 1, and he
  does on turn 350 of marsh 150875, or as early as turn 13 of marsh 224611.
- Only the end of a turn counts for being caught, so a hunting warden can step beside you and away
  again, as on the last turn of `ddddddddssss.` in marsh 123 on night 1.
- With nothing to hunt, he strolls a step a turn toward one of the calls that he's hearing. A stroll
  can catch you though you've made no sound, even at the gate.
- He and his lantern's `::` are shown only within 9 spots. Farther off, there's just the hole that he
  makes.
- A pebble flies up to 12 spots, and its ripples disturb the frogs within 4 for 8 turns.
- Picking a frog up or putting it down takes a turn, and disturbs any frog on your spot. You carry
  one at a time.
- The kite takes both hands, and stepping onto it is never refused. The frog that you carry hops off
  where you last stood, or where the kite lay if another frog sits there, and it feels that turn's
  footstep.
- A key that's refused, aiming, reading the rules and being asked about quitting take no turn.
- Going back from that question leaves the aim, the rules and the message just as they were. While it
  asks, every key but `y`, `n`, Esc and Ctrl-C does nothing, even `q` and Ctrl-Z.
- Reaching the gate with the kite wins, even if the warden is beside it.
- Waiting or pressing `f` while aiming puts the pebble away, and then acts as usual.
- While you stand where the kite lay, its message shows only if nobody is hunting. A refused key and
  aiming show their own messages in place of the warning.
- The line that says where the men are also shows under a refused key's message. A man whose letter
  is out of view is listed even if his `!` or his light shows, and two on one spot are both listed.
- A narrow terminal leaves out the title, the legend and most of the keys. `?` shows the rules.
- A soft step takes one turn. Reeds don't hide you from a lantern, shelter a frog from a pebble or
  excuse a track.
- Frogs don't block the way, even while you carry one.
