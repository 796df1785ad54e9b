# Notes

## Open questions about the spec
- Frogs call in their neighbors' pauses, and also resume after an exact number of turns. What if two
  neighbors are due back on the same turn? Here the exact count wins, and both call. That's the only
  time that neighbors overlap.
- Does someone who stands still keep frogs quiet? Here only footsteps do, since otherwise waiting
  could never fill your gap.
- Frogs stop when someone comes close, so how can a carried one sing? Here it doesn't feel
  footsteps, the player's or the warden's. Handling it or a splash still hushes it.

## Rules that must always hold
1. The warden never cheats. Where he goes depends only on the calls he heard or missed, and never on
   where I really am.
2. A frog that's disturbed stays silent for exactly its species' number of undisturbed turns, and
   then calls.
3. The warden's footsteps hush frogs just as mine do.
4. Frogs take turns: one that's singing doesn't call over a neighbor, and doesn't waste a pause.
5. The warden hurries only toward a patch that has been quiet too long, and he never ignores them.
6. I'm caught only in the light of his lantern, and I win only by bringing the kite to the gate.
7. I can always walk to the kite and back.
