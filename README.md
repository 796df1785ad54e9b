# A Hole in the Chorus

A turn-based stealth game for the terminal. Creep through a night marsh to fetch your kite and bring
it back to the gate. Frogs fall silent around you, and the warden tracks you by the gap in their
singing.

    stet build
    tmp/main              # a random marsh
    tmp/main --marsh 12   # the same marsh every time

It fits 80 by 24, scrolls on a smaller terminal, and looks best in true color.

## How to play

| Key | What it does |
|-|-|
| arrows, `wasd` or `hjkl` | Creep one step. You can't cross water. |
| space or `.` | Wait a turn. |
| `f` | Pick up a frog beside you, or put it down. |
| `t` | Aim one of your three pebbles. `t` or Enter throws it, and Esc keeps it. |
| `r`, `n` | Once the night is over, try the same marsh again, or the next one. |
| `?`, `q` | Read the rules, or quit. |

Song lights the marsh, so silence shows as a hole. A footstep hushes the frogs within three spots,
and each then counts down its undisturbed turns: 2 for a peeper `p`, 5 for a green frog `g` and 9
for a bullfrog `B`. A spot that has had no call for 7 turns is marked `×`, and the warden `W` wades
toward it at twice your pace. You're caught if a turn ends with him beside you.

- **Wait** near peepers, and they'll fill your gap. Try three steps and two waits.
- **Carry** a singer, which doesn't feel footsteps. The kite takes both hands, though.
- **Toss** a pebble among timid frogs, and he'll go and search the wrong silence.

## What's proved

- The warden's next move and all that he remembers come from his last state and that turn's calls.
  Where you are matters only through the frogs.
- He hunts exactly when a spot that he's listening for has been quiet too long, and walks straight
  toward such a spot. Otherwise he strolls toward a call that he heard, or stands still.
- A disturbed frog is silent until the last of its species' undisturbed turns, and calls on that one.
- Your footsteps and his hush frogs by the same rule. Only footsteps, ripples and handling disturb one.
- Neighbors call together only if both are due back on that turn, and a frog that's ready stays
  silent only for a neighbor's call.
- You're caught only beside the warden, and escape only at the gate with the kite. You move only by
  a step onto dry land, and a refused action changes nothing.

## What's only tested

- There's a dry way to the kite, and the warden never hunts while you keep still.
- The distances and counts themselves, which silence he prefers, and which ones he stops listening
  for because he has searched them or caused them.
- Pebbles, carrying, the screen and the keys.
- The balance. Over 100 marshes, a simple bot that runs and dodges loses most, one that also waits
  does better, and one that also carries a peeper does best.
