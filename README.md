# A Hole in the Chorus

A turn-based stealth game for the terminal. Creep through a night marsh to fetch your kite and bring
it back to the gate. Frogs fall silent around you, and the warden tracks you by the gap in their
singing.

    stet build
    tmp/main              # a random marsh
    tmp/main --marsh 12   # the same marsh every time

It fits 80 by 24, and looks best in true color. On a smaller terminal the marsh scrolls to follow
you, and the up and down keys scroll the rules.

## How to play

| Key | What it does |
|-|-|
| arrows, `wasd` or `hjkl` | Creep one step. You can't cross water. |
| space or `.` | Wait a turn. |
| `f` | Pick up a frog beside you, or put it down. There's no room for it at the gate or on another frog. |
| `t` | Aim one of your three pebbles. `t` or Enter throws it, and Esc keeps it. |
| `r`, `n` | Once the night is over, try the same marsh again, or the next one. |
| `?` | Read the rules. |
| `q` | Quit. From a night's first turn to its end, it asks first: `y` quits, and `n` or Esc goes back. |
| Ctrl-C | Quit at once. |

Song lights the marsh, so silence shows as a hole. A footstep hushes the frogs within three spots,
and each then counts down its undisturbed turns: 2 for a peeper `p`, 5 for a green frog `g` and 9
for a bullfrog `B`. A spot that has had no call for 7 turns is marked `×`, and the warden `W` wades
toward it at twice your pace, unless he has searched it already or blames his own boots. You're
caught if a turn ends with him beside you.

- **Wait** near peepers, and they'll fill your gap. Try three steps and two waits.
- **Carry** a singer, which doesn't feel footsteps. The kite takes both hands, though.
- **Toss** a pebble among timid frogs, and he'll go and search the wrong silence.

## What's proved

These hold for every marsh and every turn that you play, as long as the turn doesn't crash. The
proofs stop at the rules of play, and say nothing about the screen or the keys, apart from the last
line below.

**The warden**
- He's given the same post in every marsh. His next move and all that he remembers come from his last
  state and that turn's calls. Where you are matters only through the frogs.
- A call fills the spots within 3, and he then counts their quiet turns. He gives a count up only
  when his lantern passes over the spot, or when he steps within 3 of where its last call came from
  before it has had 4 quiet turns. After that, only a call or his lantern ends it.
- He hunts exactly when a count has reached 7, and takes up to two steps straight toward such a spot:
  the nearest, with each quiet turn counting as two more steps. Otherwise he strolls a step toward a
  call that he heard, or stands still if he hears none or is already there.

**The frogs**
- Every marsh starts with all three species.
- A disturbed frog is silent until the last of its species' undisturbed turns, and calls on that one.
- Your footsteps and his hush frogs by the same rule. Only footsteps, ripples and handling disturb one.
- Neighbors call together only if both are due back on that turn, and a frog that's ready stays
  silent only for a neighbor's call.
- A frog that you carry is where you are, and every other frog stays put. You carry at most one, and
  none with the kite. You pick up the nearest one beside you, and keep it until you put it down or
  take the kite.
- A frog that you aren't carrying never shares a spot with another such frog, the gate or the lost
  kite. You can put one down anywhere but on the gate or another frog. When you take the kite, it
  hops off where you last stood, or where the kite lay if there's no room for it there.
- A throw uses one of your three pebbles. Its ripples disturb the frogs within 4 for exactly 8 turns,
  whatever else you throw.

**You**
- You start at the gate. From anywhere that you can get to, there's a dry way to the kite and back to
  the gate, and no step onto dry land is refused while the night lasts. That doesn't say that you can
  always get past the warden.
- You're caught exactly when a turn ends with him beside you or on your spot, unless you've escaped,
  which is being at the gate with the kite. You get the kite only by stepping onto it.
- You move only by a step onto dry land, in the direction that was asked for. An action is accepted
  exactly when the rules allow it, and one that's refused changes nothing.
- From a night's first turn to its end, the game's own keys can't quit unless it's already asking
  whether to give up. Which keys ask and answer is only tested, and so is Ctrl-C.

## What's only tested

- The screen and the keys. Every spot that's drawn is compared with a plain model through six nights,
  and each direction key is checked against where you or your aim move on the screen.
- The question that `q` asks. Each key is tried in mid-crossing and at the question, and going back
  has to leave the screen as it was.
- That no words are cut off on a terminal of 20 by 12 or more, and that nothing in the marsh gets
  the color of its background on one with 16 or 256 colors.
- The numbers that the proofs take from the code: each species' count, how far a footstep is felt,
  and which frogs are neighbors.
- That a frog takes a breath after a call, and that the neighbor who has waited longest calls first.
- That the warden doesn't hunt in the first 60 turns if you keep still, and that his strolls vary.
  Very rarely he hunts a silence that he made himself, and a stroll can bring him beside you.
- His walk from his post in the few turns before you arrive, which doesn't depend on where the gate is.
- That a marsh has ponds, and that an undisturbed chorus's pauses are short.
- The balance. Over 100 marshes, a simple bot that runs and dodges loses most, one that also waits
  does better, and one that also carries a peeper does best. Nothing shows that every marsh can be won.

Indexes and arithmetic that the compiler couldn't prove safe are checked as the game runs.
