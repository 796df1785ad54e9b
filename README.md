# A Hole in the Chorus

A turn-based stealth game for the terminal. Creep through a night marsh to fetch your kite and bring
it back to the gate. Frogs fall silent around you, and the warden tracks you by the gap in their
singing.

    stet build
    tmp/main                        # a random week of five nights
    tmp/main --week 12              # the same week every time
    tmp/main --marsh 12             # practice a single night
    tmp/main --marsh 12 --night 5   # practice it by the fifth night's rules

It fits 80 by 24, and looks best in true color. On a smaller terminal the marsh scrolls to follow
you, and the up and down keys scroll the rules and the cards.

If a man is within 9 spots of you but has scrolled out of view, the line of keys gives way to where he
is. `W →8 ↓1  A ↑6` means that the warden is 8 spots east of you and 1 south, and that his apprentice
is 6 north. `←` is west. The keys work as ever, and their line comes back while you aim.

## How to play

| Key | What it does |
|-|-|
| arrows, `wasd` or `hjkl` | Creep one step. You can't cross water. |
| space or `.` | Wait a turn. |
| `f` | Pick up a frog beside you, or put it down. There's no room for it at the gate or on another frog. |
| `t` | Aim one of your three pebbles. `t` or Enter throws it, and Esc keeps it. |
| Enter | After a crossing in a week, bring up the card, and then start the coming night. |
| `r`, `n` | On a week's last card, try the same week again, or the next one. After a night's practice, do the same with the marsh. |
| `?` | Read the rules. |
| `q` | Quit. From the first turn of a week or a night's practice to its end, it asks first: `y` quits, and `n` or Esc goes back. |
| Ctrl-C | Quit at once. |

Song lights the marsh, so silence shows as a hole. A footstep hushes the frogs within three spots,
and each then counts down its undisturbed turns: 2 for a peeper `p`, 5 for a green frog `g` and 9
for a bullfrog `B`. A spot that has had no call for too long is marked `×`, and the warden `W` wades
toward it at twice your pace, unless he has searched it already or blames his own boots. You're
caught if a turn ends with you in his lantern's reach.

Too-quiet water shows as `×≈`. A too-quiet spot can also lie under a ripple or a figure, such as a
frog, the kite, the gate or you, which covers its mark.

- **Wait** near peepers, and they'll fill your gap. Try three steps and two waits, or two
  and two when 6 turns are too quiet.
- **Creep through reeds** `"`. A step onto them hushes only the frogs within 1, so two such steps can
  do the work of two waits. They soften the warden's steps too, and don't hide you from his lantern.
- **Carry** a singer, which doesn't feel footsteps. The kite takes both hands, though.
- **Toss** a pebble among timid frogs, and he'll go and search the wrong silence.

## The week

Five escapes win a week, and three catches lose it. After a catch you try that night again from its
start. Every crossing starts with three pebbles, and nothing is saved. Night K of week N is in marsh
5N + K − 1, and a marsh has the same land and frogs on every night.

| Night | Too quiet after | Who's out | Lanterns reach |
|-|-|-|-|
| 1 | 7 turns | the warden | 1 |
| 2 | 6 | the warden | 1 |
| 3 | 7 | he and his apprentice | 1 |
| 4 | 6 | both | 1 |
| 5 | 6 | both | 2 |

A reach of 1 is three spots by three, and 2 is five by five without the corners. The apprentice `A`
keeps all of the warden's rules. They listen as one, and each silence falls to the nearer man.

You leave a track for each turn that ends with a too-quiet spot within 4 of you, whoever caused it.
An escape earns three stars for up to 15 tracks, two for up to 30, and otherwise one.

## What's proved

These hold for every marsh, on all five nights, and for every turn that you play, as long as the turn
doesn't crash. The proofs cover the rules of play. That the screen shows them rightly, and that each
key does what it should, is only tested, apart from the lines about quitting and the screen. The
proofs also take three things from the code, which are only tested: each species' count, which frogs
are neighbors, and which ground is dry.

**The warden and his apprentice**
- The apprentice is out on just the last three nights. Each man sets out from the same spot in every
  marsh, shortly before you arrive.
- They never cheat. All that they learn in a turn is where its calls came from, so where you are
  matters only through the frogs.
- A call fills the spots within 3, and the men count each spot's quiet turns from its last call. They
  stop counting only if a lantern passes over the spot, or if they blame their own boots. They do that
  when either man steps within 3 of where that call came from, before the spot has had 4 quiet turns.
- A spot is too quiet once its count reaches the night's limit. It's left to the man who is fewer
  steps from it, or to the warden on a tie. So somebody is hunting whenever a spot is too quiet, and
  the two never hunt the same spot.
- A man hunts exactly when such a spot is left to him, at up to two steps a turn. He heads straight
  for the nearest of his spots, but counts each one as two steps farther for every turn that it has
  been quiet. Otherwise he strolls a step a turn toward a call that he heard, if there is one.

**The frogs**
- Every marsh starts with all three species.
- A disturbed frog is silent until the last of its species' undisturbed turns, and calls on that one.
- Your footsteps and theirs hush frogs by the same rule. A step onto reeds disturbs just the frogs
  within 1, and any other step those within 3, but never one that you carry. Only footsteps, ripples
  and handling disturb a frog.
- Neighbors call together only if both finish their counts on that turn. A frog that isn't hushed,
  and didn't call last turn, stays silent only if a neighbor is calling.
- A frog that you carry is where you are, and every other frog stays put. You carry at most one, and
  none with the kite. You pick up the nearest one beside you, and keep it until you put it down or
  take the kite.
- A frog that you aren't carrying never shares a spot with another such frog, the gate or the lost
  kite. You can put one down anywhere but on the gate or another frog. When you take the kite, your
  frog hops off where you last stood, or if there's no room there, where the kite lay.
- A throw uses one of your three pebbles. Its ripples disturb the frogs within 4 for exactly 8 turns,
  whatever else you throw.

**You**
- You start at the gate. From anywhere that you can get to, there's a dry way to the kite and back to
  the gate, and no step onto dry land is refused while the night lasts. That doesn't say that you can
  always get past the men.
- You get the kite only by stepping onto it, and you escape exactly when you're at the gate with it.
  Otherwise you're caught exactly when a turn ends with you in the reach of either lantern. You never
  start out caught.
- You start with no tracks, and leave one on exactly the turns that end with a too-quiet spot within 4.
- You move only by a step onto dry land, in the direction that was asked for. An action is accepted
  exactly when the rules allow it, and one that's refused changes nothing.
- From the first turn of a night or a week to its end, the game's own keys can't quit unless it's
  already asking whether to give up. Which keys ask and answer is only tested, and so is Ctrl-C.

**The week**
- It starts with three chances. Until it's over, only the turn that ends a crossing changes the score.
  An escape adds one night with its marsh, turns and tracks, and leaves the earlier nights and your
  chances alone. A catch costs one chance, and leaves your nights alone.
- A crossing can't be restarted before its end, or carried on after it. Each starts at the gate with
  three pebbles, by the rules of the first night that you haven't won. A week has no more crossings
  after its fifth escape or third catch.
- Up to 15 tracks are worth three stars, up to 30 two, and more than that one. That each night is
  given the stars for its own tracks, and that they're added up rightly, is only tested.
- Night K has the marsh number 5N + K − 1, wrapped. That you're then put in that marsh is only tested.

**The screen**
- After any turn that leaves you playing and a man hunting, the message is a "Too quiet!" warning.
  That it names the right man, and that it fits on the terminal, is only tested.
- Wet or dry, ground that shows no ripple is marked `×` exactly when it's too quiet and isn't in the
  light of a lantern that you can see. Where ripples and that light fall, and what's drawn over the
  ground, is only tested.

## What's only tested

- The screen and the keys. Every spot that's drawn is compared with a plain model through eleven
  crossings that cover all five nights, and each direction key is checked against where you or your
  aim move on the screen.
- That after each turn, on terminals from 20 by 12 to 84 by 26, every man within 9 shows in the marsh
  or in place of the keys, at his true spot, and that no other does.
- The options, the cards and the keys between nights. A bot wins two whole weeks, and one of them is
  played again in the built program.
- That a marsh has the same land and frogs on every night, and that 200 marshes still have the land,
  reeds and frogs that they had while reeds were only scenery.
- The question that `q` asks. Each key is tried in mid-crossing, between nights and at the question,
  and going back has to leave the screen as it was.
- That no words are cut off on a terminal of 20 by 12, or in practice on a larger one, and that
  nothing in the marsh gets the color of its background on one with 16 or 256 colors.
- That a frog takes a breath after a call, and that the neighbor who has waited longest calls first.
- That the men don't chase their own footsteps as a rule: in marshes 0 to 99, on all five nights, nobody
  hunts in the first 60 turns if you keep still. Very rarely a man does hunt a silence that he made
  himself, and in other marshes that can come early, as on turn 13 of marsh 224611.
- That each man has strolls of his own. A stroll can bring him beside you.
- That the men's walk in the few turns before you arrive doesn't depend on where the gate is.
- That a marsh has ponds, and that an undisturbed chorus's pauses are short.
- The balance. Over 200 marshes, a simple bot that runs and dodges loses just over half, one that also
  waits does better, and one that also carries a peeper does best. Over 100, that one wins fewer on each
  night than on the night before. None of them seeks out reeds. Nothing shows that every marsh can be won.

Indexes and arithmetic that the compiler couldn't prove safe are checked as the game runs.
