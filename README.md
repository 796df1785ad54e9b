# A Hole in the Chorus

This is a turn-based stealth game for the terminal. You creep through a night marsh to fetch your kite
and bring it back to the gate. Frogs fall silent around you, and the warden tracks you by the gap in
their singing.

## Build it and try it

    stet build
    tmp/main --marsh 3

Press Enter to leave the rules, `d` to step east, and `f` to pick up the frog beside you. The line
under the marsh then says:

    The peeper in your hands doesn't feel your footsteps.

Press `q` and then `y` to quit. There are four ways to start the game:

    tmp/main                        # play a random week of five nights
    tmp/main --week 12              # play the same week every time
    tmp/main --marsh 12             # practice one crossing, by the first night's rules
    tmp/main --marsh 12 --night 5   # practice it by the fifth night's rules

## How to play

You are `@`. You start at the gate `╫╫` in the west, and your kite `◆~` lies in the east.

Song lights the marsh, so silence shows as a hole. A footstep hushes the frogs within 3 spots, and
each then counts down its undisturbed turns: 2 for a peeper `p`, 5 for a green frog `g` and 9 for a
bullfrog `B`. A spot that has had no call for too long is *too quiet*, and is marked `×`. The warden
`W` wades toward it at twice your pace. You're caught if a turn ends with you in his lantern's reach.

| Key | What it does |
|-|-|
| arrows, `wasd` or `hjkl` | Creep one step. You can't cross water. |
| space or `.` | Wait a turn. |
| `f` | Pick up the nearest frog beside you, or put yours down. There's no room for it at the gate or on another frog. |
| `t` | Aim one of your three pebbles. The direction keys move the aim, `t` or Enter throws it, and Esc keeps it. |
| Enter | After a crossing in a week, bring up the card with your score, and then start the coming night. |
| `r`, `n` | On a week's last card, try the same week again, or the next one. After a practice, do the same with the marsh. |
| `?` | Read the rules. |
| `q` | Quit. If a week or a practice is under way, it asks first: `y` quits, and `n` or Esc goes back. |
| Ctrl-C | Quit at once. |

Four tricks will get you across:

- **Wait** near peepers, and they'll fill your gap. Try three steps and two waits, or two and two when
  6 turns are too quiet.
- **Creep through reeds** `"`. A step onto them hushes only the frogs within 1, so two such steps can
  do the work of two waits. They don't hide you from a lantern.
- **Carry** a frog, which sings on and doesn't feel footsteps. The kite takes both hands, though.
- **Toss** a pebble among timid frogs, and the warden will go and search the wrong silence.

### The week

Five escapes win a week, and three catches lose it. After a catch you cross again on the same night.
Every crossing starts with three pebbles, and nothing is saved. Night K of week N is in marsh
5N + K − 1, and a marsh has the same land and frogs on every night.

| Night | Too quiet after | Who's out | Lanterns reach |
|-|-|-|-|
| 1 | 7 turns | the warden | 1 |
| 2 | 6 | the warden | 1 |
| 3 | 7 | he and his apprentice | 1 |
| 4 | 6 | both | 1 |
| 5 | 6 | both | 2 |

A reach of 1 is three spots by three, and 2 is five by five without the corners. The apprentice `A`
keeps all of the warden's rules. They listen as one, and each silence falls to the nearer man.

You leave a track for each turn that ends with a too-quiet spot within 4 of you, whoever caused it.
An escape earns three stars for up to 15 tracks, two for up to 30, and otherwise one.

### On a small terminal

The game fits 80 by 24, and looks best in true color. On a smaller terminal the marsh scrolls to follow
you, and the up and down keys scroll the rules and the cards.

If a man is within 9 spots of you but has scrolled out of view, the last line says where he is, in place
of the keys. `W →8 ↓1  A ↑6` means that the warden is 8 spots east of you and 1 south, and that his
apprentice is 6 north.

[NOTES.md](NOTES.md) has the finer rules.

## What's proved

`stet prove` shows that these hold in every marsh, on all five nights, for every turn that doesn't crash.

- The men never cheat. All that they learn in a turn is where its calls came from.
- A man hunts exactly when a too-quiet spot falls to him, and heads straight for one that does.
  Somebody is hunting whenever a spot is too quiet, and the two never hunt the same spot.
- A disturbed frog is silent until the last of its species' undisturbed turns, and calls on that one.
- Only footsteps, pebbles and handling disturb a frog, and the men's steps do so just as yours do.
- Neighboring frogs take turns, and call together only if both finish their counts on that turn.
- A frog that you aren't carrying never shares a spot with another such frog, the gate or the lost kite.
- From anywhere that you can get to, there's a dry way to the kite and back to the gate.
- An action is accepted exactly when the rules allow it, and one that's refused leaves the marsh as it was.
- You escape exactly when you're at the gate with the kite. Otherwise you're caught exactly when a turn
  ends with you in a lantern's reach.
- You leave a track on exactly the turns that end with a too-quiet spot within 4.
- Until a week is over, each escape adds one night, each catch costs one chance, and nothing else changes
  the score. A crossing can't be restarted before its end, or carried on after it.
- While a crossing or a week is under way, the game's own keys can't quit it without asking first.
- After any turn that leaves you playing and a man hunting, the message is a "Too quiet!" warning.
- Wet or dry, ground that shows no ripple is given a `×` exactly when it's too quiet and isn't in the
  light of a lantern that you can see.

## What's only tested

`stet test --scripts` tries these on examples.

- The tests check three things that the proofs take from the code: each species' count, which frogs are
  neighbors, and which ground is dry.
- They check the options, and what each key does, including Ctrl-C and the answers to `q`.
- They compare every spot that's drawn, with its light, ripples and figures, with a plain model through
  eleven crossings on all five nights. Nothing in the marsh vanishes with only 16 or 256 colors.
- On terminals from 20 by 12 to 84 by 26, they check that the warning shows and names the right man,
  and that every man within 9, and no other, is shown at his true spot. No words are cut off at 20 by
  12, or in a practice on a larger terminal.
- A bot wins two whole weeks, which checks each night's marsh, the cards and the stars.
- A marsh has ponds, and its land and frogs are the same on every night. Those of 200 marshes are
  checked against a saved checksum.
- A frog takes a breath after each call, the neighbor who has waited longest calls first, and an
  undisturbed chorus's pauses are short.
- Each man has strolls of his own, and their walk before you arrive doesn't depend on where the gate is.
- In marshes 0 to 99, nobody hunts in the first 60 turns if you keep still. In a rare other marsh a man
  does, as on turn 13 of marsh 224611.
- A bot that only runs and dodges loses just over half of its crossings, waiting and carrying a frog each
  help, and each night is harder than the last. Nothing shows that every marsh can be won.

Indexes and arithmetic that the compiler couldn't prove safe are checked as the game runs.
