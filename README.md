# The Path That Never Repeats

This is a game for the terminal, in which you learn a pattern that never repeats by hopping along it.
Replace each long tile with a long and a short, and each short with a long. Do that forever, and you
have the path. You hop it with two keys, ahead of a tide that keeps speeding up. When your fingers
can't keep up, you shift up, and one tap hops a whole group of tiles. The groups follow the same
rule, but you see less of what's coming, so you have to work it out.

    scale 3  ── L ─╮╭── S ─╮╭──── L ────╮╭──── L ────╮

                                 o
             ~≈                 /Λ\
             ≈≈~───╮╭──────╮╭──────╮╭───╮╭──────╮╭───╮░░░░░░░░░░
    scale 2  ≈~│ S ││  L   ││  L   ││ S ││  L   ││ S │░░░░░░░░░░
             ~≈≈───╯╰──────╯╰──────╯╰───╯╰──────╯╰───╯░░░░░░░░░░
    scale 1  ≈≈╰─L─╯╰─L─╯╰S╯╰─L─╯╰S╯╰─L─╯╰─L─╯╰S╯╰─L─╯
    scale 0  ≈~≈━╸━╸━━╸━╸━━╸━━╸━╸━━╸━━╸━╸━━╸━╸━━╸━━╸━╸

## Your first game
You need Stet, and a UTF-8 terminal of at least 64 columns by 19 rows. The game saves nothing. Build
it and start it from this folder:

    stet build
    tmp/main

1. Press Enter to leave the instructions. The tide waits for your first hop.
2. Type `L S L L S L S L`, without the spaces, at a key a second or faster. Each key hops the tile
   that's highlighted, and you reach distance 8.
3. Press Space. You shift up to scale 1, where a long group is two tiles and a short one is one.
4. Type `L S L`. Those three hops cross five tiles.
5. Press Q to end the run. In a terminal of 64 columns, you see these results:

```text
THE PATH THAT NEVER REPEATS
You stopped at scale 1.

Scale      Tiles     Hops  Stumbles
    0          8        8         0  ▆▆▆▆▆▆▆▆▆▆▆▆▆▆▆▆▆▆▆▆▆▆▆▆▆▆▆
    1          5        3         0  ▆▆▆▆▆▆▆▆▆▆▆▆▆▆▆▆▆
    2          0        0         0
    3          0        0         0
    4          0        0         0
    5          0        0         0
    6          0        0         0
    7          0        0         0
    8          0        0         0
    9          0        0         0

Total         13       11         0


Enter run again   0-9 practice   Q quit
```

When you've read them, press Q again to quit.

## Playing
| Key | What it does |
|-|-|
| L, S | Hops a long or a short tile |
| Space or ↑ | Shifts up, now or after your next hop |
| B or ↓ | Shifts down, or takes back a shift that's waiting |
| P | Pauses, and shows the instructions |
| Enter | Starts, carries on, or runs again |
| Q | Ends the run or the practice. Quits from the results, and from the instructions before the first hop |
| 0 to 9 | Starts a practice at that scale, wherever Q would quit. On the path in a practice, shifts to that scale |
| Ctrl-C | Quits at once, from any screen |

Your lead is how long the tide would take to reach you, and each hop wins some of it back. A wrong
key is a stumble, which costs one of your five lives. Hops are then ignored for 0.6 seconds, and the
right key carries on. A run ends when the tide catches you, or at your fifth stumble.

There are ten scales, from 0 to 9, and they open as the pace rises. A boundary is where one group
ends and the next begins, and a shift takes effect only at one that both scales share. So a shift up
may wait for a hop. A shift costs only its tap, even if you go down for a peek and come straight back.

You see six tiles ahead at scale 0, and one at scale 4. From scale 5 you see none, and work them out
from the group in the top row. That takes one replacement at scale 5, and five at scale 9.

The results show your tiles, hops and stumbles at each scale and in total. For their first 0.6
seconds they ignore every key but Ctrl-C and Ctrl-Z, so that a key that you meant for the path can't
dismiss them. The game ignores keys in the same way while the terminal is too small.

## Practice
A practice begins on the stretch where a run would first reach its scale. It has no tide and no
lives, every scale is open, and it goes on until you press Q. It counts your hops in a row, and its
results give your speed, so that you can tell whether you'd keep up in a run. It never counts toward
your best. Otherwise it plays as a run does.

On the path, a digit shifts you to that scale, and it's still the same practice. A shift down happens
at once. So does a shift up, unless you're partway through a group of the new scale. Then it waits
until you've hopped to the end of that group. B takes it back, and another digit replaces it.

After a stumble, a practice shows the working, from the group in the top row down to your scale. The
brackets follow the tile that you missed:

    [L] → [L]S → [L]SL → L[S]LLS

## Stops and freezes
Sometimes the game doesn't get to run, as after `kill -STOP` or while a laptop sleeps. If that lasts
a second or less, it's a stop, and the tide treats it as ordinary time. If it lasts longer, it's a
freeze, and the run comes back paused, with the tide where it was.

Hops that you type in a freeze don't count. The game can't know when a key was typed, so keys that
arrive within 0.6 seconds of a freeze's end count as typed in it. The tide waits for that long, even
after an Enter. NOTES.md says what each of those keys does.

The game therefore holds keys back for 0.6 seconds after a stumble, after an ending and after a
freeze. A freeze, or a stop of more than 0.2 seconds, uses up none of that time. Nor does working
through keys, however many there are. These limits remain:
- A stop of 0.2 seconds or less counts as running time. So if the 0.6 seconds run out in one, a key
  that you typed in it counts, even if you typed it before they had.
- On a machine so busy that every frame comes over 0.2 seconds after the last, the 0.6 seconds don't
  run out until it recovers.
- A key that you typed in a freeze counts as a fresh one if it takes more than 0.6 seconds to arrive
  afterward, as it might over a slow link.
- A terminal that stops taking output doesn't pause the game, which can't always tell. A screen
  counts as shown once the game has drawn it, so a key can leave results that never reached you.

## What's proved
`stet prove` shows that these rules hold for every input. They hold in a practice too, apart from
those on the tide, the lives and the opening of scales.

Where a rule says that a key hops or shifts, it means one that you press on the path, and that doesn't
count as typed in a freeze. After a stumble, hops are ignored for 0.6 seconds, and shifts until the
right key.

### The path
- Every group, at every scale, covers exactly the tiles that its own letter turns into by the
  replacement rule. Groups have no gaps or overlaps.
- The path never settles into a loop, of any length or from any point.
- After a shift up, any two taps go as far as three or four did before it.

### Hops and shifts
- The right key is the one that the rule gives. It takes you over exactly one group and costs no
  life. A wrong key never moves you, and one stumble costs one life.
- The scale changes only at a boundary that both scales share. A shift waits only if you aren't on
  one, and takes effect at the first. For a shift of one scale, that's one hop at most.
- Shifting never moves you or the tide, and costs no life.
- Space shifts up exactly when the pace has opened the next scale and no shift is already waiting. A
  scale that has opened stays open.
- The pace rises with every tile, by the formula in NOTES.md. A hop gains the time that the pace
  takes to cover it, up to the greatest lead, and no hop brings the tide closer.

### The results
- Each hop and its tiles count at the scale where it began, and each stumble counts once, where you
  stood. The distances at each scale add up to how far you went.
- However a run ends, its results are final, and nothing replaces them until they've been up for 0.6
  seconds. Then a fresh Enter or digit does.
- A run with any hop or stumble counts toward your best, whether you leave it by Enter or by a digit.

### Pauses, stops and freezes
- While the game is paused, no hop, shift or passing time changes the run.
- A freeze leaves the run just as it was, and paused unless it's over. A stop never pauses it.
- The tide waits for 0.6 seconds after a freeze. Keys typed in a freeze can't cost you lead or a
  life, or replace your results.
- If the freeze began after your first hop, its keys can't move you, change your scale or a waiting
  shift, or replace your run.
- A freeze, or a stop of more than 0.2 seconds, uses up none of the 0.6 seconds after a stumble, an
  ending or a freeze.

### Practice
- A practice starts only from the results, or from the instructions before any hop or stumble.
- It begins at its scale's first boundary where a run would have that scale open, with a distance
  of 0. No scale is closed, and neither the tide nor a stumble can end it.
- A digit shifts you to its scale, now or at the first shared boundary, in place of any shift that's
  waiting. It never shifts in a run or in a pause.
- On the path, a digit changes nothing else. So it never ends or restarts the practice, counts as a
  hop or a stumble, or changes your streak or your time.
- A practice never changes your best, and the run after it begins just as the first one did.
- A hop adds one to your streak, a stumble ends it, and nothing else changes it. The most in a row is
  the longest that the streak has been.
- There's a working only in a practice, from a stumble until the right key. It begins with the letter
  of the top row's group, and each round is the one before it with the rule applied. Each marked
  letter comes from the marked one before it, and the last is the right key.

### What you may see
- At every scale, the letter of the larger group that you're in and your place in it give the right
  key by the rule. The letters that are worked out for that group are the rule's, and those past the
  fog are left out.
- Each scale is allowed fewer tiles ahead than the one below, or needs more replacements to work
  them out, and never the reverse. That doesn't limit how many keys you can work out from the top
  row, which is the skill that the game rewards.

### Where the proofs stop
The proofs stop at the keyboard, the clock and the screen. To them, a stop or a freeze is a gap
between readings of the clock, and the keys typed in a freeze are those that count as such. They
don't say that a screen is drawn right or reaches you, or that a key arrives in time. Nor do they
rule out a panic. Overflow, which is far beyond any run, and a clock that goes backward are checked
at run time.

## What's only tested
`stet test --scripts` runs the tests, which also play the first game above.

### Keys and time
- Which key does what is only tested, and so are reading the clock and what else pauses the game. One
  test reads the last line of each screen, and checks that every key there does what it says.
- Quitting is only tested. Q can't quit in the results' first 0.6 seconds, and a Q that's typed in a
  freeze quits only if that began on the instructions.
- Tests check that keys are ignored while the terminal is too small.
- test/run.stet checks that a real freeze shows as a gap on the clock. It stops the built program,
  and types 5,000 keys meanwhile. A laptop's sleep, and a freeze that starts just as a key is
  pressed, are only simulated.
- A test of a practice's speed plays with stumbles, pauses and freezes, and compares the header and
  the results with a plain model.

### The screen
- Everything that's drawn is only tested. Tests read the screen at every scale, and compare it with a
  plain model of the rule. They check the tiles ahead at each width from 64 to 80, how the rows line
  up, the line that spells out your group, the working and its brackets, the reminder of the rule,
  the advice and the results. The game takes 78 columns at most, however wide the terminal is.
- Other tests check that a practice shows no tide, pace or lives, and nothing past a run's fog but
  the working.
- One test tries Space and each digit at every scale, to see that a waiting shift comes where the
  advice says. Another tries each digit from each scale, to see that the fog, the top row and the
  working are then your own scale's.
- The taps a second in the header are compared with the model. A test also taps a quarter faster and
  a quarter slower than that, to see that the tide agrees.
- One test plays every scale from the screen's text alone, to show that it's enough to play by.
  test/run.stet plays the built program for 832,040 tiles, in a run and in two practices. One of
  those shifts by digits.
- Of the colors, only the highlight on the next key and the warning on the pace are tested.
