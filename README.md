# The Path That Never Repeats

A game for the terminal. Replace each long tile with a long and a short, and each short with a long,
and you get a path that never settles into a loop. Hop it with two keys, ahead of a tide that keeps
speeding up. When your fingers can't keep up, shift up, and one tap hops a whole group. The groups
follow the same rule, but you see less of what's coming.

    scale 3  ── L ─╮╭── S ─╮╭──── L ────╮╭──── L ────╮

                                 o
             ~≈                 /Λ\
             ≈≈~───╮╭──────╮╭──────╮╭───╮╭──────╮╭───╮░░░░░░░░░░
    scale 2  ≈~│ S ││  L   ││  L   ││ S ││  L   ││ S │░░░░░░░░░░
             ~≈≈───╯╰──────╯╰──────╯╰───╯╰──────╯╰───╯░░░░░░░░░░
    scale 1  ≈≈╰─L─╯╰─L─╯╰S╯╰─L─╯╰S╯╰─L─╯╰─L─╯╰S╯╰─L─╯
    scale 0  ≈~≈━╸━╸━━╸━╸━━╸━━╸━╸━━╸━━╸━╸━━╸━╸━━╸━━╸━╸

## Running it
It needs a UTF-8 terminal of at least 64 by 19, and it saves nothing.

    stet build
    tmp/main

| Key | What it does |
|-|-|
| L, S | Hops a long or a short tile |
| Space or ↑ | Shifts up, now or after your next hop |
| B or ↓ | Shifts down, or takes back a shift that's waiting |
| P | Pauses, and shows the instructions |
| Enter | Starts, carries on, or runs again |
| Q | Ends the run or the practice, and shows your tiles, hops and stumbles at each scale. Quits from the results, and from the instructions before the first hop |
| 0 to 9 | Starts a practice at that scale, wherever Q would quit. On the path in a practice, shifts to that scale |

A run ends when the tide catches you, or at your fifth stumble. You see six tiles ahead at scale 0,
and one at scale 4. From scale 5 you see none, and work them out from the group in the top row. That
takes one replacement at scale 5, and five at scale 9.

## Stops and freezes
After a stumble, hops are ignored for 0.6 seconds. However a run or a practice ends, its results
ignore every key but Ctrl-C and Ctrl-Z for that long too.

A stop is a stretch in which the game doesn't get to run, as after `kill -STOP` or while a laptop
sleeps. One of a second or less is ordinary time for the tide. One of more than a second is a freeze,
and the run comes back paused, with the tide where it was. Hops that you typed meanwhile don't count.
The game can't know when a key was typed, so keys that arrive within 0.6 seconds of a freeze's end
count as typed in it. The tide waits for that long, even after an Enter.

A stop of more than 0.2 seconds uses up none of those three spells of 0.6 seconds. Nor does the time
that the game takes to work through keys, however many there are. These limits remain:
- A stop of 0.2 seconds or less counts as running time. So if the 0.6 seconds run out in one, a key
  that you typed in it counts, even if you typed it before they had.
- On a machine so busy that every frame comes over 0.2 seconds after the last, they don't run out
  until it recovers.
- A key that you typed in a freeze counts as a fresh one if it takes more than 0.6 seconds to arrive
  afterward, as it might over a slow link.
- A terminal that stops taking output doesn't pause the game, which can't always tell. A screen
  counts as shown once the game has drawn it, so a key can leave results that never reached you.

## Practice
A practice begins on the stretch where a run would first reach its scale. It has no tide and no
lives, every scale is open, and it goes on until you press Q. It counts your hops in a row, and its
results give your speed, so that you can tell whether you'd keep up in a run. It never counts toward
your best.

On the path, a digit shifts you to that scale, and it's still the same practice. A shift down happens
at once. So does a shift up, unless you're partway through a group of the new scale. Then it waits
until you've hopped to the end of that group. B takes it back, and another digit replaces it.

After a stumble, a practice shows the working, from the group in the top row down to your scale. The
brackets follow the tile that you missed:

    [L] → [L]S → [L]SL → L[S]LLS

## What's proved
Here a boundary is where one group ends and the next begins, and your lead is how long the tide
would take to reach you. A stop or a freeze is a gap between readings of the clock, and the keys
typed in a freeze are those that count as such.

Of the path:
- Every group, at every scale, covers exactly the tiles that its own letter turns into by the
  replacement rule. Groups have no gaps or overlaps.
- The path never settles into a loop, of any length or from any point.
- After a shift up, any two taps go as far as three or four did before it.

Of a run, and of a practice too, apart from the tide, the lives and the opening of scales:
- The right key is the one that the rule gives. Unless the run is paused or over, you've only just
  stumbled, or you typed it in a freeze, it takes you over exactly one group and costs no life. A
  wrong key never moves you, and one stumble costs one life.
- The scale changes only at a boundary that both scales share. Shifting never moves you or the tide,
  and costs no life. A shift that's accepted waits only if there's no shared boundary where you
  stand, and takes effect at the first one. For a shift of one scale, that's one hop at most.
- Space's shift up is accepted exactly when the pace has opened the next scale, unless you're
  recovering from a stumble, a shift is already waiting, the run is paused or over, or you typed it
  in a freeze. A scale that has opened stays open.
- Each hop and its tiles count at the scale where it began, and each stumble counts once, where you
  stood. The distances at each scale add up to how far you went. Nothing changes any of them once
  the run is over.
- The pace rises with every tile, by the formula in NOTES.md. A hop gains the time that the pace
  takes to cover it, up to the greatest lead, and no hop brings the tide closer.
- While the game is paused, no hop, shift or passing time changes the run.
- A freeze leaves the run just as it was, and paused unless it's over. A gap of a second or less
  never pauses it.
- For the 0.6 seconds after a freeze, the tide waits. Whenever it began, keys typed in it can't cost
  you lead or a life, or replace your results. From your first hop on, they can't move you, change
  your scale or a waiting shift, or replace your run either. That they can't quit is only tested.
- However a run ends, nothing replaces its results until they've been up for 0.6 seconds. Then Enter
  or a digit does, unless you typed it in a freeze. That Q can't quit sooner is only tested.
- A stop of more than 0.2 seconds uses up none of the 0.6 seconds after a stumble, an ending or a
  freeze.

Of a practice:
- It begins at its scale's first boundary where a run would have that scale open, with a distance
  of 0. No scale is closed, and neither the tide nor a stumble can end it.
- It starts only from the results, or from the instructions before any hop or stumble.
- On the path, a digit changes nothing but your scale and the shift that's waiting. So it never ends
  or restarts the practice, counts as a hop or a stumble, or changes your streak or your time.
- A digit shifts you to its scale, now or at the first shared boundary, in place of any shift that's
  waiting. It doesn't shift in a run, in a pause, or from a stumble until the right key. Keys typed
  in a freeze are as above.
- A practice never changes your best, and the run after it begins just as the first one did.
- A hop adds one to your streak, a stumble ends it, and nothing else changes it. The most in a row is
  the longest that the streak has been.
- There's a working only in a practice, from a stumble until the right key. It begins with the letter
  of the top row's group, and each round is the one before it with the rule applied. Each marked
  letter comes from the marked one before it, and the last is the right key. Putting it on the
  screen, with its brackets, is only tested.

Of what you may see:
- At every scale, the letter of the larger group that you're in and your place in it give the right
  key by the rule. The letters that are worked out for that group are the rule's, and those past the
  fog are left out. Putting them on the screen is only tested.
- Each scale is allowed fewer tiles ahead than the one below, or needs more replacements to work
  them out, and never the reverse. That doesn't limit how many keys you can work out from the top
  row. That the screen shows just that much is only tested.

The proofs stop at the keyboard, the clock and the screen. So they don't say that a screen reaches
you, or that a key arrives in time. Nor do they rule out a panic. Overflow, which is far beyond any
run, and a clock that goes backward are checked at run time.

## What's only tested
- Which key does what, reading the clock, and what else pauses the game. One test reads the last line of
  each screen, and checks that every key there does what it says.
- That a real freeze shows as a gap on the clock. test/run.stet stops the built program, and
  types 5,000 keys meanwhile. A laptop's sleep, and a freeze that starts just as a key is pressed,
  are only simulated.
- That a waiting shift comes where the advice says. A test tries Space and each digit at every scale.
- That a run that you leave by a digit counts toward your best, just as if you had run again.
- A practice's speed. A test plays with stumbles, pauses and freezes, and compares the header and
  the results with a plain model.
- That the fog, the top row and the working on the screen are your own scale's after a digit. A test
  tries each digit from each scale.
- That keys are ignored while the terminal is too small.
- Everything that's drawn. Tests read the screen at every scale, and compare it with a plain model
  of the rule: the tiles ahead at each width from 64 to 80, how the rows line up, the line that
  spells out your group, the reminder of the rule, the advice and the results. Others check that a
  practice shows no tide, pace or lives, and nothing past a run's fog but the working. The game
  takes 78 columns at most, however wide the terminal is.
- The taps a second in the header. A test also taps a quarter faster and a quarter slower than that,
  to see that the tide agrees.
- That the screen is enough to play by. One test plays every scale from its text alone, and
  test/run.stet plays the built program for 832,040 tiles, in a run and in two practices. One of
  those shifts by digits.

Of the colors, only the highlight on the next key and the warning on the pace are tested.
