# The Path That Never Repeats

A game for the terminal. Replace each long tile with a long and a short, and each short with a long,
and you get a path that never settles into a loop. Hop it with two keys, ahead of a tide that keeps
speeding up. When your fingers can't keep up, shift up, and one tap hops a whole group. The groups
follow the same rule, but you see less of what's coming.

    scale 3  ── L ─╮╭── S ─╮╭──── L ────╮╭──── L ────╮

                                 o
             ~≈                 /Λ\
             ≈≈~───╮╭──────╮╭──────╮╭───╮╭──────╮╭───╮░░░░░░░░░░
    scale 2  ≈~│ S ││  L   ││  L   ││ S ││  L   ││ S │░░░░░░░░░░
             ~≈≈───╯╰──────╯╰──────╯╰───╯╰──────╯╰───╯░░░░░░░░░░
    scale 1  ≈≈╰─L─╯╰─L─╯╰S╯╰─L─╯╰S╯╰─L─╯╰─L─╯╰S╯╰─L─╯
    scale 0  ≈~≈━╸━╸━━╸━╸━━╸━━╸━╸━━╸━━╸━╸━━╸━╸━━╸━━╸━╸

## Running it
It needs a UTF-8 terminal of at least 64 by 19, and it saves nothing.

    stet build
    tmp/main

| Key | What it does |
|-|-|
| L, S | Hops a long or a short tile |
| Space or ↑ | Shifts up, now or at the end of the group that you're in |
| B or ↓ | Shifts down, or takes back a shift that's waiting |
| P | Pauses, and shows the instructions |
| Enter | Starts, carries on, or runs again |
| Q | Ends the run and shows your distance at each scale, or quits if you aren't in one |

A run ends when the tide catches you, or at your fifth stumble. You see six tiles ahead at scale 0,
and one at scale 4. From scale 5 you see none, and work them out from the group in the top row. That
takes one replacement at scale 5, and five at scale 9.

## What's proved
- Every group, at every scale, covers exactly the tiles that its own letter turns into by the
  replacement rule. Groups have no gaps or overlaps.
- The path never settles into a loop, of any length or from any point.
- The right key is the one that the rule gives. Unless the run is over or you've only just stumbled,
  it takes you over exactly one group and costs no life. A wrong key never moves you.
- The scale changes only at a boundary that both scales share, and shifting never moves you. A shift
  that's accepted waits for one hop at most, and only if there's no shared boundary where you stand.
- Each hop counts at the scale where it began, and the distances at each scale add up to the total.
- The pace rises with every tile, and no hop brings the tide closer.

These are about the rules of a run. Overflow is checked at run time, and is far beyond any run.

## What's only tested
The keyboard, the clock, pausing and everything that's drawn, including the results. So are when a
scale opens, that each shift up slows the tapping and hides more, and that the screen always shows
enough to work out the next key. One test plays every scale from the text on the screen alone, and
test/run.stet plays the built program for 832,040 tiles.
