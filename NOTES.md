# Notes

## Rules that must always hold
These hold in a practice as well as in a run.

1. The right key always follows from the replacement rule. It's never random, and the order never
   settles into a loop.
2. Every group covers exactly the tiles beneath it, without gaps or overlaps.
3. My shift takes effect only at a boundary that both scales share, and at the first such boundary.
   If it has to wait, that's exactly where the advice says that it will come. It never moves me.
4. The right key takes me over exactly one tile and never costs a life. A wrong key never moves me.
5. My distances at each scale add up to the distance that I really went.
6. Each shift up slows the tapping and hides more, in a terminal of any size that the game accepts.
   That means fewer keys shown ahead or, from scale 5, more replacements to do. But one row of groups
   always stays in view, and the screen always shows enough to work out the next key.
7. No key, digits included, throws away a run, a practice or its results on a screen that I haven't
   had a chance to see. So however one ends, its results stay up for 0.6 seconds in which the game
   is running, whatever I press but Ctrl-C or Ctrl-Z. A screen counts as shown once it's drawn.
8. A freeze costs me nothing: no lead, no life, no distance and no waiting shift. Whenever it began,
   the keys typed in it never cost me lead, a life or my results.
9. On every screen, each key that the last line names does what that line says, whenever the game
   takes that key. Keys typed in a freeze have their own rules, below.
10. Practice never changes my best, or how a later run plays.
11. The working is true: each round is the one before it with the rule applied, each bracketed letter
    comes from the bracketed one before it, and the last is the right key.
12. A digit on the path never ends or restarts my practice, and never counts as a hop or a stumble.
    After it, the fog, the top row and the working are those of the scale that I'm at.

## Other rules
These are the ones that neither SPEC.md nor README.md gives.

### The pace and the tide
- Distance counts the tiles of scale 0, and a long and a short each count as one.
- The pace depends on the distance and not on the time. It's 70 + 8√distance + distance tiles a
  minute. It goes on rising at scale 9, which is the last, so that every run ends.
- The greatest lead is 5 seconds. The gap between the tide and the player shows the lead, and isn't
  a distance along the path.
- The tide waits for the first hop, and from a stumble until the right key.

### Stumbles and shifts
- A stumble shows the tile that was missed. Until the right key, shifts are ignored, more wrong keys
  cost nothing, and the advice is about the stumble. Its 0.6 seconds don't run out during a pause.
- A scale opens when the pace would cover 50 of its long groups in a minute.
- While a shift of one scale waits, the advice is "Shifting up after your next hop."

### Pauses and small terminals
- Ctrl-Z pauses the run, and so does a terminal that's too small. A pause hides the path.
- The results' 0.6 seconds don't run out while the terminal is too small.
- A terminal of fewer than 74 columns shows less of the path behind the player, and never less ahead.
  So the tide's warning is coarser there, at about 0.7 seconds a column in a terminal of 64. Just
  after a hop, the furthest tile may still be sliding in from the edge.

### Freezes
- A freeze is measured from the last frame or key before it, which can add up to 33 ms. Coming back
  from over a second away by Ctrl-Z ends a freeze too.
- Results stay on the screen through a freeze. A run with no hop yet comes back on the instructions,
  as after P.
- What the keys typed in a freeze do depends on where it began:

  | Where it began | What they do |
  |-|-|
  | On the path, even before the first hop, or in a pause without "Q quit" | Enter and P act as in a pause, and Q ends the run. Hops, shifts and digits do nothing, even after an Enter, and nor does any key behind that Q |
  | On the results, however long they've been up | Nothing |
  | On instructions with "Q quit" | Hops do nothing. The other keys act as usual, shifts included, until they've started a run or a practice and then paused or ended it. The rest then act as if the freeze had begun on the path |

### The results and the best run
- The bars show the tiles at each scale. A stumble there is what would cost a life in a run.
- Holding Q down quits in the end.
- The results compare a run with the best one since the program started, and a tie isn't a new best.
  A run that's ended before any hop or stumble leaves the best as it was, even if there's none yet.

### Practice
- Wherever the last line says "Q quit", it also says "0-9 practice". That includes a practice that's
  paused before any hop or stumble, where a digit starts another and Enter goes back to it.
- A practice's screens don't mention the tide, the pace or lives, not even its pause.
- A digit's shift up doesn't stop at the scales between. The digit of the player's own scale takes
  back a shift that's waiting, as B does.
- While a shift of more than one scale waits, the advice names that scale. It doesn't say how far off
  the boundary is, since that's past the fog. From scale 0 to scale 9, it can be 88 hops.
- The results name the scale that started the practice, give the most hops in a row, and say nothing
  of the best. Enter there starts an ordinary run.
- Speed is the number of hops after the first, divided by the time from the first hop to the last.
  If that time is under a second, speed is left out. Time spent stumbling counts. No pause does,
  however short, and nor does a freeze. Time after an Enter counts even within 0.6 seconds of a
  freeze, though hops don't.
