# Notes

## Open questions
- Should a key typed in a freeze be able to leave results that had already been up for 0.6 seconds?
  Rule 16 says "whenever the freeze began", so for now it can't, and has to be pressed again.

## Rules that must always hold
These hold in a practice as well as in a run.

1. The right key always follows from the replacement rule. It's never random, and the order never
   settles into a loop.
2. Every group covers exactly the tiles beneath it, without gaps or overlaps.
3. My shift takes effect only at a boundary that both scales share, and at the first such boundary.
   It never moves me.
4. The right key takes me over exactly one tile and never costs a life. A wrong key never moves me.
5. My distances at each scale add up to the distance that I really went.
6. Each shift up slows the tapping and hides more, in a terminal of any size that the game accepts.
   But one row of groups always stays in view, and the screen always shows enough to work out the
   next key.
7. No key, digits included, throws away a run, a practice or its results on a screen that I haven't
   had a chance to see. A screen counts as shown once the game has drawn it, even if the terminal
   has stopped taking output.
8. On every screen, each key that the last line names does what that line says, whenever the game
   takes that key. Keys that count as typed in a freeze have their own rules, below.
9. A freeze of more than a second costs me nothing: no lead, no life, no distance and no waiting
   shift.
10. Practice never changes my best, or how a later run plays.
11. The working is true: each round is the one before it with the rule applied, each bracketed letter
    comes from the bracketed one before it, and the last is the right key.
12. A digit on the path never ends or restarts my practice, and never counts as a hop or a stumble.
13. After a digit, the fog, the top row and the working are those of the scale that I'm at.
14. A waiting shift comes exactly where the advice says that it will.
15. However a run or a practice ends, its results stay up for 0.6 seconds in which the game is
    running, whatever I press but Ctrl-C or Ctrl-Z.
16. Keys typed in a freeze never cost me lead, a life or my results, whenever the freeze began.

## Other rules
- Distance counts the tiles of scale 0, and a long and a short each count as one.
- There are ten scales, 0 to 9. The pace goes on rising at the last one, so that every run ends.
- "Hiding more" means fewer keys shown ahead or, from scale 5, more replacements to do. It doesn't
  limit how many keys the player can work out, since that's the skill that the game rewards.
- A peek by B and Space costs only its two taps.
- The pace depends on the distance and not on the time. It's 70 + 8√distance + distance tiles a
  minute.
- A hop gains the time that the pace takes to cover its tiles, up to a lead of 5 seconds. The gap
  between the tide and the player shows that lead, and isn't a distance along the path.
- The tide waits for the first hop, during a pause, and from a stumble until the right key.
- A stumble shows the tile that was missed. Hops are ignored for 0.6 seconds, and shifts until the
  right key. More wrong keys before then cost nothing. The 0.6 seconds don't run out during a pause.
- A scale opens when the pace would cover 50 of its long groups in a minute. A shift to a closed
  scale is ignored, and so is Space while a shift is waiting.
- While a shift of one scale waits, the advice is "Shifting up after your next hop." From a stumble
  until the right key, the advice is about the stumble instead.
- Ctrl-Z pauses the run, and so does a terminal that's too small. A pause hides the path. A
  terminal that stops taking output doesn't pause the game, which can't always tell.
- A freeze is measured from the last frame or key before it, which can add up to 33 ms. Results stay
  on the screen through it. A run with no hop yet comes back on the instructions, as after P.
- Keys that arrive within 0.6 seconds of a freeze's end count as typed in it, and the tide waits for
  that long, even after an Enter. Coming back from over a second away by Ctrl-Z ends a freeze too.
- Of the keys typed in a freeze that began during a run, Enter and P act as they do in a pause. Hops,
  shifts and digits do nothing, even after an Enter. Q ends the run, even before the first hop, and a
  Q or an Enter behind it does nothing, because of rule 7.
- Keys typed in a freeze that began on the results do nothing, because of rule 16.
- Keys typed in a freeze that began on instructions with "Q quit" act as usual, but for hops, which
  do nothing. Once they've started a run or a practice and then paused or ended it, the rest act as
  if the freeze had begun during it, because of rule 7.
- Every key but Ctrl-C and Ctrl-Z is ignored while the terminal is too small, and for 0.6 seconds
  after a run or a practice ends, by Q too. Those don't run out while the terminal is too small.
  Holding Q down quits in the end.
- A stop of more than 0.2 seconds, as by `kill -STOP`, uses up none of the 0.6 seconds after a
  stumble, an ending or a freeze. A stop of a second or less is ordinary time for the tide.
- A terminal of fewer than 74 columns shows less of the path behind the player, and never less ahead.
  So the tide's warning is coarser there, at about 0.7 seconds a column in a terminal of 64. Just
  after a hop, the furthest tile may still be sliding in from the edge.
- The results compare a run with the best one since the program started. A run that's ended before
  any hop or stumble leaves the best as it was, even if there's none yet. A run that's left by a
  digit counts just as one that's left by Enter.
- The results give the tiles, hops and stumbles at each scale and in total, and the bars show the
  tiles. A hop counts at the scale where it began, and a stumble where the player stood. A stumble
  is what would cost a life in a run.

## Other rules of practice
- Wherever the last line says "Q quit", it also says "0-9 practice", and a digit starts a practice at
  that scale.
- On the path in a practice, a digit shifts to that scale: down at once, and up at the first boundary
  of that scale, with no stop at the scales between. The distance, the streak, the counts and the
  time for the speed all carry on. Digits do nothing during a run.
- A digit replaces any shift that's waiting, so the digit of the player's own scale takes one back,
  as B does. While a shift of more than one scale waits, the advice names that scale. It doesn't say
  how far off the boundary is, since that's past the fog. From scale 0 to scale 9, it can be 88 hops.
- A digit doesn't shift from a stumble until the right key, in a pause, in a freeze or while the
  terminal is too small, just as Space and B don't. Like them, it does shift in a freeze that began
  on instructions with "Q quit", once an earlier key has put the player on the path.
- A practice begins at its scale's first boundary at or after the distance where that scale opens in
  a run. Its distance counts from 0, and holds only the tiles that are hopped.
- It has no tide, pace or lives, and its screens don't mention them, not even its pause. All ten
  scales are open. Hops, shifts, the fog, pauses, freezes and ignored keys are otherwise as in a run.
- Only Q ends it. But as with a run, a pause before any hop or stumble says "Q quit", so a digit
  there starts another practice. Enter goes back to the one that was paused.
- "In a row" counts the hops since the last stumble, or since the start. The right key after a
  stumble is the first of them. Shifts and pauses don't break the streak.
- The working shows from a stumble until the right key. It's all that a practice shows beyond a run's
  fog, and a run never shows it.
- The results name the scale that started it, give the most hops in a row and the speed, and say
  nothing of the best. Enter there starts an ordinary run.
- Speed is the number of hops after the first, divided by the time from the first hop to the last.
  Time spent stumbling counts. No pause does, however short, and nor does a freeze of over a second.
  If that time is under a second, speed is left out. Time after an Enter counts even within 0.6
  seconds of a freeze, though hops don't.
