# Reviews

## 2027-01-09, at e24aab1
I found three bugs, all in when keys reach the game. I found none in the path, the shifts, the
counts or shifting by a digit. Each was seen in the built program, in a terminal of 64 by 19.
"The eight" is L S L L S L S L.

### Bugs, worst first
1. **A key that arrives together with Q throws away results that were never drawn.**
   - Input: Enter, the eight, then `kill -STOP` for 0.8 seconds. Meanwhile press Q, and 0.3 seconds
     later press Q again, as one does when nothing happens. Then `kill -CONT`.
   - Right answer: the results, with 8 tiles. Rule 7 in NOTES.md says that no key throws away results
     on a screen that I haven't had a chance to see, and it makes no exception for a short freeze.
     After a freeze of 1.5 seconds, the same keys do leave the results on the screen.
   - What it did: it quit, without ever sending the results to the terminal. With Enter or 3 as the
     second key, it began a new run or a practice instead. A practice's results are lost in the same
     way. It needs no freeze either: `qq` or `q3` in one write, as a slow link can deliver them, does
     the same.
2. **While the terminal takes no output, a key throws away results that were never drawn.**
   - Input: Enter, the eight, then stop the terminal's output with `tcflow(TCOOFF)`, or just stop
     reading it. After 8 seconds press Q, and then let the output go on.
   - Right answer: the results, by rule 7. The last screen that the player got says "Q end".
   - What it did: the tide ended the run unseen, and Q quit the program, which also forgets the best.
     The results never reached the terminal. Enter or 3 replaced them with a new run or a practice.
     In a practice, two Qs 0.7 seconds apart in such a stall quit without showing the results too.
3. **More than about 4,000 keys in one freeze can cost a life, or the results.** This is unlikely,
   since it takes a key that's held down for a couple of minutes.
   - Input: Enter, the eight, then `kill -STOP` for 1.5 seconds, in which Enter and 5,000 Ss are typed.
   - Right answer: distance 8 and five lives, by rule 9. With 4,000 Ss, that's what happens.
   - What it did: it came back with four lives. Likewise Q, 4,200 Ls and Q quit the program, against
     rule 7. And in a practice at scale 3 with no hop yet, 5,000 5s started a new one at scale 5,
     against rule 12.

### For the owner to decide
- Should a terminal that stops taking output pause the run? README.md counts only the game's own
  freezes. After a stall of 6 seconds, the picture came back on "The tide caught you".
- Is the wait after a digit acceptable? That's the open question in NOTES.md, and the wait is easy to
  meet. After 0, L, 9 it took 88 more hops to reach scale 9, though the ticket says "with one key".
  The advice doesn't say how far there is to go.

### Tried, with no fault
- 36 random practices of 150 keys each, with hops, stumbles, digits, Space and B, at 64, 70 and 78
  columns. After each key I compared the distance, streak, scale, fog, spelled-out group and working
  with a separate model, and at the end the results.
- Q Q in a freeze of 1.3 seconds, 1,500 times under load. The results stayed every time.
- Two freezes 5 to 100 ms apart, and a resize, Ctrl-L, Ctrl-Z, an arrow or a paste in a freeze.
- Ctrl-Z and `fg` in a shell, Ctrl-S, a hangup, and keys in a terminal that's too small.
- Digits of other scripts, function keys, Alt with a digit, pasted keys, and 20,000 digits in a row.
- A practice's speed across a pause and a freeze.
