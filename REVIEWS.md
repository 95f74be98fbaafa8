# Reviews
The owner has since settled every question below, and NOTES.md has the answers. The bugs are fixed,
except that a terminal that takes no output is now a limit, which README.md gives.

## 2027-01-09, at e24aab1
I found three bugs, all in when keys reach the game. I found none in the path, the shifts, the
counts or shifting by a digit. Each was seen in the built program, in a terminal of 64 by 19.
"The eight" is L S L L S L S L.

### Bugs, worst first
1. **A key that arrives together with Q throws away results that were never drawn.**
   - Input: Enter, the eight, then `kill -STOP` for 0.8 seconds. Meanwhile press Q, and 0.3 seconds
     later press Q again, as one does when nothing happens. Then `kill -CONT`.
   - Right answer: the results, with 8 tiles. Rule 7 in NOTES.md says that no key throws away results
     on a screen that I haven't had a chance to see, and it makes no exception for a short freeze.
     After a freeze of 1.5 seconds, the same keys do leave the results on the screen.
   - What it did: it quit, without ever sending the results to the terminal. With Enter or 3 as the
     second key, it began a new run or a practice instead. A practice's results are lost in the same
     way. It needs no freeze either: `qq` or `q3` in one write, as a slow link can deliver them, does
     the same.
2. **While the terminal takes no output, a key throws away results that were never drawn.**
   - Input: Enter, the eight, then stop the terminal's output with `tcflow(TCOOFF)`, or just stop
     reading it. After 8 seconds press Q, and then let the output go on.
   - Right answer: the results, by rule 7. The last screen that the player got says "Q end".
   - What it did: the tide ended the run unseen, and Q quit the program, which also forgets the best.
     The results never reached the terminal. Enter or 3 replaced them with a new run or a practice.
     In a practice, two Qs 0.7 seconds apart in such a stall quit without showing the results too.
3. **More than about 4,000 keys in one freeze can cost a life, or the results.** This is unlikely,
   since it takes a key that's held down for a couple of minutes.
   - Input: Enter, the eight, then `kill -STOP` for 1.5 seconds, in which Enter and 5,000 Ss are typed.
   - Right answer: distance 8 and five lives, by rule 9. With 4,000 Ss, that's what happens.
   - What it did: it came back with four lives. Likewise Q, 4,200 Ls and Q quit the program, against
     rule 7. And in a practice at scale 3 with no hop yet, 5,000 5s started a new one at scale 5,
     against rule 12.

### For the owner to decide
- Should a terminal that stops taking output pause the run? README.md counts only the game's own
  freezes. After a stall of 6 seconds, the picture came back on "The tide caught you".
- Is the wait after a digit acceptable? That's the open question in NOTES.md, and the wait is easy to
  meet. After 0, L, 9 it took 88 more hops to reach scale 9, though the ticket says "with one key".
  The advice doesn't say how far there is to go.

### Tried, with no fault
- 36 random practices of 150 keys each, with hops, stumbles, digits, Space and B, at 64, 70 and 78
  columns. After each key I compared the distance, streak, scale, fog, spelled-out group and working
  with a separate model, and at the end the results.
- Q Q in a freeze of 1.3 seconds, 1,500 times under load. The results stayed every time.
- Two freezes 5 to 100 ms apart, and a resize, Ctrl-L, Ctrl-Z, an arrow or a paste in a freeze.
- Ctrl-Z and `fg` in a shell, Ctrl-S, a hangup, and keys in a terminal that's too small.
- Digits of other scripts, function keys, Alt with a digit, pasted keys, and 20,000 digits in a row.
- A practice's speed across a pause and a freeze.

## 2027-01-09, a second look, at e969d2a
I looked where the review above didn't, and found three more bugs. The code hasn't changed since, so
its three are still open. Each of these was seen in the built program, in a terminal of 64 by 19.

### Bugs, worst first
1. **At scales 6 to 8, the advice can name the wrong place for a shift, and following it costs a
   life.**
   - Input: 7, S, L, Space. The screen says these two lines. Then play that group on, with S and L.

         L from scale 10, replaced 3 times:  L›? · · ·
         Shifting up at the end of this group.

   - Right answer: advice that says where the shift will come, which is after the next hop. "This
     group" can only be read as the one that's spelled out above it and drawn in the top row, which
     has four hops to go. No group of scale 8 is on the screen.
   - What it did: it shifted after the S, as rule 3 requires, but three hops before the place that it
     named. So the L was a stumble. In a run, the same lines at distance 2,474 and the same two keys
     cost a life. 6, Space gives the same advice with two hops to go. README.md also says "at the end
     of the group that you're in".
2. **Keys typed in the 0.6 seconds when they should be ignored count, if a freeze starts then.**
   - Input: Enter, the eight, and S, which is wrong. After 0.05 seconds, `kill -STOP` for 0.7 seconds.
     Press L at 0.1 and 0.2 seconds into the freeze, as a fast player's fingers would.
   - Right answer: distance 8 and four lives, as without the freeze. NOTES.md says that hops are
     ignored for 0.6 seconds after a stumble, and README.md that so short a freeze is ordinary time.
   - What it did: it took both keys, and came back at distance 9 with three lives.
   - Likewise, let the tide end a run, and 0.05 seconds later freeze for 0.8 or 1.5 seconds. A Q
     pressed 0.1 seconds into the freeze quits, and Enter or 3 replaces the results. Those were on the
     screen during the freeze. Without the freeze, that Q is ignored.
3. **If a freeze starts just as a key arrives, the keys typed in it can quit or cost a life.** This is
   rare, since the window is about 0.1 ms for each key. It may be the one lost Q Q of issue 12.
   - Input: Enter, the eight, L, and SIGSTOP at a random time within 0.2 ms of writing that L. Write
     Q Q after at least 0.4 seconds, and send SIGCONT at least a second after that.
   - Right answer: the results, by rule 7. The frozen screen showed the path and "Q end".
   - What it did: it quit in 22 of 200 trials. With Enter and S in place of Q Q, it came back at
     distance 8 with four lives in 31 of 200, against rule 9. A Q just before the stop and another in
     the freeze can quit too, though the frozen screen still shows the path.

### For the owner to decide
- Should a freeze of a second or less be able to end a run? After the eight I stood for 4.2 seconds,
  and then froze the game for 0.9. Hops or a P pressed 0.1 seconds into that were in time, but it
  came back on "The tide caught you". README.md calls such a freeze ordinary time.
- Should holding Q down quit? Its first repeat leaves the results and forgets the best. I sent it
  after half a second.
- Should the 0.6 seconds after a stumble run out during a pause? They don't. Stumble, P, wait three
  seconds and press Enter, and the right key is still ignored a quarter of a second later.

### Tried, with no fault
- 72 random runs in 18 sittings, up to scale 9, with stumbles, shifts, digits, pauses, resizes and
  practices between runs. After each step I compared the distance, lives, pace, open scales and
  waiting shift with a separate model, and at the end the results and the best.
- In a shell under tmux: `kill -STOP` or `kill -TSTP` and then `fg`, `bg`, starting with `&`, and a
  resize while suspended. SIGHUP, SIGINT, SIGQUIT and SIGTERM each put the terminal back.
- 1,000 freezes with no key near the stop, half of them aimed at the start of a frame.
- Terminals from 0 by 0 to 1,000 by 500, other values of TERM, NO_COLOR, and redirected input or
  output. Memory stayed under 3 MB in a practice left alone for 160 seconds.
- A stray Esc, Alt keys that begin an escape sequence, a byte that isn't UTF-8, the keypad's Enter,
  and CR LF.
