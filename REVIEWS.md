# Reviews

## 2027-01-08, at e4ffe83
One small bug, in how help is counted. Each case starts the program anew, and the spaces aren't
pressed.

### Bug: a catch's replay shakes off a hint taken in that same race, and earns the star
- **Input.** Garden 1, `j k k k j l j l l l k k`: caught in 12. `u u u u u u a`: "Hint: vote →. Catch
  on step 10." Esc, `p`, ↓, Enter: the same moment again, with the same six votes. `l l l k`, Esc.
- **Right answer.** "That took 10 steps with help", and "12 (10)" in the list. That's what it gives
  if I come back by Enter alone, without `p`, ↓. README.md and the rules page say that a race is
  helped "until you start afresh". NOTES.md says that after help that follows a catch "the next one
  is helped", and that playing on from a best "isn't starting afresh" and "carries on that catch's
  race, with any help that it had".
- **What it did.** "That took 10 steps, and par is 10.", and "10 *". The unhelped 12 is replaced.
- **A better vote does it too.** After the same catch, `u p` ↓ `a`: "Better: vote →." `p`, Esc, `p`, ↓,
  Enter, `l l l k`, Esc: "10 *". Without the `u`, the same keys give "12 (10)".

It's small, since `n` and the same votes earn the star anyway. NOTES.md's last rule lists two ways
for playing on to be helped, and this is neither. If the owner wants just those two, it's the
sentences quoted above that are wrong.

### For the owner to decide
README.md or NOTES.md tells of each of these. I tried them, and none asks first or can be undone.
- Enter in a best's replay drops the race that waits, even in another garden. The replay's screen
  only says "vote again", and doesn't show that a race waits.
- Alt-p in a garden that has a best opens that replay, so Enter then drops the race. After Alt and
  most other letters, Enter returns to it. Alt-n in a race's replay drops it at once.
- A race's replay opens at step 1, so `p` and a quick Enter forget every vote.
- `q`, which is next to `a`, quits at once, and every best and its replay go with it.

### What I tried, with nothing else found
- About 98,000 random keys on the built program, with some 3,000 catches, 670 better votes and 560
  plays on from a best. Each screen was checked against a separate model with its own full search:
  the garden, votes, tricks, daylight, hints, wrong turns, replays, bests and "waiting". It also
  found the same eight pars. It counted help by NOTES.md's last rule, so it shares the bug above.
- The slowest of those keys took 0.24 s, for garden 7's first vote, with three games running.
- The replay's pace, and a replay with a key held down, behind the rules, and resized from 0 by 0
  to 500 by 200. The list's longest line, "12 (10) waiting", fits.
- Alt, Ctrl, Shift, function and keypad keys, a paste, the mouse, and a byte that isn't UTF-8.
- Ctrl-Z and `fg`, four signals that end it, a terminal that hangs up, and no terminal.

### What README.md calls proved
I read each rule against its claims, reworded the hard ones, and corrected these:
- Playing on from a best was "helped exactly if that best's race was", which the bug belies. The
  claims only count help from before the catch, and a better vote in a replay of the whole catch.
- Enter in a replay is proved only if the replay still has the steps of its race or best. That it
  does is only tested.
- The claims on hints, better votes, help and the record are mostly of a race or a replay. Their
  callers claim less: an `App.ask` that gave no hint, or an `App.vote` that forgot help, could pass.
