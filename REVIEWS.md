# Reviews
The three bugs in the reviews at e4ffe83 and fa852d8 have since been fixed.

## 2027-01-08, at e4ffe83
One small bug, in how help is counted. Each case starts the program anew, and the spaces aren't
pressed.

### Bug: a catch's replay shakes off a hint taken in that same race, and earns the star
- **Input.** Garden 1, `j k k k j l j l l l k k`: caught in 12. `u u u u u u a`: "Hint: vote →. Catch
  on step 10." Esc, `p`, ↓, Enter: the same moment again, with the same six votes. `l l l k`, Esc.
- **Right answer.** "That took 10 steps with help", and "12 (10)" in the list. That's what it gives
  if I come back by Enter alone, without `p`, ↓. README.md and the rules page say that a race is
  helped "until you start afresh". NOTES.md says that after help that follows a catch "the next one
  is helped", and that playing on from a best "isn't starting afresh" and "carries on that catch's
  race, with any help that it had".
- **What it did.** "That took 10 steps, and par is 10.", and "10 *". The unhelped 12 is replaced.
- **A better vote does it too.** After the same catch, `u p` ↓ `a`: "Better: vote →." `p`, Esc, `p`, ↓,
  Enter, `l l l k`, Esc: "10 *". Without the `u`, the same keys give "12 (10)".

It's small, since `n` and the same votes earn the star anyway. NOTES.md's last rule lists two ways
for playing on to be helped, and this is neither. If the owner wants just those two, it's the
sentences quoted above that are wrong.

### For the owner to decide
README.md or NOTES.md tells of each of these. I tried them, and none asks first or can be undone.
- Enter in a best's replay drops the race that waits, even in another garden. The replay's screen
  only says "vote again", and doesn't show that a race waits.
- Alt-p in a garden that has a best opens that replay, so Enter then drops the race. After Alt and
  most other letters, Enter returns to it. Alt-n in a race's replay drops it at once.
- A race's replay opens at step 1, so `p` and a quick Enter forget every vote.
- `q`, which is next to `a`, quits at once, and every best and its replay go with it.

### What I tried, with nothing else found
- About 98,000 random keys on the built program, with some 3,000 catches, 670 better votes and 560
  plays on from a best. Each screen was checked against a separate model with its own full search:
  the garden, votes, tricks, daylight, hints, wrong turns, replays, bests and "waiting". It also
  found the same eight pars. It counted help by NOTES.md's last rule, so it shares the bug above.
- The slowest of those keys took 0.24 s, for garden 7's first vote, with three games running.
- The replay's pace, and a replay with a key held down, behind the rules, and resized from 0 by 0
  to 500 by 200. The list's longest line, "12 (10) waiting", fits.
- Alt, Ctrl, Shift, function and keypad keys, a paste, the mouse, and a byte that isn't UTF-8.
- Ctrl-Z and `fg`, four signals that end it, a terminal that hangs up, and no terminal.

### What README.md calls proved
I read each rule against its claims, reworded the hard ones, and corrected these:
- Playing on from a best was "helped exactly if that best's race was", which the bug belies. The
  claims only count help from before the catch, and a better vote in a replay of the whole catch.
- Enter in a replay is proved only if the replay still has the steps of its race or best. That it
  does is only tested.
- The claims on hints, better votes, help and the record are mostly of a race or a replay. Their
  callers claim less: an `App.ask` that gave no hint, or an `App.vote` that forgot help, could pass.

## 2027-01-08, second review, at fa852d8
Two small bugs, and neither loses anything. The code hasn't changed, so the bug above is still open.
Each case starts the program anew, and the spaces aren't pressed.

### Bug: a refused block says that a head sees nothing, while the screen shows what it sees
- **Input.** Garden 5, `l l r r`: a roar is aimed at the peacock below. The panel says "Goat ↓, a
  daisy, 6 away", and Goat's gaze is drawn to that daisy. Now `g`.
- **Right answer.** A refusal whose reason agrees with the screen. Refusing is right, since the block
  would take the roar's place, and only the roar uncovers the daisy. But the player has to be able to
  trust what a head is said to see, which SPEC.md builds the game on.
- **What it did.** "That head sees nothing worth hiding.", with the daisy and the gaze still shown.
  That replaces the line about the roar, which stays ready, and the next vote pays for it.
- Garden 6, `r l l k r s`, does it for Serpent and "a hot stone, 2 away". My model finds 30 such
  cases, in gardens 4, 5 and 6.

### Bug: a better vote for a best's very steps is forgotten, if they were repeated with help
- **Input.** Garden 1, `j k k k j l j l l l k k`: caught in 12. `n a`, and the same twelve votes.
  `p` ↓ `a`: "Replay 7 of 12." and "Better: vote →." Esc, Esc, `p`, ↓, Enter, `l l l k`, Esc.
- **Right answer.** "That took 10 steps with help", as it says if `n a` is just `n`. NOTES.md's last
  rule makes playing on helped "if `a` has ever shown a better vote in a replay of those same steps,
  from the list or from the catch screen".
- **What it did.** "That took 10 steps, and par is 10.", and "10 *". So asking for one more hint
  turned a helped catch into a star.

It's akin to the first review's bug, and as small, but here NOTES.md's last rule is broken too.

### For the owner to decide
- NOTES.md says that `a` in a best's replay isn't help for the race that waits. That holds even when
  the race waits at that very vote. Garden 1, `j k k k j l j l l l k k`, Esc, `p`, ↓, Enter, Esc, `p`, ↓,
  `a`, Esc, Enter, `l l l k` follows the better vote, and earns "10 *". The rules page just says
  "Once a has shown you anything, the race is helped".

### What I tried, with nothing else found
The first review played at random, so I listed all 304,538 positions of the eight gardens with a
separate model, and took cases from that list to the built program.
- The hint in each of the 1,739 positions that can still be won: its trick, vote and step.
- The 16 votes and hints that have the most to search, by the model's count. The slowest took 0.16 s.
- 3,519 screens, one for each mix of heading, gazes, trick, and what's under the tail. I checked each
  character in the garden, the two heads' words and the forecasts, and that no ink matches its
  background.
- Ten values of TERM, none at all, NO_COLOR and a C locale. With 16 colors, as under TERM=xterm or
  screen, a hedge's pattern is green on green, so it's a plain green block. Nothing else vanished.
- Arrows cut in two on the way, or sent 4,000 in a burst, and Esc with another key right behind it.
  An arrow that's cut for 80 ms counts as Esc, and the race waits in the list. At 40 ms it's a vote.
- 3,000 catches with undo and replay in one run: memory stays at 3.5 MB, and idling takes no CPU.
- All eight gardens at par in a row, to "All caught!", and `--help` and bad arguments.
