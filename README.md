# Outvoted by Your Heads
A terminal game. You are the lion's head of a chimera that's chasing its own runaway tail through a
palace garden, and all three heads vote on every step.

The goat votes for flowers and the serpent for warm stones, and you see their votes before you cast
yours. Side with one of them, or first change their minds with a block or a roar. Catch the tail
before sunset in each of eight gardens, and watch the replay to see who outvoted whom.

## Playing
It needs a UTF-8 terminal of at least 80 columns by 24 rows.

    stet build
    tmp/main

| Key | In a garden | In the replay |
|-|-|-|
| Arrows, or `h` `j` `k` `l` | Vote | ← → step, and ↑ ↓ jump between wrong turns |
| `g`, `s` | Block the goat's or the serpent's view. Again to cancel | |
| `r` | Aim a roar. Again for the next target, and then to cancel | |
| `p` | Watch the replay | Go back |
| Space | | Play or stop |
| Enter | Go on after a catch, or try again after sunset | Play on from just before this vote |
| `n` | Start the garden again | |
| Esc | Give up, and choose a garden | Go back |

`?` shows the rules, and `q` quits.

## What's proved
- Two matching votes decide the step, and a three-way split keeps the body going straight, unless
  something solid stops it.
- A head that can see anything it wants votes toward the most tempting such thing. It's never
  tempted through a hedge, a peacock or the mane.
- The votes that are cast and recorded are the heads' intentions from just before the vote.
- A block hides what that head wanted most, and doesn't sway the other. A roar removes one thing at
  most, and never a hedge.
- Trying a trick is free. A vote pays for the one trick that's ready, and costs one step of daylight.
  After the catch or sunset, a vote changes nothing.
- The head that's counted as outvoted is the one that voted alone. Every step that bumped or went
  against the lion counts as a wrong turn, unless it caught the tail.

## What's only tested
- Every garden can be won, its par is the quickest win, and all but the first need a trick. The
  tests search every way to play.
- Which spot lies in a direction, what stops a step, and when a trick is allowed.
- How ties are settled, how a head votes when it sees nothing, which thing a roar hits, how the tail
  flees, and which steps led away from it.
- All the keys and drawing, including that the screen shows the real intentions, and that the
  replay shows the record and rewinds to it.

Indexes and arithmetic that the compiler can't prove safe are checked at run time.
