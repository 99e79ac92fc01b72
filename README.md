# Outvoted by Your Heads
This is a puzzle game for the terminal. You are the lion's head of a chimera that's chasing its own
runaway tail through a palace garden, and all three heads vote on every step. To catch the tail
before sunset in each of eight gardens, you have to get the other two heads to vote your way.

## Building it
You need Stet, and a UTF-8 terminal of at least 80 columns by 24 rows. In this folder, these two
commands build the game and start it:

    stet build
    tmp/main

## How to play
Two matching votes decide a step. A three-way split keeps the body going straight, even if it then
bumps into a hedge and wastes the step.

Goat votes for flowers and Serpent for warm stones, and you see their votes before you cast yours.
Each looks along the four straight lines from the chimera, as far as a hedge or a peacock. A rose
beats a daisy and a hot stone beats a warm one, at any distance. Between equals, the nearer wins.

You can side with one of them, or first change their minds with one of two tricks. Each garden sets
how many you have, and you only pay for one when you vote.

- A **block** covers a head's view for one vote, in the whole direction of what it wants most.
- A **roar** removes the nearest peacock, flower or stone in a straight line, for good. It carries
  any distance, but not through a hedge.

The tail tries to hop away after every second vote, and you catch it by stepping on it. A garden's
**par** is the fewest steps that can do that. The sun sets four votes after par, and a catch on the
last vote counts. The replay shows who outvoted whom, and marks your **wrong turns**, which are the
votes that put off the quickest catch or lost the race.

The game starts at the list of gardens, which are all open. There ↑ and ↓ choose one, Enter plays
it, and `p` replays your best catch. On any screen, `?` shows the rules, where ← and → turn the page,
and `q` quits.

| Key | In a garden | In the replay |
|-|-|-|
| Arrows, or `h` `j` `k` `l` | Vote | ← → step, and ↑ ↓ jump between wrong turns |
| `g`, `s` | Block Goat's or Serpent's view. Press it again to cancel | |
| `r` | Aim a roar. Press it again for the next target, and then to cancel | |
| `a` | Ask for a hint | On a wrong turn, show a better vote |
| `u` | Take back the last vote, even after sunset or a catch | |
| `p` | Watch the replay | Go back |
| Space | | Play or stop |
| Enter | Go on after a catch, or try again after sunset | Play on from just before this vote |
| `n` | Start the garden again | |
| Esc | Show the list of gardens | Go back |

## A first catch
Start `tmp/main`, and press Enter to open "1. The Kitchen Garden". The chimera is the `G L S` on the
left, and its tail is the `~~~~§` at the bottom. Beside the garden, "Goat ↓" wants a daisy and
"Serpent →" wants a warm stone, so your vote decides between them. Now press these keys in turn.

| Press | The screen then says |
|-|-|
| ↓ | Lion and Goat outvoted Serpent: ↓ |
| ↓ → → | All three agreed: → |
| ↓ ↓ | Lion and Serpent outvoted Goat: ↓ |
| → → → | All three agreed: → |
| ↑ | Caught it! All three heads take the credit. |

The next line says "That took 10 steps, and par is 10." Press Esc, and the list shows your best as
"10 *", with a star for making par. To leave, press `q` and then `y`.

## The fine points
**Hints.** A hint names a trick and a vote that begin the quickest catch, and the step of that catch.
It gets the trick ready, but you may still choose otherwise. If no catch is left, `a` names the vote
that lost the race, and `a` again goes back to just before it.

**Bests.** Each garden keeps your quickest catch without help, and your quickest with it. The list
shows the helped one in brackets, as in "16 (14)", if it's quicker or is the only one. Only an
unhelped par earns the star.

In the list, `p` replays the quicker of the two, so for "16 (14)" it's the one of 14 steps. Esc or
`p` returns to that garden's line, and Enter plays on from just before the vote that's shown. That
replay stays whole until you set a new best there, or quit.

**Help.** Once `a` has shown you anything in a race or its replay, that race is helped until you
start afresh, as `n` and Enter after sunset do. `u` isn't help. Help that comes after a catch doesn't
change how that catch is shown or listed, but the race's next catch is helped.

Playing on from a best isn't starting afresh, even at its first step. It's helped exactly if that
catch was, or if `a` has shown anything in that garden since, in any race or replay. A later catch
that only equals the best doesn't clear that help.

**The race that waits.** A race that you leave with a vote on record and no catch is marked "waiting"
in the list, even after sunset, and Enter on its garden returns to it. Any other race starts afresh,
even if it had a trick ready or a hint shown.

It waits until you start another garden, play on from a best or quit. Meanwhile every best's replay
warns of it, as in "Enter drops the race waiting in garden 5." Enter does that even if the best is in
the same garden. Even there, `a` in a best's replay isn't help for the race that waits.

**Quitting.** Bests aren't saved, so once you have one, with help or without, `q` asks first: "Quit
and lose your bests?" `y` quits, and `n` or Esc stays. Until you answer, other keys do nothing and a
replay waits. In a terminal that's too small, the game waits and `q` quits at once. Ctrl-C always
quits at once.

**Alt.** Alt and a letter can't be told from Esc and that letter, so the game reads them as those two
keys. In a garden that shows the list, where your race waits. But the letter still counts, so Alt-q
quits or asks to, and Alt-p replays that garden's best. Where Esc leads back to a garden, as it can
from a replay, the rules or the question on `q`, Alt-n starts that garden again. Alt-a and Alt-u
reach it too.

## What's proved
The proofs are about the game's state. The keys and all that's drawn are only tested. The rules of
play hold in any garden of 11 by 7 spots, and not just the eight in the game.

- **The vote.** Two matching votes decide the step, and a three-way split keeps the body going
  straight. It moves one spot that way, unless a hedge, a peacock or the wall stops it. The head
  that's counted as outvoted is the one that voted alone.
- **The heads.** Goat and Serpent each vote toward the most tempting thing that they can see, with or
  without a trick. Neither is tempted through a hedge, a peacock or a block, or by what's being
  roared away. A tie goes straight on, then to the head's own side (left for Goat, right for
  Serpent), and last of all back. A head that sees nothing takes the first open way in that order.
- **Tricks.** A trick is allowed exactly when the chase is on, the lion has one left, and it has
  something to work on. A block hides the direction of what that head wanted most, and doesn't sway
  the other. A roar removes just the nearest thing in its line, and never a hedge or what's behind
  one. Aiming goes through every roar that's allowed, and then cancels. Trying a trick is free, and
  a vote pays for the one that's ready.
- **A refused block** is never put down to a head seeing nothing while that head is tempted. It's put
  down to the roar exactly when the chase is on, a block is left, and the head is tempted with the
  roar that's ready but not without it.
- **The garden** loses what's roared at and what's stepped on, and nothing else.
- **The tail** hops only after every second vote, by one spot, and never once it's stepped on. It
  takes the first of north, east, south and west that lengthens the shortest walk to it, or stays
  put if none does. It never lands on a hedge, a peacock or the chimera.
- **Sunset** comes four votes after par. After the catch or sunset, a vote changes nothing in the
  race.
- **The record** has every vote, with the heads' intentions from just before it and what came of it,
  and no gaps. Going back to a step gives back the garden, tail, daylight and tricks of that moment.
- **A wrong turn** is exactly a vote that, with its trick, put off the quickest catch or left no catch
  before sunset. Its cost is the number of steps by which it put the catch off. A playing replay
  pauses when it comes to one, and a jump skips none.
- **The wrong turns add up,** in any garden that can be won. The quickest win has none, and in a
  slower win their costs add up to the extra steps. A race that ends at sunset has exactly one vote
  that lost it, and no wrong turn after that.
- **A race waits** exactly when it has a vote on record and no catch. Showing the list, moving
  through it and opening that garden again change nothing in the race. Opening any other garden
  starts afresh.
- **A hint** is given exactly when you ask while a catch is still possible. It names a move that
  begins the quickest catch, and readies its trick. Following every hint catches the tail on just
  the step that the first one named. The vote that's named is the way that the body will face. Ties
  go to no trick, then blocking Goat, then Serpent, then roaring ↑ → ↓ ←, and then to voting ↑ → ↓ ←.
- **"No catch is left"** is said only when that's true, and names the vote that lost the race. In a
  garden that can be won, a lost race always has such a vote to name.
- **Asking and going back** leave you the daylight and tricks that the votes on record haven't used.
  Asking casts no vote, and only goes back if "No catch is left" is already shown.
- **A better vote** is found at every wrong turn where you ask, and at no other step. It's the move
  that a hint would have named there.
- **Help.** A hint, "No catch is left" or a better vote in the race's own replay marks it as helped.
  Voting, choosing a trick and taking a vote back neither add help nor undo it, and a fresh start
  has none.
- **A best** is set only by the vote that catches the tail, and keeps that race's votes and tricks.
  Only a quicker catch replaces it. It's the helped best if the race was helped by then, and
  otherwise the unhelped one, and the other is never touched. Choosing a garden or a trick, asking,
  opening a replay and going back leave every best's votes and tricks alone.
- **The list's replay** has just the steps of that garden's quicker best, or of the unhelped one if
  they tie, and its last step catches the tail. With no best, nothing changes. Opening it, asking in
  it and closing it change nothing in the race that waits.
- **Playing on from a best** goes back to just before the vote that's shown, in that garden, with the
  earlier votes on record and no trick ready. It's helped exactly if the catch was, or if asking
  has given a hint, "No catch is left" or a better vote in that garden since.
- Working out a step, or how soon the tail can be caught, always ends, and never panics.

Only that last rule says that nothing panics or hangs. The others hold whenever the action finishes.

## What's only tested
- Every garden can be won, its par is the quickest win, and all but the first need a trick. The
  tests search every way to play. So the proofs count a win's costs from the quickest win, and only
  the tests say that this is par.
- A garden is read correctly from its drawing.
- A trick that's refused for any other reason is given the right one, and a refusal is cleared before
  it can go stale.
- Each key does the action that's proved and nothing more, even when several arrive together, and the
  game waits in a small terminal.
- `q` asks just when there's a best, on every screen, and staying changes nothing.
- A best's replay warns of a waiting race just when there is one, and covers nothing to do so.
- The list points at the right garden, and the replay keeps time and steps as it should.
- The race stands still behind the other screens, and looks the same when you come back to it. The
  proofs of playing on assume that the replay still shows the race or best that it was opened on.
- The first vote, hint and better vote in garden 7, which has the most to search, each take under
  half a second, and so do a better vote and playing on from its best's replay.
- The list's replay is as long as the lowest number that's drawn on the garden's line, and looks and
  plays as it did from the catch screen.
- All the drawing and wording is only tested, including the first catch above. In random games, the
  arrows shown are the votes that are cast, every forecast comes true, and the replay shows each vote
  as the player saw it, and marks and counts the wrong turns. The replay's account of who won is
  tried on all 64 ballots, and the shapes on all eight gardens. No two things look alike, even under
  the tail, and nothing is drawn in the color of its background. Gazes, labels and scores have
  examples. Beyond that, most colors and decorations have no test.

## What's checked at run time
As it runs, the game checks any index or arithmetic that the compiler can't prove safe. It also checks
that the step to show or go back to is on record, that a hint's search found a move, and that a best
is there to play on from. The gardens' drawings are checked earlier: a stray mark, or anything but one
chimera and one tail, fails the build.
