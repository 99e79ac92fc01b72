# Notes

## Open questions
None.

## Rules that must always hold
1. Two matching votes always decide the step, and a three-way split always keeps me going straight.
2. The goat and the serpent each vote for the most tempting thing that they can actually see, and
   never for something behind a hedge, a peacock or my mane.
3. The votes that I'm shown beforehand are the votes that are cast.
4. I get one block or one roar between votes, and pay for it only when I vote.
5. Every vote costs one step of daylight, and nothing moves after sunset or the catch.
6. The replay shows what really happened, and names who outvoted whom at every wrong turn, or says
   that all agreed or all differed.
7. Every garden can be won before sunset.
8. A race won at par has no wrong turn, and in a slower win their costs add up to the steps over par.
9. A race that ends at sunset has exactly one vote that lost it, and that's its last wrong turn.
10. Leaving a race for the list and coming back changes nothing in it.
11. Following every hint catches the tail on exactly the step that the first one named, and I'm told
    that no catch is left only when that's true.
12. Asking and going back always leave me just the daylight and tricks that the votes on record would.
13. A helped catch never sets or changes my unhelped best.
14. The replay from the list shows just the votes and tricks of that catch, whatever I've played since.
15. It has exactly as many steps as the lowest best on that garden's line, and its last one catches
    the tail.
16. Pressing `q` and staying changes nothing.
17. Playing on from a best is helped exactly if that catch was, or if `a` has shown anything in that
    garden since.
18. I'm never told that a head sees nothing while the screen shows what it wants.

## Other rules
- A head looks only along the four straight lines from the chimera, even behind it, and sees past
  flowers, stones and the tail.
- A head that sees nothing that it wants follows the path: it votes to go straight on. If that way
  is shut, the goat tries left first and the serpent right, and turning back comes last.
- A split into a hedge bumps: the chimera stays where it is, and loses a step of daylight.
- Tricks come one to a vote, from an allowance that each garden sets.
- A rose beats a daisy and a hot stone a warm one, at any distance. Between equals the nearer wins,
  and a tie goes straight on, then to the head's own side (the goat's is left), and last of all back.
- A block covers the whole direction of what that head wants most, for one vote. A head that then
  sees nothing follows the path, which may lead that same way. A block that changes no vote is
  still paid for.
- A roar removes the nearest peacock, flower or stone in a straight line for good, at any distance,
  but not through a hedge.
- A trick that has nothing to work on is refused, and costs nothing.
- A flower or a stone is used up when the chimera steps on it.
- After every second vote, the tail hops one spot to lengthen the walk to it, trying north, east,
  south and then west. It stays put if it's cornered or can't be reached.
- A flower or a stone can be told apart under the tail, unless a trick's label is on it too.
- Sunset is counted in votes, not seconds, and comes four after par. A catch on the last one counts.
- A vote is judged with its trick, by the quickest catch that any play could reach before sunset:
  from just before it with no trick ready, and from just after it, both counted from the start of
  the race. It's a wrong turn if the catch is now later ("it cost 2 steps") or is no longer possible
  ("it lost the race"). Nothing else is, including any vote after the race is lost.
- During a race, only the replay tells of wrong turns, unless I ask with `a` once it's lost.
- Starting the program and every key take under half a second, in every garden.
- The replay stops at each wrong turn. Playing on from it gives back the daylight and tricks of that
  moment, and forgets the later steps.
- Every garden is open from the start. Bests and their replays last until you quit, and nothing is
  saved.
- While the terminal is smaller than 80 by 24, the game waits and only quitting works. `q` quits at
  once there, even if its question was showing. That can't be answered until there's room for it.
- The question on `q` takes just the bottom line, so a garden's "Esc menu  ? rules" stays above it.
- A race that's left for the list waits if it has a vote on record and no catch, even after sunset.
  Enter on its garden returns to it with its trick, its replay and any message on the screen. Any
  other race starts afresh and unhelped, even one with a trick ready or a hint shown, and so do `n`
  and Enter after sunset.
- Only one race waits, and only until you quit. Starting another garden drops it, and so does playing
  on from any best's replay. Moving through the list, reading the rules or watching a best doesn't,
  and `a` in a best's replay isn't help for the race that waits.
- While a catch is possible, `a` names a trick and vote that begin the quickest one, and its step,
  counted from the race's start. It readies that trick in place of mine, or drops mine if it names
  none. It casts no vote and spends nothing.
- The vote that's named is the way that the body will then face. Ties go to no trick, then blocking
  Goat, then Serpent, then roaring ↑, →, ↓, ←, and with that trick to voting ↑, →, ↓, ←.
- In a lost race, even after sunset, `a` leaves my trick alone and names the vote that lost it.
  While that's shown, `a` goes back to just before that vote, with no trick ready and no hint yet.
- Either message clears a refusal, and stays until I vote, press a trick's key (even one that's
  refused), go back or start afresh. An arrow after sunset casts no vote, so the message stays.
  While a hint is shown, or on the catch screen, `a` does nothing.
- On a wrong turn in the replay, `a` pauses and adds what a hint would have advised just before it.
  The line goes when I leave that step or the replay, so it outlasts the rules page and a key that
  moves nowhere. On other steps, `a` does nothing.
- In a garden, `u` does what Enter on the replay's last step does, even after sunset or a catch. With
  no vote on record, it does nothing. It isn't help, and never removes a best.
- A race is helped once `a` has shown anything, in the garden or the replay, until it starts afresh.
  Help after a catch doesn't change how that catch is shown or counted, but the next one is helped.
- Each garden keeps its quickest unhelped and helped catches apart. The list adds the helped one in
  brackets if it's quicker or the only one, and then says "( ) with help". Only an unhelped par earns
  the star, but either kind counts toward "All caught!"
- Each best belongs to the catch that set it, and a later one of its kind that only equals it doesn't
  take its place. In the list, `p` replays the catch behind the lowest best on the line, which is the
  unhelped one if they tie. With no catch in that garden, it does nothing.
- A best's replay starts, looks and plays as it did from the catch screen. Esc or `p` returns to the
  list, at the same garden. Enter plays on there from just before the vote that's shown, with the
  earlier votes on record and no trick ready, and the best's replay stays whole.
- Playing on from a best isn't starting afresh, even at its first step. A later catch that only
  equals that best doesn't clear the help that's been shown since.
