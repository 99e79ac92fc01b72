# Notes

## Open questions
None.

## Rules that must always hold
1. Two matching votes always decide the step, and a three-way split always keeps me going straight.
2. The goat and the serpent each vote for the most tempting thing that they can actually see, and
   never for something behind a hedge, a peacock or my mane.
3. The votes that I'm shown beforehand are the votes that are cast, and I'm never told that a head
   sees nothing while the screen shows what it wants.
4. I get one block or one roar between votes, and pay for it only when I vote. Every vote costs one
   step of daylight. Asking and going back leave me just the daylight and tricks that the votes on
   record would.
5. Every garden can be won before sunset, and nothing moves after sunset or the catch.
6. The replay shows what really happened, and names who outvoted whom at every wrong turn, or says
   that all agreed or all differed.
7. A race won at par has no wrong turn, and in a slower win their costs add up to the steps over par.
   A race that ends at sunset has exactly one vote that lost it, and that's its last wrong turn.
8. Following every hint catches the tail on exactly the step that the first one named, and I'm told
   that no catch is left only when that's true.
9. A helped catch never sets or changes my unhelped best. Playing on from a best is helped exactly if
   that catch was, or if `a` has shown anything in that garden since.
10. The replay from the list shows just the votes and tricks of that catch, whatever I've played
    since. It has exactly as many steps as the lowest best on that garden's line, and its last one
    catches the tail.
11. Leaving a race to wait and coming back changes nothing in it, down to its trick, its replay and
    any message on the screen, even if I move through the list, read the rules or watch a best.
12. Pressing `q` and staying changes nothing.

## Other rules
These are the ones that neither SPEC.md nor README.md gives.

- A head sees past flowers, stones and the tail.
- A blocked head that sees nothing else follows the path, which may lead the blocked way. A block
  that changes no vote is still paid for.
- The tail stays put if it can't be reached.
- A flower or a stone can't be told apart if it's under both the tail and a trick's label.
- A vote is judged from just before it, with no trick ready, and from just after it. Both quickest
  catches count from the start of the race, and so does the step that a hint names.
- During a race, only the replay tells of wrong turns, unless I ask with `a` once it's lost.
- A hint readies its trick in place of mine, or drops mine if it names none. While a hint is shown,
  or on the catch screen, `a` does nothing.
- "No catch is left" can be asked for even after sunset, and leaves my trick alone. Going back from
  it leaves no trick ready, and gives no hint yet.
- Either message clears a refusal, and stays until I vote, press a trick's key (even one that's
  refused), go back or start afresh. An arrow after sunset casts no vote, so the message stays.
- Asking for a better vote pauses the replay. Its line goes when I leave that step or the replay, so
  it outlasts the rules page and a key that moves nowhere. On other steps, `a` does nothing.
- `u` does what Enter on the replay's last step does, and with no vote on record it does nothing.
- When the list shows a best in brackets, it says "( ) with help". Either kind of best counts toward
  "All caught!"
- The question on `q` takes just the bottom line. While the terminal is too small it can't be
  answered, and it returns once there's room.
- Starting the program and every key take under half a second, in every garden.
