# Notes

## Open questions
SPEC.md leaves these open. Each has the answer that the game uses today.

- **How does a head vote when it sees nothing that it wants?** It still votes, so there are always
  three votes. It votes to go straight on. If that way is shut, the goat tries left first and the
  serpent right, and turning back comes last.
- **What if a split sends the body straight into a hedge?** "Always" wins: the chimera bumps its
  noses, stays where it is, and loses a step of daylight.
- **What is a wrong turn?** A step that didn't go the way the lion voted, that bumped into
  something, or that led away from the tail. So the lion can be on the winning side of one. The step
  that catches the tail is never one.
- **How often can the lion block or roar?** Once between two votes, from a small allowance that
  each garden sets. With no allowance to run out, the lion could hardly ever be outvoted.

## Rules that must always hold
1. Two matching votes always decide the step, and a three-way split always keeps me going straight.
2. The goat and the serpent each vote for the most tempting thing that they can actually see, and
   never for something behind a hedge, a peacock or my mane.
3. The votes that I'm shown beforehand are the votes that are cast.
4. I get one block or one roar between votes, and pay for it only when I vote.
5. Every vote costs one step of daylight, and nothing moves after sunset or the catch.
6. The replay shows what really happened, and names who outvoted whom at every wrong turn.
7. Every garden can be won before sunset.
