// How soon the tail can still be caught, with the best play.
part proofs/search

import ./chase { Chase, Trick }
import ./grid { Direction }
import ./vote { Ballot }

// Whether the chase is on, and one of the lion's four votes turns it into `next`.
pub spec fn comes_of(ready: Chase, next: Chase) -> Bool {
  opaque

  ready.chimera != ready.tail
    and ready.daylight > 0
    and any lion: Direction { ready.after(lion) returns _ and ready.after(lion) == next }
}

// The same, with any trick that's allowed or with none.
pub spec fn leads_to(chase: Chase, next: Chase) -> Bool {
  opaque

  any trick: Trick? { comes_of(chase.with_trick(trick), next) }
}

// Whether some play catches the tail before sunset, in this many votes or fewer.
pub spec fn can_catch(chase: Chase, steps: Int) -> Bool {
  decreases max(steps, 0)

  if chase.chimera == chase.tail { return steps >= 0 }
  steps > 0 and any next: Chase { leads_to(chase, next) and can_catch(next, steps - 1) }
}

// Whether some play catches the tail in `quickest` votes, and none does in fewer. If that's none,
// no play catches it before sunset.
pub spec fn is_quickest(chase: Chase, quickest: Size?) -> Bool {
  every steps: Int {
    can_catch(chase, steps) == (quickest is some(fewest) and fewest <= steps)
  }
}

// Tries every way to play, breadth first. A trick that's ready doesn't have to be used.
pub fn quickest_catch(start: Chase) -> Size? {
  claim never panics
  claim terminates
  claim is_quickest(start.without_trick(), result) by { ignores_the_ready_trick(start) }

  var reached = Set.of([start])
  for steps in 0..=start.daylight {
    invariant is_frontier(reached, start, steps)

    if reached.any(chase => chase.ending() == :caught) { return steps }

    next = one_vote_on(reached)
    proof frontier_moves_on(reached, next, start, steps)
    reached = next
  }

  none
}

fn one_vote_on(reached: Set<Chase>) -> Set<Chase> {
  claim is_one_vote_on(reached, result)

  var found = Set<Chase>()
  for chase in reached {
    invariant every next in found {
      any earlier in reached { leads_to(earlier, next) }
    }

    found.extend(outcomes(chase).filter(is_within_reach))
  }

  found
}

// Whether there's daylight enough for a catch, even with no hedges and a tail that only hops
// nearer. Leaving out the rest makes the search quick enough to run at every vote.
fn is_within_reach(chase: Chase) -> Bool {
  gap = (chase.chimera.x - chase.tail.x).abs() + (chase.chimera.y - chase.tail.y).abs()
  hops = (chase.daylight - if chase.is_tail_rested { 0 } else { 1 }) / 2
  gap - hops <= chase.daylight
}

const tricks: [Trick; 6] = [
  :block(:goat),
  :block(:serpent),
  :roar(:north),
  :roar(:east),
  :roar(:south),
  :roar(:west),
]

// All that can come of the next vote, with any trick or none.
fn outcomes(chase: Chase) -> List<Chase> {
  claim every next: Chase { result.has(next) == leads_to(chase, next) }

  if chase.ending() is not none { return [] }

  var ready = chase
  ready.drop_trick()
  var found = vote_outcomes(ready)
  for index, trick in tricks {
    invariant every next: Chase {
      found.has(next)
        == (comes_of(chase.with_trick(none), next)
          or any tried in tricks[..index] { comes_of(chase.with_trick(tried), next) })
    }

    if ready.prepare(trick) is none { found.append(vote_outcomes(ready)) }
  }

  found
}

// A vote that doesn't get its way ends just like one for the way that was taken, so it's left out.
fn vote_outcomes(ready: Chase) -> List<Chase> {
  proved require ready.ending() is none
  claim every next: Chase { result.has(next) == comes_of(ready, next) }

  ballot = ready.ballot(ready.heading)
  var found = List<Chase>()
  for index, way in Direction.all {
    invariant every next in found { comes_of(ready, next) }
    invariant every lion: Direction {
      if Int(Ballot { ..ballot, lion }.decide(ready.heading)) < index {
        if ready.after(lion) returns next { found.has(next) }
      }
    }

    if Ballot { ..ballot, lion: way }.decide(ready.heading) == way {
      found.push(ready.after(way))
      prove every lion: Direction {
        if Ballot { ..ballot, lion }.decide(ready.heading) == way {
          if ready.after(lion) returns next { next == ready.after(way) }
        }
      } by {
        same_way(ready, lion, way)
      }
    }
  }

  found
}

// A vote, and any trick that goes with it.
pub data Move { trick: Trick?, vote: Direction }

// Whether the move is allowed, leaves the body facing the way of its vote, and begins a catch that
// takes this many votes or fewer.
pub spec fn begins_catch(chase: Chase, move: Move, steps: Int) -> Bool {
  ready = chase.with_trick(move.trick)
  ready.trick == move.trick and is_good_vote(ready, move.vote, steps)
}

pub spec fn is_good_vote(ready: Chase, vote: Direction, steps: Int) -> Bool {
  opaque

  ready.ending() is none
    and ready.after(vote).heading == vote
    and can_catch(ready.after(vote), steps - 1)
}

// The order that settles ties. This doesn't use `tricks`, so that the claims check it.
spec fn Move.rank(self) -> Int {
  Int(@vote)
    + 4 * match @trick {
      none => 0
      some(:block(:goat)) => 1
      some(:block(:serpent)) => 2
      some(:roar(aim)) => 3 + Int(aim)
    }
}

pub spec fn is_best_move(chase: Chase, move: Move, steps: Int) -> Bool {
  begins_catch(chase, move, steps) and every other: Move {
    if begins_catch(chase, other, steps) { move.rank() <= other.rank() }
  }
}

// Returns the first move that begins a catch in this many votes or fewer, whatever trick is ready.
pub fn best_move(chase: Chase, steps: Size) -> Move? {
  claim if result is some(move) { is_best_move(chase.without_trick(), move, steps) }
  claim if chase.ending() is none and can_catch(chase.without_trick(), steps) { result is not none }

  if chase.ending() is not none { return none }

  spec start = chase.without_trick()
  proof some_move_begins_a_catch(start, steps)

  var ready = chase
  ready.drop_trick()
  if best_vote(ready, steps) is some(vote) { return Move { trick: none, vote } }

  for index, trick in tricks {
    invariant every move: Move {
      if begins_catch(start, move, steps) { move.rank() >= 4 * (index + 1) }
    }

    if ready.prepare(trick) is none and best_vote(ready, steps) is some(vote) {
      return Move { trick, vote }
    }
  }

  none
}

fn best_vote(ready: Chase, steps: Size) -> Direction? {
  proved require ready.ending() is none
  claim if result is some(vote) { is_good_vote(ready, vote, steps) }
  claim every other: Direction {
    if is_good_vote(ready, other, steps) { result is some(vote) and Int(vote) <= Int(other) }
  }

  for way in Direction.all {
    next = ready.after(way)
    if next.heading == way and quickest_catch(next) is some(fewest) and fewest < steps {
      return way
    }
  }

  none
}
