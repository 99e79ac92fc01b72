// Why the search misses no catch.
part of search

// Every catch takes at least `steps` votes, and is as quick by way of one of the chases `reached`.
spec fn is_frontier(reached: Set<Chase>, start: Chase, steps: Int) -> Bool {
  (every chase in reached { chase.daylight == start.daylight - steps }) and every total: Int {
    can_catch(start, total) == can_any_catch(reached, total - steps)
  }
}

spec fn can_any_catch(chases: Set<Chase>, steps: Int) -> Bool {
  any chase in chases { can_catch(chase, steps) }
}

spec fn is_one_vote_on(reached: Set<Chase>, found: Set<Chase>) -> Bool {
  (every next in found {
    any chase in reached { leads_to(chase, next) }
  })
    and every chase in reached {
      every next: Chase {
        if leads_to(chase, next) and is_within_reach(next) { found.has(next) }
      }
    }
}

proof fn same_way(ready: Chase, one: Direction, other: Direction) {
  require ready.ending() is none
  require ready.ballot(one).decide(ready.heading) == ready.ballot(other).decide(ready.heading)
  claim ready.after(one) == ready.after(other)
}

spec fn gap(chase: Chase) -> Int {
  (chase.chimera.x - chase.tail.x).abs() + (chase.chimera.y - chase.tail.y).abs()
}

// The chimera goes one spot at most, and so does the tail if it's rested and gets away.
proof fn one_vote(chase: Chase, next: Chase) {
  require leads_to(chase, next)
  claim next.daylight == chase.daylight - 1 and next.is_tail_rested != chase.is_tail_rested
  claim gap(chase) - gap(next) <= if chase.is_tail_rested and gap(next) > 0 { 2 } else { 1 }
}

proof fn catch_is_within_reach(chase: Chase, steps: Int) {
  require can_catch(chase, steps)
  claim is_within_reach(chase)
  decreases max(steps, 0)

  prove every next: Chase {
    if steps > 0 and leads_to(chase, next) and can_catch(next, steps - 1) { is_within_reach(chase) }
  } by {
    one_vote(chase, next)
    catch_is_within_reach(next, steps - 1)
  }
}

proof fn frontier_moves_on(reached: Set<Chase>, found: Set<Chase>, start: Chase, steps: Int) {
  require is_frontier(reached, start, steps) and is_one_vote_on(reached, found)
  require every chase in reached { chase.chimera != chase.tail }
  claim is_frontier(found, start, steps + 1)

  prove every total: Int {
    can_any_catch(reached, total - steps) == can_any_catch(found, total - (steps + 1))
  } by {
    same_catches(reached, found, total - steps)
  }
}

proof fn same_catches(reached: Set<Chase>, found: Set<Chase>, steps: Int) {
  require is_one_vote_on(reached, found)
  require every chase in reached { chase.chimera != chase.tail }
  claim can_any_catch(reached, steps) == can_any_catch(found, steps - 1)

  prove every next: Chase {
    if can_catch(next, steps - 1) { is_within_reach(next) }
  } by {
    catch_is_within_reach(next, steps - 1)
  }
}

proof fn ignores_the_ready_trick(chase: Chase) {
  claim every steps: Int {
    can_catch(chase, steps) == can_catch(chase.without_trick(), steps)
  }

  prove every trick: Trick? {
    chase.with_trick(trick) == chase.without_trick().with_trick(trick)
  }
}

// Whatever vote begins a catch, a vote for the way that it took the body does just the same.
proof fn some_vote_is_good(ready: Chase, next: Chase, steps: Int) {
  require comes_of(ready, next) and can_catch(next, steps - 1)
  claim is_good_vote(ready, next.heading, steps)
}

proof fn some_move_begins_a_catch(chase: Chase, steps: Int) {
  require chase.ending() is none
  claim if can_catch(chase, steps) {
    any move: Move { begins_catch(chase, move, steps) }
  }

  prove every next: Chase, trick: Trick? {
    if comes_of(chase.with_trick(trick), next) and can_catch(next, steps - 1) {
      begins_catch(chase, Move { trick: chase.with_trick(trick).trick, vote: next.heading }, steps)
    }
  } by {
    some_vote_is_good(chase.with_trick(trick), next, steps)
  }
}

proof fn more_votes_do_too(chase: Chase, steps: Int, more: Int) {
  require can_catch(chase, steps) and steps <= more
  claim can_catch(chase, more)
  decreases max(steps, 0)

  prove every next: Chase {
    if steps > 0 and can_catch(next, steps - 1) { can_catch(next, more - 1) }
  } by {
    more_votes_do_too(next, steps - 1, more - 1)
  }
}

// A move that begins the quickest catch brings it exactly one vote nearer.
pub proof fn one_vote_nearer(chase: Chase, move: Move, fewest: Size) {
  require is_quickest(chase, fewest) and begins_catch(chase, move, fewest)

  spec ready = chase.with_trick(move.trick)
  claim fewest > 0 and ready.ending() is none and is_quickest(ready.after(move.vote), fewest - 1)

  prove ready.ending() is none
  spec next = ready.after(move.vote)
  prove comes_of(ready, next)
  prove leads_to(chase, next)
  prove can_catch(next, fewest - 1)
  prove every steps: Int {
    if can_catch(next, steps) { can_catch(chase, steps + 1) }
  }

  prove every steps: Int {
    if fewest - 1 <= steps { can_catch(next, steps) }
  } by {
    more_votes_do_too(next, fewest - 1, steps)
  }
}

pub proof fn quickest_tells_the_ending(chase: Chase, fewest: Size) {
  require is_quickest(chase, fewest)
  claim chase.ending() == if fewest == 0 { :caught } else { none }

  prove can_catch(chase, fewest) and can_catch(chase, 0) == (fewest == 0)
}

pub proof fn one_quickest(chase: Chase, one: Size?, other: Size?) {
  require is_quickest(chase, one) and is_quickest(chase, other)
  claim one == other

  prove if one is some(fewest) { can_catch(chase, fewest) }
  prove if other is some(fewest) { can_catch(chase, fewest) }
}
