// How three votes become one step.
import ./grid { Direction }

pub type Head = lion | goat | serpent

pub data Ballot { lion: Direction, goat: Direction, serpent: Direction }

// `outvoted` names the head that lost to the other two.
pub type Verdict = unanimous | outvoted(Head) | split

pub fn Ballot.vote_of(self, head: Head) -> Direction {
  match head {
    :lion => @lion
    :goat => @goat
    :serpent => @serpent
  }
}

pub spec fn Ballot.votes_for(self, direction: Direction) -> Int {
  [@lion, @goat, @serpent].count(vote => vote == direction)
}

// Returns the way that the body goes.
pub fn Ballot.decide(self, heading: Direction) -> Direction {
  claim never panics
  claim terminates

  // Two matching votes always decide the step.
  claim every direction: Direction {
    if @votes_for(direction) >= 2 { result == direction }
  }

  // A three-way split always keeps the body going straight.
  claim if @lion != @goat and @goat != @serpent and @serpent != @lion { result == heading }

  // No head can turn the body by itself.
  claim result == heading or @votes_for(result) >= 2

  if @lion == @goat or @lion == @serpent { return @lion }
  if @goat == @serpent { @goat } else { heading }
}

pub fn Ballot.verdict(self) -> Verdict {
  claim (result == :unanimous) == (@votes_for(@lion) == 3)
  claim (result == :split) == every direction: Direction { @votes_for(direction) <= 1 }

  // The head that's named is the one that voted alone.
  claim if result is :outvoted(loser) { @votes_for(@vote_of(loser)) == 1 }

  if @lion == @goat {
    return if @goat == @serpent { :unanimous } else { :outvoted(:serpent) }
  }

  if @lion == @serpent { return :outvoted(:goat) }
  if @goat == @serpent { :outvoted(:lion) } else { :split }
}
