// One moment of a chase, and the rules that lead to the next.
import ./garden { Garden, Plan }
import ./grid { Direction, Spot }
import ./neighbors { Intention, Neighbor, Outlook }
import ./paths { Paths }
import ./vote { Ballot }

pub type Ending = caught | sunset

pub type Chase {
  pub readonly garden: Garden,
  pub readonly chimera: Spot,
  pub readonly heading: Direction,
  pub readonly tail: Spot,
  pub readonly daylight: Size,                // the votes that are left before sunset
  pub readonly is_tail_rested: Bool = false,  // so it hops after the next vote
}
  // Neither the chimera nor its tail ever ends up inside a hedge or on a peacock.
  claim not @garden.at(@chimera).is_solid and not @garden.at(@tail).is_solid

pub fn Chase.new(plan: Plan, daylight: Size) -> Chase {
  Chase {
    garden: plan.garden,
    chimera: plan.chimera,
    heading: plan.heading,
    tail: plan.tail,
    daylight,
  }
}

// A catch on the last step of daylight counts.
pub fn Chase.ending(self) -> Ending? {
  if @chimera == @tail { :caught } else if @daylight == 0 { :sunset } else { none }
}

pub fn Chase.outlook(self, neighbor: Neighbor) -> Outlook {
  Outlook { neighbor, garden: @garden, from: @chimera, heading: @heading }
}

// This is what the screen shows before a vote.
pub fn Chase.intention(self, neighbor: Neighbor) -> Intention { @outlook(neighbor).intention() }

pub fn Chase.ballot(self, lion: Direction) -> Ballot {
  // The votes that are cast are the ones that were shown.
  claim result.lion == lion
  claim result.goat == @intention(:goat).direction
  claim result.serpent == @intention(:serpent).direction

  Ballot { lion, goat: @intention(:goat).direction, serpent: @intention(:serpent).direction }
}

// Holds a vote, and returns the chase as it is one step later.
pub fn Chase.after(self, lion: Direction) -> Chase {
  proved require @chimera != @tail and @daylight > 0

  // The body goes one step in the direction that was decided, unless something solid is there.
  claim result.heading == @ballot(lion).decide(@heading)
  claim result.chimera == (@garden.step(@chimera, result.heading) else @chimera)
  claim result.daylight == @daylight - 1

  // A tail that's been stepped on doesn't get away.
  claim if result.chimera == @tail { result.tail == @tail }

  var next = self
  next.heading = @ballot(lion).decide(@heading)
  next.daylight -= 1
  if @garden.step(@chimera, next.heading) is some(spot) {
    next.chimera = spot
    next.garden.clear(spot)  // The goat eats a flower, and the serpent drains a stone's warmth.
  }

  if @is_tail_rested and next.chimera != @tail {
    next.tail = flee(next.garden, @tail, next.chimera)
  }

  next.is_tail_rested = not @is_tail_rested
  next
}

// The tail hops to a spot that's a longer walk from the chimera. It stays put if it's cornered, or
// if the chimera has no way to reach it.
fn flee(garden: Garden, tail: Spot, chimera: Spot) -> Spot {
  paths = Paths(garden, chimera)
  for direction in Direction.all {
    if garden.step(tail, direction) is some(spot) and paths.is_farther(spot, tail) { return spot }
  }

  tail
}
