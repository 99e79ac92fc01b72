// One moment of a chase, and the rules that lead to the next.
import ./garden { Garden, Plan }
import ./grid { Direction, Distance, Spot }
import ./neighbors { Intention, Lure, Neighbor, Outlook }
import ./paths { Paths, is_longer_walk, is_one_step }
import ./vote { Ballot }

pub type Ending = caught | sunset

// What the lion can do between two votes.
pub type Trick = block(Neighbor) | roar(Direction)

// How many of each trick the lion has left.
pub data Allowance { blocks: Size = 0, roars: Size = 0 }

pub type Refusal =
  | chase_over
  | no_blocks
  | no_roars
  | nothing_to_hide
  | uncovered_by_roar(Neighbor)  // A block would take the roar's place, and have nothing to hide.
  | nothing_to_roar_at

pub type Chase {
  pub readonly garden: Garden,
  pub readonly chimera: Spot,
  pub readonly heading: Direction,
  pub readonly tail: Spot,
  pub readonly daylight: Size,                // the votes that are left before sunset
  pub readonly is_tail_rested: Bool = false,  // so it hops after the next vote
  pub readonly allowance: Allowance,
  pub readonly trick: Trick? = none,  // ready for the next vote, and not yet paid for
}
  // Neither the chimera nor its tail ever ends up inside a hedge or on a peacock.
  claim not @garden.at(@chimera).is_solid and not @garden.at(@tail).is_solid

  // The lion can always pay for the trick that it has ready.
  claim if @trick is some(:block(_)) { @allowance.blocks > 0 }
  claim if @trick is some(:roar(_)) { @allowance.roars > 0 }

  // That trick is one that the rules allow, so the search for the quickest catch tries it.
  claim if @trick is some(trick) { @allows(trick) }

pub fn Chase.new(plan: Plan, daylight: Size, allowance: Allowance = Allowance {}) -> Chase {
  claim result.garden == plan.garden and result.tail == plan.tail
  claim result.chimera == plan.chimera and result.heading == plan.heading

  // The tail's first hop comes after the second vote.
  claim not result.is_tail_rested and result.trick is none

  Chase {
    garden: plan.garden,
    chimera: plan.chimera,
    heading: plan.heading,
    tail: plan.tail,
    daylight,
    allowance,
  }
}

// A catch on the last step of daylight counts.
pub fn Chase.ending(self) -> Ending? {
  claim never panics
  claim terminates
  claim (result == :caught) == (@chimera == @tail)
  claim (result is none) == (@chimera != @tail and @daylight > 0)

  if @chimera == @tail { :caught } else if @daylight == 0 { :sunset } else { none }
}

// What a head would have before it if the lion did nothing.
fn Chase.plain_outlook(self, neighbor: Neighbor) -> Outlook {
  Outlook { neighbor, garden: @garden, from: @chimera, heading: @heading }
}

// Whether the chase is still on, and the trick can be paid for and has something to work on.
pub spec fn Chase.allows(self, trick: Trick) -> Bool {
  @chimera != @tail and @daylight > 0 and match trick {
    :block(neighbor) => @allowance.blocks > 0
      and any lure: Lure { @plain_outlook(neighbor).is_tempted_by(lure) }
    :roar(aim) => @allowance.roars > 0
      and any distance: Distance { @garden.is_exposed(@chimera, aim, distance) }
  }
}

pub spec fn Chase.without_trick(self) -> Chase { Chase { ..self, trick: none } }

// The same moment with this choice of trick, or with none if that one isn't allowed.
pub spec fn Chase.with_trick(self, choice: Trick?) -> Chase {
  if choice is some(trick) and @allows(trick) { Chase { ..self, trick } } else { @without_trick() }
}

pub fn Chase.refusal(self, trick: Trick) -> Refusal? {
  claim (result is none) == @allows(trick)

  // A head is never said to see nothing while it's shown wanting something.
  claim if result == :nothing_to_hide {
    trick is :block(neighbor) and @intention(neighbor).lure is none
  }

  // The roar is blamed exactly when there's a block to use, and the head is only tempted with it.
  claim every neighbor: Neighbor {
    (result == :uncovered_by_roar(neighbor))
      == (trick == :block(neighbor)
        and @ending() is none
        and @allowance.blocks > 0
        and @trick is some(:roar(_))
        and @intention(neighbor).lure is not none
        and @without_trick().intention(neighbor).lure is none)
  }

  if @ending() is not none { return :chase_over }

  match trick {
    :block(_) if @allowance.blocks == 0 => :no_blocks
    :roar(_) if @allowance.roars == 0 => :no_roars
    :block(neighbor) if @plain_outlook(neighbor).intention().lure is none => {
      is_uncovered = @trick is some(:roar(_)) and @intention(neighbor).lure is not none
      if is_uncovered { :uncovered_by_roar(neighbor) } else { :nothing_to_hide }
    }
    :roar(direction) if @garden.first_thing(@chimera, direction) is none => :nothing_to_roar_at
    else => none
  }
}

// Gets a trick ready in place of any other, or returns why it can't.
pub fn Chase.prepare(edit self, trick: Trick) -> Refusal? {
  claim (result is none) == (old self).allows(trick)

  // Trying a trick costs nothing, and moves nothing.
  claim @trick == if result is none { trick } else { old @trick }
  claim @without_trick() == (old self).without_trick()

  refusal = @refusal(trick)
  if refusal is none { @trick = trick }
  refusal
}

pub fn Chase.drop_trick(edit self) {
  claim self == (old self).without_trick()

  @trick = none
}

pub spec fn Chase.is_roared_at(self, spot: Spot) -> Bool {
  @trick is some(:roar(aim)) and any distance: Distance {
    @garden.is_exposed(@chimera, aim, distance) and @chimera.is_in_line(spot, aim, distance)
  }
}

pub fn Chase.roar_target(self) -> Spot? {
  claim every spot: Spot { (result == spot) == @is_roared_at(spot) }

  if @trick is some(:roar(direction)) { @garden.first_thing(@chimera, direction) } else { none }
}

pub fn Chase.block_target(self) -> Spot? {
  some(:block(neighbor)) = @trick else return none
  lure = try @plain_outlook(neighbor).intention().lure
  @chimera.away(lure.direction, lure.distance)
}

// The garden as it will be at the vote, once any roar has done its work.
pub fn Chase.garden_at_vote(self) -> Garden {
  // Only a roar changes it. That removes one thing at most, and never a hedge.
  claim every spot: Spot {
    if result.at(spot) != @garden.at(spot) {
      @trick is some(:roar(_))
        and @roar_target() == spot
        and @garden.at(spot) != :hedge
        and result.at(spot) == :lawn
    }
  }

  // A roar always hits the nearest thing in its line.
  claim every spot: Spot {
    result.at(spot) == if @is_roared_at(spot) { :lawn } else { @garden.at(spot) }
  }

  var garden = @garden
  if @roar_target() is some(spot) { garden.clear(spot) }
  garden
}

// The mane covers the direction of whatever the blocked head wanted most.
pub fn Chase.outlook(self, neighbor: Neighbor) -> Outlook {
  // A head looks out from where the chimera stands, and only its own block covers its eyes.
  claim result.neighbor == neighbor and result.from == @chimera
  claim result.garden == @garden_at_vote()
  claim result.blocked is none or @trick == :block(neighbor)

  plain = @plain_outlook(neighbor)
  blocked = if @trick == :block(neighbor) { plain.intention().lure?.direction } else { none }
  Outlook { ..plain, garden: @garden_at_vote(), blocked }
}

// This is what the screen shows before a vote.
pub fn Chase.intention(self, neighbor: Neighbor) -> Intention {
  claim never panics
  claim terminates

  // This doesn't call `plain_outlook`, so that the claims check it.
  spec open_view = Outlook {
    neighbor,
    garden: @garden,
    from: @chimera,
    heading: @heading,
    blocked: none,
  }

  spec unaided = open_view.intention()

  // A block always hides what that head wanted, and never sways the other head.
  claim if @trick == :block(neighbor) and unaided.lure is some(hidden) {
    result.lure?.direction != hidden.direction
  }

  claim if @trick is some(:block(other)) and other != neighbor { result == unaided }
  claim if @trick is none { result == unaided and open_view.takes_the_best(result) }

  // A blocked head takes the best of what's in sight in the other three directions.
  spec blocked_view = Outlook { ..open_view, blocked: unaided.lure?.direction }
  claim if @trick == :block(neighbor) {
    result == blocked_view.intention() and blocked_view.takes_the_best(result)
  }

  // Under a roar, a head takes the best of what's left, including what the roar uncovers.
  spec cleared_view = Outlook { ..open_view, garden: @garden_at_vote() }
  claim if @trick is some(:roar(_)) {
    result == cleared_view.intention() and cleared_view.takes_the_best(result)
  }

  // No head goes after the thing that's being roared away.
  claim every spot: Spot {
    if result.lure is some(lure) and @is_roared_at(spot) {
      not @chimera.is_in_line(spot, lure.direction, lure.distance)
    }
  }

  @outlook(neighbor).intention()
}

pub fn Chase.ballot(self, lion: Direction) -> Ballot {
  // The votes that are cast are the ones that were shown.
  claim result.lion == lion
  claim result.goat == @intention(:goat).direction
  claim result.serpent == @intention(:serpent).direction

  Ballot { lion, goat: @intention(:goat).direction, serpent: @intention(:serpent).direction }
}

// Holds a vote, and returns the chase as it is one step later.
pub fn Chase.after(self, lion: Direction) -> Chase {
  proved require @chimera != @tail and @daylight > 0
  claim never panics
  claim terminates

  // The body goes one step in the direction that was decided, unless something solid is there.
  claim result.heading == @ballot(lion).decide(@heading)
  claim result.chimera == (@garden_at_vote().step(@chimera, result.heading) else @chimera)
  claim result.daylight == @daylight - 1

  // A tail that's been stepped on doesn't get away.
  claim if result.chimera == @tail { result.tail == @tail }

  // The garden loses what was roared at and what was stepped on, and nothing else.
  claim every spot: Spot {
    is_stepped_on = spot == result.chimera and spot != @chimera
    result.garden.at(spot)
      == if @is_roared_at(spot) or is_stepped_on { :lawn } else { @garden.at(spot) }
  }

  // The tail may hop only after every second vote, and then takes its first way of escape.
  claim result.is_tail_rested != @is_tail_rested
  claim if @is_tail_rested and result.chimera != @tail {
    result.tail == hop(result.garden, @tail, result.chimera)
  } else {
    result.tail == @tail
  }

  // It never goes more than one spot, and never hands itself over.
  claim result.tail == @tail
    or (is_one_step(result.garden, @tail, result.tail) and result.tail != result.chimera)

  // A trick lasts for one vote, and is paid for exactly once.
  claim result.trick is none
  claim @allowance.blocks - result.allowance.blocks == if @trick is some(:block(_)) { 1 } else { 0 }
  claim @allowance.roars - result.allowance.roars == if @trick is some(:roar(_)) { 1 } else { 0 }

  var next = self
  next.trick = none
  next.garden = @garden_at_vote()
  match @trick {
    some(:block(_)) => next.allowance.blocks -= 1
    some(:roar(_)) => next.allowance.roars -= 1
    none => {}
  }

  next.heading = @ballot(lion).decide(@heading)
  next.daylight -= 1
  if next.garden.step(@chimera, next.heading) is some(spot) {
    next.chimera = spot
    next.garden.clear(spot)  // The goat eats a flower, and the serpent drains a stone's warmth.
  }

  if @is_tail_rested and next.chimera != @tail {
    next.tail = flee(next.garden, @tail, next.chimera)
  }

  next.is_tail_rested = not @is_tail_rested
  next
}

// Whether the tail can hop this way, and would then be a longer walk from the chimera.
spec fn is_escape(garden: Garden, tail: Spot, chimera: Spot, direction: Direction) -> Bool {
  garden.step(tail, direction) is some(spot) and is_longer_walk(garden, chimera, spot, tail)
}

spec fn hop(garden: Garden, tail: Spot, chimera: Spot) -> Spot? {
  if is_escape(garden, tail, chimera, :north) { return tail.away(:north) }
  if is_escape(garden, tail, chimera, :east) { return tail.away(:east) }
  if is_escape(garden, tail, chimera, :south) { return tail.away(:south) }
  if is_escape(garden, tail, chimera, :west) { tail.away(:west) } else { tail }
}

// The tail hops to a spot that's a longer walk from the chimera. It stays put if it's cornered, or
// if the chimera has no way to reach it.
fn flee(garden: Garden, tail: Spot, chimera: Spot) -> Spot {
  claim result == hop(garden, tail, chimera)

  paths = Paths(garden, chimera)
  for direction in Direction.all {
    if garden.step(tail, direction) is some(spot) and paths.is_farther(spot, tail) { return spot }
  }

  tail
}
