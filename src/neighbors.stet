// What the goat and the serpent can see, and how they decide on their votes.
import ./garden { Garden, Tile }
import ./grid { Direction, Distance, Spot }
import ./vote { Head }

pub table Neighbor | head: Head {
  goat             | :goat
  serpent          | :serpent
}

// How much a head wants something. It ignores whatever scores 0.
table charm(neighbor: Neighbor, tile: Tile) -> Int {
  :goat    | :rose       => 2
  :goat    | :daisy      => 1
  :serpent | :hot_stone  => 2
  :serpent | :warm_stone => 1
  _        | _           => 0
}

// All that one head's vote depends on. `blocked` is the direction that the lion's mane covers.
pub data Outlook {
  neighbor: Neighbor,
  garden: Garden,
  from: Spot,
  heading: Direction,
  blocked: Direction? = none,
}

// Something that a head wants and can see.
pub data Lure { tile: Tile, direction: Direction, distance: Distance }

// A head's vote, and the reason for it.
pub data Intention { direction: Direction, lure: Lure? }

// Whether this lure is really there, is wanted, and has nothing in front of it that hides it.
pub spec fn Outlook.is_tempted_by(self, lure: Lure) -> Bool {
  @blocked != lure.direction
    and @neighbor.wants(lure.tile)
    and @from.away(lure.direction, lure.distance) is some(spot)
    and @garden.at(spot) == lure.tile
    and every nearer in 1..lure.distance { @is_clear(lure.direction, nearer) }
}

spec fn Outlook.is_clear(self, direction: Direction, distance: Distance) -> Bool {
  @from.away(direction, distance) is some(spot) and @garden.is_open(spot)
}

spec fn Outlook.can_go(self, way: Direction) -> Bool { @is_clear(way, 1) }

spec fn Neighbor.wants(self, tile: Tile) -> Bool {
  if self == :goat { tile is :daisy | :rose } else { tile is :warm_stone | :hot_stone }
}

// The finer thing is more tempting however far off it is. Between equals, the nearer one is.
spec fn is_more_tempting(one: Lure, other: Lure) -> Bool {
  if one.tile == other.tile {
    one.distance < other.distance
  } else {
    one.tile is :rose | :hot_stone
  }
}

// Straight on comes first, then the head's own side, then the other side, and last of all back.
spec fn Outlook.rank(self, direction: Direction) -> Int {
  own_side = if @neighbor == :goat { @heading.left() } else { @heading.right() }
  if direction == @heading { return 0 }
  if direction == own_side { return 1 }
  if direction == @heading.back() { 3 } else { 2 }
}

// Whether this vote is for the most tempting thing in sight, if there's any.
pub spec fn Outlook.takes_the_best(self, vote: Intention) -> Bool {
  lure = vote.lure else return every other: Lure { not @is_tempted_by(other) }
  @is_tempted_by(lure) and vote.direction == lure.direction and every other: Lure {
    if @is_tempted_by(other) { not is_more_tempting(other, lure) }
  }
}

fn Neighbor.prefers(self, one: Lure, other: Lure) -> Bool {
  (charm(self, one.tile), -one.distance) > (charm(self, other.tile), -other.distance)
}

// The order that settles ties. The goat has the left neck, and the serpent has the right.
fn Outlook.habit(self) -> [Direction; 4] {
  match @neighbor {
    :goat => [@heading, @heading.left(), @heading.right(), @heading.back()]
    :serpent => [@heading, @heading.right(), @heading.left(), @heading.back()]
  }
}

// Returns the most tempting thing that's in sight in one direction.
fn Outlook.look(self, direction: Direction) -> Lure? {
  claim if result is some(best) { @is_tempted_by(best) and best.direction == direction }
  claim every other: Lure {
    if other.direction == direction and @is_tempted_by(other) {
      result is some(best) and not is_more_tempting(other, best)
    }
  }

  if @blocked == direction { return none }

  var best: Lure? = none
  for distance in 1..grid.width {
    invariant every nearer in 1..distance { @is_clear(direction, nearer) }
    invariant if best is some(found) { @is_tempted_by(found) and found.direction == direction }
    invariant every other: Lure {
      if other.direction == direction and other.distance < distance and @is_tempted_by(other) {
        best is some(found) and not is_more_tempting(other, found)
      }
    }

    spot = @from.away(direction, distance) else break
    tile = @garden.at(spot)
    if tile.is_solid { break }
    if charm(@neighbor, tile) > 0 {
      best = @neighbor.choose(best, Lure { tile, direction, distance })
    }
  }

  best
}

// A tie goes to `first`.
fn Neighbor.choose(self, first: Lure?, second: Lure?) -> Lure? {
  held = first else return second
  if second is some(rival) and @prefers(rival, held) { second } else { first }
}

pub fn Outlook.intention(self) -> Intention {
  // A head votes toward the thing that tempts it, which it can actually see.
  claim if result.lure is some(lure) { @is_tempted_by(lure) and result.direction == lure.direction }

  // It never overlooks anything, or passes over something more tempting.
  claim every other: Lure {
    if @is_tempted_by(other) {
      result.lure is some(lure) and not is_more_tempting(other, lure)
    }
  }

  // Of things that are just as tempting, it takes the one whose direction ranks first.
  claim every other: Lure {
    if @is_tempted_by(other) and result.lure is some(lure) and not is_more_tempting(lure, other) {
      @rank(lure.direction) <= @rank(other.direction)
    }
  }

  // With nothing in sight, it takes the open way that ranks first, or else faces ahead.
  claim every way: Direction {
    if result.lure is none and @can_go(way) {
      @can_go(result.direction) and @rank(result.direction) <= @rank(way)
    }
  }

  claim @can_go(result.direction) or result.direction == @heading

  [first, second, third, fourth] = @habit()
  favorite = @neighbor.choose(
    @neighbor.choose(@look(first), @look(second)),
    @neighbor.choose(@look(third), @look(fourth)),
  )
  Intention { direction: favorite?.direction else @plod(), lure: favorite }
}

// With nothing to want, a head follows the path. If it's shut in on every side, it faces ahead.
fn Outlook.plod(self) -> Direction {
  @habit().first_where(direction => @garden.step(@from, direction) is not none) else @heading
}
