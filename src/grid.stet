// Places and directions. Every garden has the same size, which fits an 80 by 24 terminal.

pub const width = 11
pub const height = 7

pub table Direction | dx: Int | dy: Int {
  north             | 0       | -1
  east              | 1       | 0
  south             | 0       | 1
  west              | -1      | 0
}

pub table Direction.right(self) -> Direction {
  :north => :east
  :east  => :south
  :south => :west
  :west  => :north
}

pub fn Direction.back(self) -> Direction { @right().right() }
pub fn Direction.left(self) -> Direction { @back().right() }

// Seen from above, with y growing down the screen, a right turn is a quarter turn clockwise.
claim every way: Direction {
  (way.right().dx, way.right().dy) == (-way.dy, way.dx)
    and (way.left().dx, way.left().dy) == (way.dy, -way.dx)
    and (way.back().dx, way.back().dy) == (-way.dx, -way.dy)
}

pub type Column = Int where 0 <= it < width
pub type Row = Int where 0 <= it < height
pub type Distance = Int where 1 <= it < width

pub data Spot { x: Column, y: Row }

// Whether `other` is this far away in a straight line. North is the top of the screen.
pub spec fn Spot.is_in_line(self, other: Spot, direction: Direction, distance: Int) -> Bool {
  match direction {
    :north => other.x == @x and other.y == @y - distance
    :east => other.y == @y and other.x == @x + distance
    :south => other.x == @x and other.y == @y + distance
    :west => other.y == @y and other.x == @x - distance
  }
}

// Returns the spot that's this far away in a straight line, or none if that's outside the walls.
pub fn Spot.away(self, direction: Direction, distance: Distance = 1) -> Spot? {
  claim if result is some(spot) { @is_in_line(spot, direction, distance) }
  claim every spot: Spot {
    if @is_in_line(spot, direction, distance) { result == spot }
  }

  x = try Column.of(@x + direction.dx * distance)
  y = try Row.of(@y + direction.dy * distance)
  Spot { x, y }
}

// Every spot, in reading order.
pub fn spots() -> List<Spot> {
  claim every spot: Spot { result.has(spot) }

  all = List.filled_by(width * height, index => Spot { x: index % width, y: index / width })
  prove every spot: Spot { all.has(spot) } by { prove all[spot.y * width + spot.x] == spot }
  all
}

expect Spot { x: 2, y: 3 }.away(:north, 3) == Spot { x: 2, y: 0 }
expect Spot { x: 2, y: 3 }.away(:east) == Spot { x: 3, y: 3 }
expect Spot { x: 2, y: 3 }.away(:west, 3) is none
expect Spot { x: 2, y: 6 }.away(:south) is none
