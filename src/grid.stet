// Places and directions. Every garden has the same size, which fits an 80 by 24 terminal.

pub const width = 11
pub const height = 7

pub table Direction | dx: Int | dy: Int {
  north             | 0       | -1
  east              | 1       | 0
  south             | 0       | 1
  west              | -1      | 0
}

pub table Direction.right(self) -> Direction {
  :north => :east
  :east  => :south
  :south => :west
  :west  => :north
}

pub fn Direction.back(self) -> Direction { @right().right() }
pub fn Direction.left(self) -> Direction { @back().right() }

pub type Column = Int where 0 <= it < width
pub type Row = Int where 0 <= it < height
pub type Distance = Int where 1 <= it < width

pub data Spot { x: Column, y: Row }

// Returns the spot that's this far away in a straight line, or none if that's outside the walls.
pub fn Spot.away(self, direction: Direction, distance: Distance = 1) -> Spot? {
  x = try Column.of(@x + direction.dx * distance)
  y = try Row.of(@y + direction.dy * distance)
  Spot { x, y }
}

// Every spot, in reading order.
pub fn spots() -> List<Spot> {
  List.filled_by(width * height, index => Spot { x: index % width, y: index / width })
}

expect Spot { x: 2, y: 3 }.away(:north, 3) == Spot { x: 2, y: 0 }
expect Spot { x: 2, y: 3 }.away(:east) == Spot { x: 3, y: 3 }
expect Spot { x: 2, y: 3 }.away(:west, 3) is none
expect Spot { x: 2, y: 6 }.away(:south) is none
