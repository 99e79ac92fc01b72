// What grows and stands in a garden.
import ./grid { Direction, Spot }

// A solid tile stops both walking and seeing. `mark` is the tile's letter in a plan.
pub table Tile | mark: Char | is_solid: Bool | noun: Str {
  lawn         | '.'        | false          | "lawn"
  hedge        | '#'        | true           | "hedge"
  peacock      | 'P'        | true           | "peacock"
  daisy        | 'd'        | false          | "daisy"
  rose         | 'R'        | false          | "rose"
  warm_stone   | 'w'        | false          | "warm stone"
  hot_stone    | 'H'        | false          | "hot stone"
}

pub type Garden { tiles: [[Tile; grid.width]; grid.height] }

pub fn Garden.at(self, spot: Spot) -> Tile { @tiles[spot.y][spot.x] }

pub fn Garden.clear(edit self, spot: Spot) { @tiles[spot.y][spot.x] = :lawn }

// Returns where one step leads, or none if something solid or the wall is in the way.
pub fn Garden.step(self, from: Spot, direction: Direction) -> Spot? {
  to = try from.away(direction)
  if @at(to).is_solid { none } else { to }
}

// Returns the nearest peacock, flower or stone in a straight line, unless a hedge comes first.
pub fn Garden.first_thing(self, from: Spot, direction: Direction) -> Spot? {
  claim if result is some(spot) { @at(spot) != :hedge and @at(spot) != :lawn }

  for distance in 1..grid.width {
    spot = try from.away(direction, distance)
    if @at(spot) == :hedge { return none }
    if @at(spot) != :lawn { return spot }
  }

  none
}

// A garden and where the chase starts in it.
pub data Plan { garden: Garden, chimera: Spot, heading: Direction, tail: Spot }
  where not garden.at(chimera).is_solid and not garden.at(tail).is_solid

table heading_of(mark: Char) -> Direction? {
  '^'  => :north
  '>'  => :east
  'v'  => :south
  '<'  => :west
  else => none
}

// Reads a plan that's drawn with the tiles' marks, one of ^ > v < for the chimera, and T for its
// tail. Whatever a small plan leaves out is hedge. Plans are part of the program, so a bad one
// panics.
pub fn Plan.new(drawing: Str) -> Plan {
  var garden = Garden { tiles: [[Tile.hedge; grid.width]; grid.height] }
  var start: (Spot, Direction)? = none, tail: Spot? = none
  for y, line in drawing.lines() {
    for x, mark in line.char_list() {
      spot = Spot { x, y }
      var tile = Tile.lawn
      if heading_of(mark) is some(heading) {
        start = (spot, heading)
      } else if mark == 'T' {
        tail = spot
      } else {
        tile = Tile.all.first_where(each => each.mark == mark) else panic("a plan has a stray mark")
      }

      garden.tiles[y][x] = tile
    }
  }

  (chimera, heading) = start else panic("a plan has no chimera")
  Plan { garden, chimera, heading, tail: tail else panic("a plan has no tail") }
}
