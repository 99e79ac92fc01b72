// What grows and stands in a garden.
import ./grid { Direction, Distance, Spot }

// A solid tile stops both walking and seeing. `mark` is the tile's letter in a plan.
pub table Tile | mark: Char | is_solid: Bool | noun: Str {
  lawn         | '.'        | false          | "lawn"
  hedge        | '#'        | true           | "hedge"
  peacock      | 'P'        | true           | "peacock"
  daisy        | 'd'        | false          | "daisy"
  rose         | 'R'        | false          | "rose"
  warm_stone   | 'w'        | false          | "warm stone"
  hot_stone    | 'H'        | false          | "hot stone"
}

pub type Garden { tiles: [[Tile; grid.width]; grid.height] }

pub fn Garden.at(self, spot: Spot) -> Tile { @tiles[spot.y][spot.x] }

// Whether a spot can be walked on and seen past. This doesn't use `is_solid`, so that the claims
// check that column.
pub spec fn Garden.is_open(self, spot: Spot) -> Bool { @at(spot) is not :hedge | :peacock }

pub fn Garden.clear(edit self, spot: Spot) {
  claim every other: Spot {
    @at(other) == if other == spot { :lawn } else { (old self).at(other) }
  }

  @tiles[spot.y][spot.x] = :lawn
}

// Returns where one step leads, or none if something solid or the wall is in the way.
pub fn Garden.step(self, from: Spot, direction: Direction) -> Spot? {
  claim if result is some(spot) { from.is_in_line(spot, direction, 1) and @is_open(spot) }
  claim every spot: Spot {
    if from.is_in_line(spot, direction, 1) and @is_open(spot) { result == spot }
  }

  to = try from.away(direction)
  if @at(to).is_solid { none } else { to }
}

// Whether a peacock, a flower or a stone is this far away, with only lawn in front of it.
pub spec fn Garden.is_exposed(self, from: Spot, direction: Direction, distance: Distance) -> Bool {
  from.away(direction, distance) is some(spot)
    and @at(spot) is not :hedge | :lawn
    and every nearer in 1..distance { @is_lawn(from.away(direction, nearer)) }
}

spec fn Garden.is_lawn(self, place: Spot?) -> Bool { place is some(spot) and @at(spot) == :lawn }

// Returns the nearest peacock, flower or stone in a straight line, unless a hedge comes first.
pub fn Garden.first_thing(self, from: Spot, direction: Direction) -> Spot? {
  claim if result is some(spot) { @at(spot) != :hedge and @at(spot) != :lawn }
  claim every distance: Distance {
    if @is_exposed(from, direction, distance) { result == from.away(direction, distance) }
  }

  claim result is none or any distance: Distance { @is_exposed(from, direction, distance) }

  for distance in 1..grid.width {
    invariant every nearer in 1..distance { @is_lawn(from.away(direction, nearer)) }

    spot = try from.away(direction, distance)
    if @at(spot) == :hedge { return none }
    if @at(spot) != :lawn { return spot }
  }

  none
}

// A garden and where the chase starts in it.
pub data Plan { garden: Garden, chimera: Spot, heading: Direction, tail: Spot }
  where not garden.at(chimera).is_solid and not garden.at(tail).is_solid

table heading_of(mark: Char) -> Direction? {
  '^'  => :north
  '>'  => :east
  'v'  => :south
  '<'  => :west
  else => none
}

// Reads a plan that's drawn with the tiles' marks, one of ^ > v < for the chimera, and T for its
// tail. Whatever a small plan leaves out is hedge. Plans are part of the program, so a bad one
// panics.
pub fn Plan.new(drawing: Str) -> Plan {
  var garden = Garden { tiles: [[Tile.hedge; grid.width]; grid.height] }
  var start: (Spot, Direction)? = none, tail: Spot? = none
  for y, line in drawing.lines() {
    for x, mark in line.char_list() {
      spot = Spot { x, y }
      var tile = Tile.lawn
      if heading_of(mark) is some(heading) {
        if start is not none { panic("a plan has two chimeras") }
        start = (spot, heading)
      } else if mark == 'T' {
        if tail is not none { panic("a plan has two tails") }
        tail = spot
      } else {
        tile = Tile.all.first_where(each => each.mark == mark) else panic("a plan has a stray mark")
      }

      garden.tiles[y][x] = tile
    }
  }

  (chimera, heading) = start else panic("a plan has no chimera")
  Plan { garden, chimera, heading, tail: tail else panic("a plan has no tail") }
}
