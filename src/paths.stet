// How far it is to walk from one spot to the others.
import ./garden { Garden }
import ./grid { Direction, Spot }

pub type Paths { steps: [[Int?; grid.width]; grid.height] }

pub fn Paths.new(garden: Garden, from: Spot) -> Paths {
  var steps: [[Int?; grid.width]; grid.height] = [[none; grid.width]; grid.height]
  var frontier = Deque<(Spot, Int)>()
  steps[from.y][from.x] = 0
  frontier.push_back((from, 0))
  while frontier.pop_front() is some((spot, distance)) {
    for direction in Direction.all {
      if garden.step(spot, direction) is some(next) and steps[next.y][next.x] is none {
        steps[next.y][next.x] = distance + 1
        frontier.push_back((next, distance + 1))
      }
    }
  }

  Paths { steps }
}

// Returns none if hedges and peacocks shut off every way there.
pub fn Paths.steps_to(self, spot: Spot) -> Int? { @steps[spot.y][spot.x] }

// Whether both spots can be reached, and `one` is the longer walk.
pub fn Paths.is_farther(self, one: Spot, than: Spot) -> Bool {
  @steps_to(one) is some(far) and @steps_to(than) is some(near) and far > near
}
