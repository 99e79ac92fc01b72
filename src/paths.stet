// How far it is to walk from one spot to the others.
part proofs/paths

import ./garden { Garden }
import ./grid { Direction, Spot }

pub type Paths { steps: [[Int?; grid.width]; grid.height] }

// Whether `to` can be reached in this many steps or fewer.
pub spec fn can_walk(garden: Garden, from: Spot, to: Spot, steps: Int) -> Bool {
  if steps < 0 { return false }
  to == from or any last: Spot {
    is_one_step(garden, last, to) and can_walk(garden, from, last, steps - 1)
  }
}

pub spec fn is_one_step(garden: Garden, from: Spot, to: Spot) -> Bool {
  (to.x - from.x).abs() + (to.y - from.y).abs() == 1 and garden.is_open(to)
}

// Whether both spots can be reached, and some number of steps is enough for `than` but not `one`.
pub spec fn is_longer_walk(garden: Garden, from: Spot, one: Spot, than: Spot) -> Bool {
  (any steps: Int { can_walk(garden, from, one, steps) }) and any steps: Int {
    can_walk(garden, from, than, steps) and not can_walk(garden, from, one, steps)
  }
}

pub fn Paths.new(garden: Garden, from: Spot) -> Paths {
  claim never panics
  claim terminates

  // Each count is the shortest walk, and a spot has none only if no walk leads there.
  claim every to: Spot, limit: Int {
    result.is_within(to, limit) == can_walk(garden, from, to, limit)
  } by {
    is_shortest(result, garden, from, to, limit)
  }

  claim every one: Spot, than: Spot {
    result.is_farther(one, than) == is_longer_walk(garden, from, one, than)
  }

  var steps: [[Int?; grid.width]; grid.height] = [[none; grid.width]; grid.height]
  var frontier = Deque<(Spot, Int)>()
  steps[from.y][from.x] = 0
  frontier.push_back((from, 0))
  while frontier.pop_front() is some((spot, distance)) {
    invariant Paths { steps }.has_real_walks(garden, from)
    invariant Paths { steps }.is_between_spots(garden, frontier.items())
    invariant Paths { steps }.has_small_counts()
    decreases Paths { steps }.uncounted() + frontier.size

    spec work_left = Paths { steps }.uncounted() + frontier.size
    proof next_in_queue(Paths { steps }, garden, spot, distance, frontier.items())
    for index, direction in Direction.all {
      invariant Paths { steps }.has_real_walks(garden, from)
      invariant Paths { steps }.is_exploring(garden, spot, distance, frontier.items())
      invariant Paths { steps }.uncounted() + frontier.size == work_left
      invariant every tried in Direction.all[..index] {
        if garden.step(spot, tried) is some(next) { Paths { steps }.is_within(next, distance + 1) }
      }

      if garden.step(spot, direction) is some(next) and steps[next.y][next.x] is none {
        steps[next.y][next.x] = distance + 1
        frontier.push_back((next, distance + 1))
      }
    }
  }

  Paths { steps }
}

// Returns none if hedges and peacocks shut off every way there.
pub fn Paths.steps_to(self, spot: Spot) -> Int? { @steps[spot.y][spot.x] }

pub spec fn Paths.is_within(self, spot: Spot, limit: Int) -> Bool {
  @steps_to(spot) is some(steps) and steps <= limit
}

// Whether both spots can be reached, and `one` is the longer walk.
pub fn Paths.is_farther(self, one: Spot, than: Spot) -> Bool {
  @steps_to(one) is some(far) and @steps_to(than) is some(near) and far > near
}
