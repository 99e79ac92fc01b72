import sim
import tasks

test "a plan gives the tiles, and where the chimera and its tail start" {
  plan = Plan("dRP\nwH#\n.<T")
  expect plan.chimera == Spot { x: 1, y: 2 } and plan.heading == :west
  expect plan.tail == Spot { x: 2, y: 2 }

  corner = grid.spots().filter(spot => spot.x < 3 and spot.y < 3).map(spot => plan.garden.at(spot))
  expect corner == [:daisy, :rose, :peacock, :warm_stone, :hot_stone, :hedge, :lawn, :lawn, :lawn]
  expect plan.garden.at(Spot { x: 3, y: 0 }) == :hedge
}

test "hedges, peacocks and the wall stop a step, and a flower doesn't" {
  plan = Plan("#T\n>d\nP")
  expect plan.garden.step(plan.chimera, :east) == Spot { x: 1, y: 1 }
  expect plan.garden.step(plan.chimera, each(Direction.north, :south, :west)) is none
}

fn is_accepted(drawing: Str) -> Bool {
  sim.allow_panics(1)
  _ = tasks.isolated(() => Plan(drawing)) catch _ { return false }
  true
}

test "a plan with two tails is refused" { expect not is_accepted(">T.T") }

test "a plan is accepted exactly when it has one chimera, one tail and no stray mark" {
  marks = List.filled_by(3, _ => each(">", "v", "T", "d", "x"))
  chimeras = marks.count(mark => mark is ">" | "v")
  tails = marks.count(mark => mark == "T")
  expect is_accepted(marks.join(each("", "\n")))
    == (chimeras == 1 and tails == 1 and not marks.has("x"))
}
