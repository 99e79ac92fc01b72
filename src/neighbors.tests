import ./garden { Plan }

fn outlook(neighbor: Neighbor, drawing: Str) -> Outlook {
  plan = Plan(drawing)
  Outlook { neighbor, garden: plan.garden, from: plan.chimera, heading: plan.heading }
}

// Returns the goat's vote and the serpent's.
fn votes(drawing: Str) -> (Direction, Direction) {
  (outlook(:goat, drawing).intention().direction, outlook(:serpent, drawing).intention().direction)
}

test "the goat wants flowers and the serpent wants stones, even behind them" {
  expect votes("#w\nd>.T") == (:west, :north)
}

test "a rose or a hot stone wins at any distance" {
  expect votes("d\n^T........R") == (:east, :north)
  expect votes("w\n^T........H") == (:north, :east)
}

test "between equals, the nearer one wins" { expect votes("dw.>wd.T") == (:east, :east) }

test "a head sees past flowers and stones" {
  expect outlook(:goat, ">wdRRT").intention().lure
    == Lure { tile: :rose, direction: :east, distance: 3 }
}

test "a head can't see through a hedge or a peacock, or around a corner" {
  expect votes(each("d.>#RT", "d.>PRT", "d.>..T\n###R")).0 == :west
}

test "a tie goes straight on, then to the head's own side, and last of all back" {
  expect votes("#d\nd^dT").0 == :north
  expect votes("d^dT\n#d").0 == :west
  expect votes("w^wT\n#w").1 == :east
  expect votes(".^dT\n#d").0 == :east
}

test "a blocked head turns to the next best thing in another direction" {
  blocked = Outlook { ..outlook(:goat, "d..>dRT"), blocked: :east }
  expect blocked.intention().lure == Lure { tile: :daisy, direction: :west, distance: 3 }
}

test "a head that wants nothing follows the path" {
  expect votes("#.\n.^.T") == (:north, :north)
  expect votes(".^.T\n#.") == (:west, :east)
  expect votes("#^.T\n#.") == (:east, :east)
  expect votes("^#T\n.") == (:south, :south)
  expect votes(">PT") == (:east, :east)
}
