// Returns the step and the verdict for a chimera that's heading north.
fn outcome(lion: Direction, goat: Direction, serpent: Direction) -> (Direction, Verdict) {
  ballot = Ballot { lion, goat, serpent }
  (ballot.decide(:north), ballot.verdict())
}

test "two matching votes decide the step" {
  expect outcome(:east, :east, :east) == (:east, :unanimous)
  expect outcome(:east, :east, :north) == (:east, :outvoted(:serpent))
  expect outcome(:south, :west, :south) == (:south, :outvoted(:goat))
  expect outcome(:north, :west, :west) == (:west, :outvoted(:lion))
}

test "a split goes straight, even if no head voted for that" {
  expect outcome(:north, :west, :east) == (:north, :split)
  expect outcome(:south, :west, :east) == (:north, :split)
}
