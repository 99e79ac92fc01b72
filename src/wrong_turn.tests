import ./helpers { race_after }

fn wrong_turn_in(drawing: Str, lion: Direction) -> WrongTurn? {
  race_after(drawing, 20, [lion]).steps[0].wrong_turn()
}

test wrong_turn_in {
  "d^w.T", :north => :delay(1)  // a bump
  "d^w.T", :west  => :delay(2)
  "d^w.T", :east  => none
}

test "an outvoted lion or a step away from the tail isn't blamed if it costs nothing" {
  expect wrong_turn_in(">..T", :north) is none

  // Both neighbors want to go west first, and the tail is still caught after that.
  detour = race_after("dw>.T", 20, [:west]).steps[0]
  expect detour.wrong_turn() is none and detour.quickest_after is not none
}

test "the catch isn't a wrong turn, whoever voted for it" {
  expect wrong_turn_in(">T", :west) is none
}

test "a delay past sunset loses the race, and nothing after that is blamed" {
  steps = race_after("d...>...wT", 7, [Direction.west; 3]).steps
  expect steps.map(step => step.wrong_turn()) == [:delay(2), :lost, none]
}
