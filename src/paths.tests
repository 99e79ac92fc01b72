import ./garden { Plan }

fn walk_to_tail(drawing: Str) -> Int? {
  plan = Plan(drawing)
  Paths(plan.garden, plan.chimera).steps_to(plan.tail)
}

test "a walk takes the shortest way around what's solid" {
  expect walk_to_tail(">dwT") == 3
  expect walk_to_tail(">#T\n.P.\n...") == 6
  expect walk_to_tail(">#T\n...\n.#.\n...") == 4
  expect walk_to_tail(">PT") is none
}
