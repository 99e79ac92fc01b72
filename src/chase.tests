const one_of_each = Allowance { blocks: 1, roars: 1 }

fn prepared(drawing: Str, tricks: [Trick]) -> Chase {
  var chase = Chase(Plan(drawing), 9, one_of_each)
  for trick in tricks { expect chase.prepare(trick) is none }
  chase
}

test "a block turns a head to its second choice, for one vote" {
  expect prepared("Rw.^.dT", []).after(:east).heading == :west

  next = prepared("Rw.^.dT", [:block(:goat)]).after(:east)
  expect next.heading == :east and next.allowance == Allowance { roars: 1 }
  expect next.intention(:goat).direction == :west
}

test "roaring a peacock away shows what was behind it, and opens the way" {
  next = prepared("dw^PRT", [:roar(:east)]).after(:east)
  expect next.chimera.x == 3 and next.allowance == Allowance { blocks: 1 }
}

test "a roar removes only the nearest thing, however far off, and for good" {
  garden = prepared("^T.......HR", [:roar(:east)]).after(:north).garden
  expect garden.at(Spot { x: 9, y: 0 }) == :lawn and garden.at(Spot { x: 10, y: 0 }) == :rose
}

test "a second trick takes the place of the first, which leaves no trace" {
  expect prepared("dw^PRT", [:roar(:east), :block(:goat)]) == prepared("dw^PRT", [:block(:goat)])

  var chase = prepared("dw^PRT", [:roar(:east)])
  chase.drop_trick()
  expect chase == prepared("dw^PRT", [])
}

test "a trick that has nothing to work on is refused" {
  var chase = prepared("R#^.T", [])
  expect chase.prepare(:block(each(Neighbor.all))) == :nothing_to_hide
  expect chase.prepare(:roar(each(Direction.all))) == :nothing_to_roar_at
  expect chase.trick is none
}

test "a trick is refused once its allowance is spent, or the chase is over" {
  expect prepared(">.ddT", [:block(:goat)]).after(:east).refusal(:block(:goat)) == :no_blocks
  expect prepared(">.ddT", [:roar(:east)]).after(:east).refusal(:roar(:east)) == :no_roars
  expect prepared(">Td", []).after(:east).refusal(:roar(:east)) == :chase_over
}
