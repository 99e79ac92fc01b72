import ./helpers { chase_in }

test "a block turns a head to its second choice, for one vote" {
  expect chase_in("Rw.^.dT").after(:east).heading == :west

  next = chase_in("Rw.^.dT", :block(:goat)).after(:east)
  expect next.heading == :east and next.allowance == Allowance { roars: 1 }
  expect next.intention(:goat).direction == :west
}

test "roaring a peacock away shows what was behind it, and opens the way" {
  next = chase_in("dw^PRT", :roar(:east)).after(:east)
  expect next.chimera.x == 3 and next.allowance == Allowance { blocks: 1 }
}

test "a roar removes only the nearest thing, however far off, and for good" {
  garden = chase_in("^T.......HR", :roar(:east)).after(:north).garden
  expect garden.at(Spot { x: 9, y: 0 }) == :lawn and garden.at(Spot { x: 10, y: 0 }) == :rose
}

test "a second trick takes the place of the first, which leaves no trace" {
  var swapped = chase_in("dw^PRT", :roar(:east))
  expect swapped.prepare(:block(:goat)) is none
  expect swapped == chase_in("dw^PRT", :block(:goat))

  var chase = chase_in("dw^PRT", :roar(:east))
  chase.drop_trick()
  expect chase == chase_in("dw^PRT")
}

test "a trick that has nothing to work on is refused" {
  var chase = chase_in("R#^.T")
  expect chase.prepare(:block(each(Neighbor.all))) == :nothing_to_hide
  expect chase.prepare(:roar(each(Direction.all))) == :nothing_to_roar_at
  expect chase.trick is none
}

test "a trick is refused once its allowance is spent, or the chase is over" {
  expect chase_in(">.ddT", :block(:goat)).after(:east).refusal(:block(:goat)) == :no_blocks
  expect chase_in(">.ddT", :roar(:east)).after(:east).refusal(:roar(:east)) == :no_roars
  expect chase_in(">Td").after(:east).refusal(:roar(:east)) == :chase_over
}
