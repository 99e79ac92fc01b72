import ./grid { Spot }
import ./helpers { race_after }

test "the lion picks between the goat's way, the serpent's, and straight on" {
  crossing = "#.\nd^wT\n#."
  expect race_after(crossing, 9, [:west]).now.chimera == Spot { x: 0, y: 1 }
  expect race_after(crossing, 9, [:east]).now.chimera == Spot { x: 2, y: 1 }
  expect race_after(crossing, 9, [each(Direction.north, :south)]).now.chimera == Spot { x: 1, y: 0 }
}

test "a split walks into a hedge if that's straight on, and the daylight is lost" {
  now = race_after("###\nd^wT", 9, [:north]).now
  expect now.chimera == Spot { x: 1, y: 1 } and now.heading == :north and now.daylight == 8
}

test "a flower or a stone that's stepped on is used up" {
  now = race_after(">dw.T", 9, [:east, :east]).now
  expect now.intention(:goat).lure is none and now.garden.at(now.chimera) == :lawn
}

test "a catch on the last step counts, and one step later doesn't" {
  expect race_after(">.T", 2, [:east, :east]).now.ending() == :caught
  late = race_after(">.T", 1, [:east, :east])
  expect late.now.ending() == :sunset and late.steps.size == 1
}

test "the tail hops away after every second vote, until it's caught" {
  race = race_after(">...T......", 9, [Direction.east; 9])
  expect race.steps.map(step => step.after.tail.x) == [4, 5, 5, 6, 6, 6]
  expect race.now.ending() == :caught
}

test "the tail flees by the length of the walk, even if that's toward the chimera" {
  expect race_after(">....\n####.\n...T.", 9, [:east, :east]).now.tail == Spot { x: 2, y: 2 }
}

test "the tail stays put if it's cornered, or safe behind a peacock" {
  expect race_after(each(">...T", ">...TP", ">..PT."), 9, [:east, :east]).now.tail.x == 4
}
