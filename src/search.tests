import ./garden { Plan }
import ./helpers { SmallGarden, after_trying, chase_in, fair_move, fewest_steps }
import ./levels

test "the quickest catch from the start of each garden is its par" {
  level = levels.all[each(0..levels.count)]
  expect quickest_catch(level.start()) == level.par
}

test "a catch on the last step of daylight is found, and none after it" {
  expect quickest_catch(Chase(Plan(">...T"), 4)) == 4
  expect quickest_catch(Chase(Plan(">...T"), each(0, 3))) is none
}

test "a trick that's ready can be taken back" {
  expect quickest_catch(chase_in("d>PT", :roar(:west))) == quickest_catch(chase_in("d>PT"))
  expect quickest_catch(chase_in("d>PT")) is not none
}

test "at every moment of a race, it agrees with a search that leaves nothing out" (
  garden: SmallGarden,
  moves: [Move; 8],
) {
  var chase = garden.start()
  for move in moves {
    if chase.ending() is not none { break }
    chase = after_trying(chase, move.trick)

    chase = chase.after(move.vote)
    expect quickest_catch(chase) == fewest_steps(chase)
  }
}

test "the best move's vote is the way that the body goes, though any other would do as well" {
  expect best_move(chase_in(">.T"), 2) == Move { trick: none, vote: :east }
  expect best_move(chase_in(">.T"), 1) is none
}

test "at every moment of a race, the best move is the first of the quickest" (
  garden: SmallGarden,
  moves: [Move; 8],
) {
  var chase = garden.start()
  for move in moves {
    chase = after_trying(chase, move.trick)
    expect best_move(chase, quickest_catch(chase) else chase.daylight) == fair_move(chase)
    if chase.ending() is not none { break }

    chase = chase.after(move.vote)
  }
}
