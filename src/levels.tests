import ./chase { Trick }
import ./grid { Direction }
import ./neighbors { Neighbor }

// Every state that one move can lead to, with any trick or none.
fn successors(chase: Chase) -> List<Chase> {
  tricks = Neighbor.all.map(neighbor => Trick.block(neighbor))
    + Direction.all.map(direction => Trick.roar(direction))
  var choices: List<Chase> = [chase]
  for trick in tricks {
    var ready = chase
    if ready.prepare(trick) is none { choices.push(ready) }
  }

  choices.flat_map(ready => Direction.all.map(lion => ready.after(lion)))
}

// Tries every way to play, breadth first. Returns none if none of them catches the tail.
fn fewest_steps(start: Chase) -> Int? {
  var states: List<Chase> = [start]
  for steps in 1..=start.daylight {
    states = Set.of(states.flat_map(chase => successors(chase))).keys()
    if states.any(chase => chase.ending() == :caught) { return steps }
  }

  none
}

test "every garden can be won before sunset, and par is the quickest win" {
  level = all[each(0..count)]
  expect fewest_steps(level.start()) == level.par
}

test "every garden after the first needs the lion's tricks" {
  expect fewest_steps(Level { ..all[each(1..count)], allowance: Allowance {} }.start()) is none
}

test "no garden is won just by always siding with one head" {
  ally = each(Neighbor.all)
  var chase = all[each(0..count)].start()
  while chase.ending() is none { chase = chase.after(chase.intention(ally).direction) }
  expect chase.ending() == :sunset
}
