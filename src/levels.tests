import ./helpers { fewest_steps }
import ./neighbors { Neighbor }

test "every garden can be won before sunset, and par is the quickest win" {
  level = all[each(0..count)]
  expect fewest_steps(level.start()) == level.par
}

test "every garden after the first needs the lion's tricks" {
  expect fewest_steps(Level { ..all[each(1..count)], allowance: Allowance {} }.start()) is none
}

test "no garden is won just by always siding with one head" {
  ally = each(Neighbor.all)
  var chase = all[each(0..count)].start()
  while chase.ending() is none { chase = chase.after(chase.intention(ally).direction) }
  expect chase.ending() == :sunset
}
