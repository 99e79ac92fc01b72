import ./chase { Allowance, Trick }
import ./garden { Plan }

fn chase_in(drawing: Str, trick: Trick? = none) -> Chase {
  var chase = Chase(Plan(drawing), 9, Allowance { blocks: 1, roars: 1 })
  if trick is some(chosen) { expect chase.prepare(chosen) is none }
  chase
}

fn picture(chase: Chase) -> Text {
  var frame = Frame.new((columns, top + rows))
  draw(edit frame, chase)
  frame.text()
}

test "each head's gaze leads to the thing that it wants" {
  expect picture(chase_in(">..dwT")).contains(`G L S  →    →    *    ~  `)
  expect picture(chase_in(">..dwT")).contains(`╰─→─╯  →    →  [\|/][▄█▄]`)
}

test "a trick's target is labeled, and no longer gazed at" {
  expect picture(chase_in(">.dwT", :block(:serpent))).contains(`╰─→─╯     [\|/]BLOCK`)
  expect picture(chase_in(">.dwT", :roar(:east))).contains("╰─→─╯  →  ROAR![▄█▄]")
}

test "the tail coils up before it hops" {
  expect picture(chase_in(">...T.")).contains("~~~~§")
  expect picture(chase_in(">...T.").after(:east)).contains(`/\/\§`)
}
