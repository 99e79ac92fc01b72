import ./helpers { chase_in }

fn picture(chase: Chase) -> Text {
  var frame = Frame.new((columns, top + rows))
  draw(edit frame, chase)
  frame.text()
}

test "each head's gaze leads to the thing that it wants" {
  expect picture(chase_in(">..dwT")).contains(`G L S  →    →    *    ~  `)
  expect picture(chase_in(">..dwT")).contains(`╰─→─╯  →    →  [\|/][▄█▄]`)
}

test "a trick's target is labeled, and no longer gazed at" {
  expect picture(chase_in(">.dwT", :block(:serpent))).contains(`╰─→─╯     [\|/]BLOCK`)
  expect picture(chase_in(">.dwT", :roar(:east))).contains("╰─→─╯  →  ROAR![▄█▄]")
}

test "the tail coils up before it hops" {
  expect picture(chase_in(">...T.")).contains("~~~~§")
  expect picture(chase_in(">...T.").after(:east)).contains(`/\/\§`)
}
