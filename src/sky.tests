fn sky(daylight: Size, day: Size) -> Text {
  var frame = Frame.new((80, 2))
  draw(edit frame, "A garden", daylight, day)
  frame.text()
}

test "the sky counts the steps to sunset, as the sun and the dots ahead of it" {
  expect sky(9, 12).contains(each("Sunset in 9 steps", sun)) and sky(9, 12).count("·") == 8
  expect sky(1, 12).contains(each("Sunset in 1 step ", "{sun}▟"))
  expect not sky(0, 12).contains(sun)
}

fn sun_column(daylight: Size, day: Size) -> Int {
  sky(daylight, day).lines()[1].find_bytes(sun) else panic("there's no sun")
}

test "the sun moves toward the palace with every step" {
  daylight = each(2..=22)
  expect sun_column(daylight - 1, 22) > sun_column(daylight, 22)
}
