// A terminal that's too small, or larger than the game.
import ../view { app_in, crossing, first_garden, render, session_with, type_keys }

test "no vote is cast while the terminal is too small" {
  var app = app_in(crossing)
  expect type_keys(edit app, "l", each((79, 24), (80, 23))).contains("needs 80 columns and 24 rows")
  expect app.race.steps.is_empty()
}

test "in a small terminal the replay waits, keys aren't kept for later, and q quits" {
  var app = app_in(">......T"), session = session_with("l\r", (79, 24))
  before = type_keys(edit app, "lllp")
  _ = render(edit session, edit app)
  session.advance(5s)
  _ = render(edit session, edit app)
  session.resize((80, 24))
  expect render(edit session, edit app).text() == before

  session.resize((79, 24))
  session.send_keys("q")
  _ = render(edit session, edit app)
  expect session.has_quit()
}

test "a larger terminal has the same screen in its middle" {
  var app = first_garden()
  (small, large) = (type_keys(edit app, ""), type_keys(edit app, "", (100, 30)))
  for row, line in small.lines() {
    expect large.lines()[row + 3] == (" ".repeat(10) + line).trim_end()
  }
}
