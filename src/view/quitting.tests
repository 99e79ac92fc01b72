// `q`, and the question that it asks once there's a best.
import ../app { App }
import ../view {
  Deed, Press, escape, frames_after, garden_after, has_quit_after, par_in_1, render, screen_after,
  session_with, slow_in_1, type_keys,
}

const quit_question = " Quit and lose your bests? y quit  n stay"

// The same screen, with the question in place of its key line.
fn with_question(screen: Str) -> Text { screen.replace(screen.lines()[23], quit_question) }

test "with a best, q asks first, and only n or Esc takes the question away" {
  var app = garden_after(1, "{slow_in_1} n j j a")
  before = type_keys(edit app, "")
  expect before.contains("Sunset in 12 steps") and before.contains("Hint: ")
  for key in ["q", "q", "j", "u", "?", "\r"] {
    expect type_keys(edit app, key) == with_question(before)
  }

  expect type_keys(edit app, each("n", escape)) == before
}

test "q asks for a helped best too, and a playing replay waits for the answer" {
  var app = garden_after(1, "a {par_in_1} {escape}")
  asked = type_keys(edit app, "q")
  expect asked.contains("10  - (10)\n") and asked.contains(quit_question)
  for frame in frames_after(edit app, "npq", 4) {
    expect frame.text().contains("Replay 1 of 10.") and frame.text().contains(quit_question)
  }

  for index, frame in frames_after(edit app, "n", 4) {
    expect frame.text().contains("Replay {index + 1} of 10.")
  }
}

test "an answer that arrives together with q is only an answer" {
  app = garden_after(1, "{slow_in_1} n j {each("", "p", "?")}")
  expect screen_after(app, each("qn", "q{escape}")) == screen_after(app, "")
  expect has_quit_after(app, "qy") and not has_quit_after(app, "qny")
}

test "q goes by the size that the terminal has just been given" {
  (from, to) = each((80, 79), (79, 80))
  var app = garden_after(1, slow_in_1), session = session_with("", (from, 24))
  _ = render(edit session, edit app)
  session.resize((to, 24))
  session.send_keys("q")
  expect render(edit session, edit app).text().contains(quit_question) == (to == 80)
  expect session.has_quit() == (to == 79)
}

test "the question can't be answered in a small terminal, and is still there once there's room" {
  var app = garden_after(1, "{slow_in_1} n j"), session = session_with("q")
  before = type_keys(edit app, "")
  expect before.contains("Sunset in 13 steps")
  _ = render(edit session, edit app)

  session.resize((79, 24))
  session.send_keys("yn")
  expect render(edit session, edit app).text().contains("The garden needs 80 columns and 24 rows.")
  expect not session.has_quit()

  session.resize((80, 24))
  expect render(edit session, edit app).text() == with_question(before)
  session.send_keys("n")
  expect render(edit session, edit app).text() == before
}

test "Alt-n at the question stays, and then starts the garden again" {
  var app = garden_after(1, "{slow_in_1} n j q")
  restarted = type_keys(edit app, "{escape}n")
  expect restarted.contains("Sunset in 14 steps") and not restarted.contains(quit_question)
  expect type_keys(edit app, escape).contains("Kitchen Garden      10  12\n")
}

test "after any catch, on any screen, only q and then y quits, and staying changes nothing" (
  deeds: [(Deed, Press); 8],
) {
  var app = App.new(), has_caught = false
  for (deed, stray) in deeds {
    screen = type_keys(edit app, deed.keys(app))
    if screen.contains("Caught it!") { has_caught = true }

    expect not has_quit_after(app, "y{stray.key}y")
    expect has_quit_after(app, "q", (79, 24))
    expect has_quit_after(app, "q") == not has_caught
    if not has_caught { continue }

    var asked = app
    expect type_keys(edit asked, "q") == with_question(screen)
    expect has_quit_after(asked, "y") and has_quit_after(asked, "q", (80, 23))
    expect not has_quit_after(asked, "y", (80, 23))  // The question can't be seen there.
    for key in ["n", escape, "q", stray.key] {
      expect not has_quit_after(asked, key)
      var answered = copy asked
      _ = type_keys(edit answered, key)
      expect answered == if key == "n" or key == escape { app } else { asked }
    }
  }
}
