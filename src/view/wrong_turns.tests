// Which votes the replay blames, and for what.
import ../app { App }
import ../view { down, garden_after, screen_after, slow_in_4, sunset_in_5, type_keys }

// Steps through the whole replay, and returns what it says of each wrong turn.
fn blamed_in(take app: App) -> List<Text> {
  screens = List.filled_by(
    app.race.steps.size,
    index => type_keys(edit app, if index == 0 { "p" } else { "l" }),
  )
  screens.filter_map(
    screen => Text((try screen.lines().first_where(line => line.contains("Wrong turn"))).trim())
  )
}

test "a win at par has no wrong turn, even where the lion is outvoted" {
  expect screen_after(garden_after(2, "gl l l l j k k k k l"), "")
    .contains(each("That took 10 steps", "with 0 wrong turns"))

  app = garden_after(7, "l l l j l rrk l gj j j j sh h h rj k")
  expect screen_after(app, "").contains(each("That took 16 steps", "with 0 wrong turns"))
  expect screen_after(app, "plllll")
    .contains(each("Replay 6 of 16.\n", "Goat and Serpent outvoted Lion"))
}

test "a wasted block loses the race, and no vote after it is blamed" {
  app = garden_after(5, sunset_in_5)
  blame = "Replay 1 of 20. Wrong turn: it lost the race."
  expect blamed_in(app) == [blame]
  expect screen_after(app, "").contains(each("The sun has set", "with 1 wrong turn."))
  expect screen_after(app, each("p", "p{down}"))
    .contains(each(blame, "Lion and Goat outvoted Serpent", "Space play", "\n !\n"))
}

test "a slower win is put down to the vote that cost the steps" {
  app = garden_after(4, slow_in_4)
  expect blamed_in(app) == ["Replay 1 of 16. Wrong turn: it cost 2 steps."]
  expect screen_after(app, "")
    .contains(each("That took 16 steps, and par is 14.", "with 1 wrong turn."))
}

test "the votes are judged afresh after playing on from the replay" {
  var app = garden_after(1, "j k k k j l j k k k k k k k")
  expect blamed_in(app) == [
    "Replay 7 of 14. Wrong turn: it cost 2 steps.",
    "Replay 8 of 14. Wrong turn: it lost the race.",
  ]
  for screen in ["The sun has set", "with 2 wrong turns."] {
    expect screen_after(app, "").contains(screen)
  }

  for index in 1..=3 {
    expect screen_after(app, "p{"l".repeat(index)}").contains("outvoted Lion")
  }

  for word in ["A three-way split", "bump!"] { expect screen_after(app, "pj").contains(word) }

  expect type_keys(edit app, "pjj\rjlkkkkk")
    .contains(each("That took 14 steps", "with 2 wrong turns."))
  expect blamed_in(app) == [
    "Replay 7 of 14. Wrong turn: it cost 2 steps.",
    "Replay 8 of 14. Wrong turn: it cost 2 steps.",
  ]
}

test "a vote is judged with its trick, even in a race that isn't over" {
  expect screen_after(garden_after(7, "sl"), "p")
    .contains(each("Replay 1 of 1. Wrong turn: it cost 4 steps.", "All three agreed"))
  expect screen_after(garden_after(7, "l"), "p").contains("Replay 1 of 1.\n")
}
