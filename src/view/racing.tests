// Voting, and how a race ends and starts again.
import ../app { App }
import ../grid { Direction }
import ../levels { LevelIndex }
import ../view {
  Press, TrickPress, app_in, crossing, down, escape, first_garden, has_quit_after, left, par_in_1,
  par_in_2, par_in_3, par_in_4, par_in_5, par_in_6, par_in_7, par_in_8, right, screen_after,
  sunset_in_1, type_keys, up,
}
import ../words

test "README.md's first catch runs as shown" {
  var app = App.new()
  opened = type_keys(edit app, "\r")
  for text in ["1. The Kitchen Garden", "Goat ↓", "a daisy", "Serpent →", "a warm stone"] {
    expect opened.contains(text)
  }

  expect type_keys(edit app, down).contains("Lion and Goat outvoted Serpent: ↓")
  expect type_keys(edit app, down + right + right).contains("All three agreed: →")
  expect type_keys(edit app, down + down).contains("Lion and Serpent outvoted Goat: ↓")
  expect type_keys(edit app, right + right + right).contains("All three agreed: →")
  expect type_keys(edit app, up)
    .contains("Caught it! All three heads take the credit.\n That took 10 steps, and par is 10.")
  expect type_keys(edit app, escape).contains("10  10 *\n")
  expect has_quit_after(app, "qy")
}

test "the screen shows the chimera, its tail and the keys" {
  expect screen_after(first_garden(), "").contains(each("G L S", "~~~~§", "quit"))
}

test "each head's intention and each vote's result are shown beforehand" {
  screen = screen_after(app_in(crossing), "")
  expect screen.contains(
    each("Goat ←", "a daisy,", "1 away", "Serpent →", "a hot stone,", "2 away")
  )
  expect screen.contains(each("← wins with Goat", "→ wins with Serpent", "↓ split, goes ↑"))
}

test "an arrow or a letter votes, and the screen says who outvoted whom" {
  expect screen_after(app_in(crossing), each(right, "l"))
    .contains("Lion and Serpent outvoted Goat: →")
  expect screen_after(app_in(crossing), "h").contains("Lion and Goat outvoted Serpent: ←")
  expect screen_after(app_in(crossing), up).contains("A three-way split: ↑")
  expect screen_after(app_in(">...T"), up).contains("Goat and Serpent outvoted Lion: →")
  expect screen_after(app_in("d^wT"), up).contains("A three-way split: ↑, bump!")
}

test "each arrow and each letter casts its own vote" {
  index = each(0..4)
  var app = app_in(crossing)
  _ = type_keys(edit app, each([up, right, down, left], ["k", "l", "j", "h"])[index])
  expect app.race.steps.map(step => step.ballot.lion) == [Direction.all[index]]
}

test "Space does nothing in a garden" {
  expect screen_after(app_in(crossing), " g l ") == screen_after(app_in(crossing), "gl")
}

test "the arrows on the screen are the votes that are cast" (
  level: LevelIndex,
  moves: [(TrickPress, Direction); 22],
) {
  var app = App.new()
  app.enter(level)
  for (trick, lion) in moves {
    if app.race.now.ending() is not none { break }

    screen = type_keys(edit app, trick.keys)
    app.vote(lion)
    step = app.race.steps.last() else panic("the vote wasn't recorded")
    expect screen.contains("Goat {words.arrow(step.ballot.goat)}")
    expect screen.contains("Serpent {words.arrow(step.ballot.serpent)}")
  }
}

test "a vote brings sunset a step nearer, and a trick doesn't" {
  expect screen_after(app_in(crossing), "gr").contains("Sunset in 9 steps")
  expect screen_after(app_in(crossing), each("l", "gl")).contains("Sunset in 8 steps")
}

test "the sun sets on the fourth vote after par" {
  expect screen_after(first_garden(), "").contains("Sunset in 14 steps")
  expect screen_after(first_garden(), "k".repeat(13)).contains("Sunset in 1 step ")
  expect screen_after(first_garden(), "k".repeat(14)).contains("The sun has set")
}

test "a chase ends in a catch or at sunset" {
  expect screen_after(app_in(">.T"), "ll").contains("Caught it!")
  expect screen_after(app_in(">.T", daylight: 1), "ll").contains("The sun has set")
}

test "a catch shows in the garden and in the replay" {
  expect screen_after(app_in(">.T"), "ll").contains(each("G L S", "~~~~§"))
  expect screen_after(app_in(">.T"), "llpl").contains("All three agreed: →, onto the tail!")
}

test "Enter leads on after a catch, tries again after sunset, and otherwise does nothing" {
  expect screen_after(first_garden(), par_in_1).contains("That took 10 steps, and par is 10.")
  expect screen_after(first_garden(), "{par_in_1}\r").contains("2. The Rose Walk")
  expect screen_after(first_garden(), "{sunset_in_1}\r") == screen_after(first_garden(), "")
  expect screen_after(first_garden(), "j\r") == screen_after(first_garden(), "j")
}

test "n starts the garden afresh" {
  expect screen_after(first_garden(), "jjln") == screen_after(first_garden(), "")
}

test "n stays in the same garden" {
  expect screen_after(App.new(), "j\rlln") == screen_after(App.new(), "j\r")
}

test "the whole game can be played through at par" {
  wins = [par_in_1, par_in_2, par_in_3, par_in_4, par_in_5, par_in_6, par_in_7, par_in_8]
  var app = App.new()
  expect type_keys(edit app, "\r{wins.join("\r")}\r").contains("All caught!")
  for index, level in levels.all { expect app.bests[index].unhelped?.score() == level.par }
}

test "whatever is pressed, each step on record follows from the one before" (
  level: LevelIndex,
  presses: [Press; 24],
) {
  var app = App.new()
  app.enter(level)
  for press in presses {
    expect type_keys(edit app, press.key).contains("q quit")
    if app.screen is :list { continue }

    var chase = levels.all[app.level].start()
    for step in app.race.steps {
      if step.before.trick is some(trick) { expect chase.prepare(trick) is none }
      expect step.before == chase
      chase = chase.after(step.ballot.lion)
      expect step.after == chase
    }

    // What's left of the daylight and the tricks is just what those votes would leave.
    if app.race.now.trick is some(trick) { expect chase.prepare(trick) is none }
    expect app.race.now == chase
  }
}
