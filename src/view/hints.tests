// What `a` shows: a hint, "No catch is left" or a better vote.
import ../app { App }
import ../helpers { fewest_steps, try_trick }
import ../levels { LevelIndex }
import ../search { Move }
import ../view {
  app_in, corridor, escape, first_garden, follow_hints, garden_after, left, list_after_slow_in_4,
  par_in_5, replay_after, right, screen_after, slow_in_4, sunset_in_5, type_keys,
}

test "a hint readies its trick and spends nothing, and the hints lead to the catch" {
  var app = garden_after(2, "")
  hinted = type_keys(edit app, "a")
  for text in [
    "Hint: block Goat and vote →. Catch on step 10.",
    "Lion blocks Goat's view.",
    "1 block",
    "Sunset in 14 steps",
  ] {
    expect hinted.contains(text)
  }

  expect type_keys(edit app, "a") == hinted
  voted = type_keys(edit app, "l")
  expect voted.contains("0 blocks") and not voted.contains("Hint")
  expect type_keys(edit app, "la").contains("Hint: vote ↑. Catch on step 10.")
  expect follow_hints(edit app, 10) == "kklljjll"
  expect type_keys(edit app, "")
    .contains(each("That took 10 steps with help, and par is 10.", "with 0 wrong turns"))
  expect type_keys(edit app, escape).contains(each("Walk           10  - (10)\n", "( ) with help"))
}

test "a hint drops or replaces my trick, waits with the race, and goes when I go back" {
  var app = garden_after(5, "g")
  expect type_keys(edit app, "a").contains("Hint: vote →. Catch on step 16.")
  expect app.race.now.trick is none

  hinted = type_keys(edit app, "lla")
  expect hinted.contains("Hint: roar ↓ and vote ↓. Catch on step 16.")
  expect app.race.now.trick == :roar(:south)
  expect screen_after(garden_after(5, "l l r a"), "") == hinted
  for keys in ["{escape}\r", "pp", "??"] { expect type_keys(edit app, keys) == hinted }

  voted = type_keys(edit app, "j")
  expect voted.contains("0 roars") and voted.contains("Sunset in 17 steps")
  undone = type_keys(edit app, each("u", "au"))
  expect undone.contains("1 roar") and undone.contains("Sunset in 18 steps")
  expect not undone.contains("Hint") and app.race.now.trick is none
  expect type_keys(edit app, "uuu") == screen_after(garden_after(5, ""), "")
}

test "I may choose otherwise, and the next hint counts from there" {
  var app = garden_after(7, "")
  expect type_keys(edit app, "a").contains("Hint: vote →. Catch on step 16.")
  blocked = type_keys(edit app, "s")
  expect blocked.contains("Lion blocks Serpent's view.") and not blocked.contains("Hint")
  expect type_keys(edit app, "la").contains("Hint: vote →. Catch on step 20.")
  expect type_keys(edit app, "ullljla").contains("Hint: roar ↓ and vote →. Catch on step 16.")
}

test "a trick's key clears a hint even if it's refused, and a hint clears the refusal" {
  key = each("g", "s", "r")
  expect screen_after(first_garden(), "a{key}") == screen_after(first_garden(), key)
  expect screen_after(first_garden(), "{key}a") == screen_after(first_garden(), "a")
}

test "a hint hides nothing that's on the screen without it" {
  level = each(0..levels.count)
  var app = garden_after(level + 1, "")
  hinted = type_keys(edit app, "a")
  expect hinted.contains("Hint: ") and hinted.contains("a hint")

  if app.race.now.trick is some(trick) {
    _ = app.race.prepare(trick)
  } else {
    app.race.drop_trick()
  }

  for line in type_keys(edit app, "").lines() { expect hinted.contains(line.trim()) }
}

test "from anywhere in a race, the hints catch the tail on the step that the first one named" (
  level: LevelIndex,
  moves: [Move; 3],
) {
  var app = App.new()
  app.enter(level)
  for move in moves {
    try_trick(edit app, move.trick)
    app.vote(move.vote)
  }

  is_lost = fewest_steps(app.race.now) is none
  expect type_keys(edit app, "a").contains("No catch is left.") == is_lost
  if is_lost { _ = type_keys(edit app, "aa") }

  some(:hint(_, catch_step)) = app.race.advice else panic("no hint was given")
  _ = follow_hints(edit app, catch_step)
}

test "a lost race is only called lost when I ask, and asking again goes back to what lost it" {
  var app = garden_after(1, "j k k k j l j k k k")
  expect not type_keys(edit app, "").contains("No catch")
  told = type_keys(edit app, "a")
  expect told.contains("No catch is left. Press a again to redo step 8.")
  expect told.contains("Sunset in 4 steps")
  for keys in ["{escape}\r", "pp", "??"] { expect type_keys(edit app, keys) == told }

  back = type_keys(edit app, "a")
  expect back.contains("Sunset in 7 steps")
  expect back == screen_after(garden_after(1, "j k k k j l j"), "")
  expect type_keys(edit app, "a").contains("Hint: vote →. Catch on step 12.")
  expect type_keys(edit app, "lllkk")
    .contains(each("That took 12 steps with help", "with 1 wrong turn."))
}

test "I can ask after sunset, and a only goes back while its offer is shown" {
  var app = garden_after(5, sunset_in_5)
  offer = "No catch is left. Press a again to redo step 1."
  told = type_keys(edit app, "a")
  for text in [offer, "The sun has set", "a hint"] { expect told.contains(text) }
  expect type_keys(edit app, "l") == told  // It's too late for that to be a vote.

  undone = type_keys(edit app, "u")
  expect undone.contains("Sunset in 1 step ") and not undone.contains("No catch")
  again = type_keys(edit app, "a")
  expect again.contains("Sunset in 1 step ") and again.contains(offer)
  back = type_keys(edit app, "a")
  for text in ["Sunset in 20 steps", "2 blocks", "1 roar"] { expect back.contains(text) }
  expect type_keys(edit app, par_in_5).contains("That took 16 steps with help")
}

test "asking in a lost race leaves my trick alone, and a trick's key clears the answer" {
  app = garden_after(5, "gj r")
  expect screen_after(app, "a").contains(each("No catch is left.", "Lion roars a rose"))
  key = each("g", "s", "r", "j", "n")
  expect screen_after(app, "a{key}") == screen_after(app, key)
}

test "a adds a better vote to a wrong turn, which still shows all that really happened" {
  var app = garden_after(4, slow_in_4)
  caught = type_keys(edit app, "")
  expect type_keys(edit app, "a") == caught

  plain = type_keys(edit app, "p")
  expect plain.contains("Replay 1 of 16. Wrong turn: it cost 2 steps.")
  expect plain.contains("Lion and Serpent outvoted Goat") and plain.contains("a hint")
  (advised, line) = (type_keys(edit app, "a"), " Better: block Serpent and vote ←.")
  expect advised.contains(line) and advised.replace(line, "") == plain
  expect type_keys(edit app, each("{right}{left}", "pp", "{escape}p")) == plain
  expect type_keys(edit app, "a\r") == screen_after(garden_after(4, ""), "")
}

test "a better vote fits beside the trick that was really used" {
  expect screen_after(garden_after(4, "rrl"), "pa")
    .contains("Lion roars a warm stone over the wall.  Better: block Serpent and vote ←.\n")
}

// The first and the last of these three steps are wrong turns.
fn is_better_shown_after(keys: Str) -> Bool {
  screen_after(app_in(corridor), "hlhp{keys}").contains("Better: vote →.")
}

test is_better_shown_after {
  "a"   => true
  "aa"  => true
  "a??" => true
  "ah"  => true
  "ak"  => true
  "a "  => true
  "al"  => false
  "aj"  => false
  "la"  => false
  "jal" => true
  "jaj" => true
  "ja " => false
}

test "a pauses the replay at a wrong turn, and does nothing at another step" {
  expect replay_after(each("j a", "ja a")) == (2, false)
  expect replay_after("a") == (0, true)
}

test "a shows a better vote in a best's replay" {
  expect screen_after(list_after_slow_in_4(), "pa").contains("Better: block Serpent and vote ←.")
}
