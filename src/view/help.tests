// When a race counts as helped, and when playing on from a best does.
import ../app { App }
import ../levels { LevelIndex }
import ../view {
  Deed, Win, down, escape, garden_after, keys_to_line, left, list_after_slow_in_4, par_in_1,
  par_in_4, right, screen_after, slow_in_1, slow_in_4, sunset_in_1, type_keys, up,
}

test "u isn't help, and nor is an a that shows nothing" {
  var app = garden_after(1, "j j p{left}")
  expect type_keys(edit app, "") == type_keys(edit app, "a")
  for keys in ["{escape}kulljjlllk", "auk"] {
    expect type_keys(edit app, keys).contains("That took 10 steps, and par is 10.")
  }

  expect type_keys(edit app, "u").contains("Sunset in 5 steps")
  expect type_keys(edit app, escape).contains("10  10 * waiting\n")
}

// The keys have to leave the first garden at its start.
fn is_helped_after(keys: Str) -> Bool {
  screen = screen_after(garden_after(1, keys), par_in_1)
  expect screen.contains("That took 10 steps")
  screen.contains("with help")
}

test "waiting or going back doesn't undo help, and starting afresh does" {
  expect is_helped_after(
    each("a g", "a j u", "a j p\r", "a j {escape}\r u", "{sunset_in_1} a {"u".repeat(14)}")
  )
  expect not is_helped_after(each("a n", "a {escape}\r", "{sunset_in_1} a \r"))
}

test "help after a catch leaves that catch alone, but the race's next one is helped" {
  var app = garden_after(4, slow_in_4)
  caught = type_keys(edit app, "")
  expect caught.contains("That took 16 steps, and par is 14.")
  expect type_keys(edit app, "apa{right}{left}{escape}{each("", "l")}") == caught
  expect app.bests[3].helped is none

  expect type_keys(edit app, "p\r{par_in_4}").contains("That took 14 steps with help, and par")
  both = type_keys(edit app, "u{escape}")
  expect both.contains("Terrace      14  16 (14) waiting\n") and both.contains("( ) with help")
  starred = type_keys(edit app, "\rn{par_in_4}{escape}")
  expect starred.contains("Terrace      14  14 *\n") and not starred.contains("with help")
}

test "playing on from a helped catch is helped, even from before the help came" {
  app = garden_after(1, "j j l l a j j l l l k n {escape}")
  expect screen_after(app, "p\r{par_in_1}{escape}").contains("10  - (10)\n")
}

test "playing on from an unhelped catch is helped if a later race there was" {
  app = garden_after(4, "{slow_in_4} n {each("a h", "l p a p")} {escape}")
  expect app.race.is_helped
  expect screen_after(app, "p\r{par_in_4}").contains("That took 14 steps with help, and par is 14.")
}

test "a better vote in a catch's replay makes playing on helped, and leaves that best as it was" {
  app = garden_after(4, slow_in_4)
  asked = each("{escape}pa", "{escape}pa{right}{left}", "{escape}papp", "pa{escape}{escape}p")
  expect screen_after(app, "{asked}{escape}").contains("Terrace      14  16\n")
  expect screen_after(app, "{asked}\r{par_in_4}{escape}").contains("Terrace      14  16 (14)\n")
  expect screen_after(app, "{asked}\rn{par_in_4}{escape}").contains("Terrace      14  14 *\n")
}

test "an a that shows nothing in a best's replay isn't help" {
  expect screen_after(list_after_slow_in_4(), "p{right}a{left}\r{par_in_4}")
    .contains("That took 14 steps, and par is 14.")
}

test "no help since a catch is shaken off by playing on from its best" {
  help = each(
    "u u u u u u a",
    "n a {slow_in_1} p {down} a {escape}",
    "u p {down} a p",
    "n a",
    "n {sunset_in_1} a",
  )
  var app = garden_after(1, "{slow_in_1} {help}")
  expect type_keys(edit app, escape).contains("Garden      10  12")
  expect type_keys(edit app, "p{down}\rlllk")
    .contains("That took 10 steps with help, and par is 10.")
  expect type_keys(edit app, escape).contains("10  12 (10)\n")
}

test "a catch that only equals the best doesn't clear the help that's been shown since" {
  var app = garden_after(1, "{slow_in_1} n a n")
  expect type_keys(edit app, slow_in_1).contains("That took 12 steps, and par is 10.")
  expect type_keys(edit app, "{escape}p{down}\rlllk").contains("That took 10 steps with help")
  expect type_keys(edit app, escape).contains("10  12 (10)\n")
}

test "help in another garden doesn't count when playing on from a best" {
  var app = garden_after(1, "{slow_in_1} \r")
  expect type_keys(edit app, "a").contains("Hint: ")
  expect type_keys(edit app, "{escape}{up}p{down}\rlllk{escape}").contains("10  10 *\n")
}

test "help from before a catch's fresh start doesn't count when playing on from it" {
  var app = garden_after(1, "{slow_in_1} n a n {par_in_1}")
  expect type_keys(edit app, escape).contains("10  10 *\n")
  expect type_keys(edit app, "p{left}\r{par_in_1}").contains("That took 10 steps, and par is 10.")
}

test "a better vote in a best's replay isn't help for a race that waits at that very vote" {
  var app = garden_after(1, "{slow_in_1} {escape} p {down} \r {escape}")
  expect type_keys(edit app, "p{down}a").contains("Better: vote →.")
  expect type_keys(edit app, "{escape}\rlllk{escape}").contains("10  10 *\n")
}

// What the screen has told the player of one catch.
data SeenCatch { level: LevelIndex, steps: Int, was_helped: Bool, has_help_since: Bool = false }

// Types one key at a time, and goes only by what the screen then says.
fn log_help(edit app: App, keys: Str, edit catches: List<SeenCatch>) {
  var screen = type_keys(edit app, "")
  for key in keys.chars {
    was_racing = screen.contains("g/s block")
    screen = type_keys(edit app, "{key}")
    level = levels.all.find_where(garden => screen.lines()[0].contains(garden.name)) else continue
    if was_racing and screen.cut_text("That took ").1 is some(score) {
      steps = score.cut(' ').0.to_int() else panic("the catch has no score")
      catches.push(SeenCatch { level, steps, was_helped: score.contains("with help") })
    }

    if key == 'a' and ["Hint:", "No catch is left.", "Better:"].any(help => screen.contains(help)) {
      for edit seen in catches {
        if seen.level == level { seen.has_help_since = true }
      }
    }
  }
}

test "playing on from a best is helped just if it was, or a has shown anything there since" (
  first: Win,
  deeds: [Deed; 8],
) {
  var app = App.new(), catches = List<SeenCatch>()
  for deed in [Deed.win(first, false)] + deeds[..] {
    log_help(edit app, deed.keys(app), edit catches)
    for level in 0..levels.count {
      here = catches.filter(seen => seen.level == level)
      lowest = here.sorted_by(seen => (seen.steps, seen.was_helped)).first() else continue
      var resumed = copy app
      _ = type_keys(edit resumed, "{keys_to_line(app, level)}p\r")
      expect resumed.race.is_helped == (lowest.was_helped or lowest.has_help_since)
    }
  }
}
