// The race that waits behind the list, what drops it, and the warning of that.
import ../app { App }
import ../helpers { bests_of }
import ../levels { LevelIndex }
import ../view {
  Deed, EarlyLevel, Press, down, escape, first_garden, garden_after, keys_to_line, left, par_in_1,
  par_in_2, right, screen_after, slow_in_1, slow_in_4, sunset_in_1, sunset_in_5, type_keys, up,
}

// The numbers of the gardens whose lines say "waiting".
fn waiting_on(screen: Str) -> List<Int> {
  expect screen.contains("choose a garden")
  var numbers = List<Int>()
  for index, level in levels.all {
    if screen.lines().any(line => line.contains(level.name) and line.contains("waiting")) {
      numbers.push(index + 1)
    }
  }

  numbers
}

// The number of the garden whose race the screen says that Enter drops. That takes two lines.
fn warned_of(screen: Str) -> Int? {
  warning = try screen.cut_text(" Enter drops the race\n").1
  number = try warning.lines()[0].cut_text(" waiting in garden ").1
  (try number.strip_suffix(".")).to_int()
}

fn is_in_best_replay(app: App) -> Bool {
  app.screen is :replay(viewing) and viewing.source == :best
}

test "a race waits behind the list and the rules, with its trick and its replay" {
  var app = garden_after(5, "l l r")
  before = type_keys(edit app, "")
  expect before.contains(each("Sunset in 18 steps", "Lion roars"))
  expect waiting_on(type_keys(edit app, "{escape}b")) == [5]
  expect waiting_on(type_keys(edit app, down)) == [5]
  expect type_keys(edit app, "{up}?{escape}\r") == before
  expect type_keys(edit app, "p").contains("Replay 1 of 2.")
}

test "a race waits even after sunset, and Enter there starts afresh" {
  var app = garden_after(5, sunset_in_5)
  expect waiting_on(type_keys(edit app, escape)) == [5]
  expect type_keys(edit app, "\r").contains(each("The sun has set", "with 1 wrong turn."))
  expect type_keys(edit app, "\r") == screen_after(garden_after(5, ""), "")
}

test "a race doesn't wait after a catch, or with no vote on record" {
  var app = garden_after(4, each(slow_in_4, "r", "lp\r", "ln"))
  expect waiting_on(type_keys(edit app, escape)) == []
  expect type_keys(edit app, "\r") == screen_after(garden_after(4, ""), "")
}

test "the list shows a garden's best, whether or not a race waits there" {
  var app = garden_after(4, slow_in_4)
  expect type_keys(edit app, escape).contains("Terrace      14  16\n")
  expect type_keys(edit app, "\rl{escape}").contains("Terrace      14  16   waiting\n")
  expect screen_after(garden_after(1, par_in_1), "nj{escape}").contains("10  10 * waiting\n")
}

test "watching a best, and even asking there, changes nothing in the race that waits" {
  (start, to_best, back) = each(("n", "", ""), ("\r", up, down))
  var app = garden_after(4, "{slow_in_4} {start} l l {each("r", "rl r", "a")}")
  (screen, before) = (type_keys(edit app, ""), app)
  expect type_keys(edit app, "{escape}{to_best}pa").contains("Better:")
  expect waiting_on(type_keys(edit app, "{right}{escape}")) == [before.level + 1]
  expect type_keys(edit app, "{back}\r") == screen and app.race == before.race
}

test "leaving a race for the list and coming back changes nothing in it" (
  level: LevelIndex,
  presses: [(Press, Press); 12],
  has_bests: Bool,
) {
  var app = App.new()
  if has_bests { app.bests = [bests_of(3); levels.count] }
  app.enter(level)
  for (press, stray) in presses {
    screen = type_keys(edit app, press.key)
    if app.screen is not :race or app.rules_page is not none { continue }

    (race, number) = (app.race, app.level + 1)
    if race.steps.is_empty() or race.now.ending() == :caught {
      expect waiting_on(screen_after(app, escape)) == []
      continue
    }

    // Any key but Enter can be pressed at the list. Then the player finds the garden again.
    var list = type_keys(edit app, "{escape}{if stray == :enter { "" } else { stray.key }}")
    if app.rules_page is not none or is_in_best_replay(app) { list = type_keys(edit app, escape) }

    expect waiting_on(list) == [number]
    while not list.contains("> {number}.") { list = type_keys(edit app, down) }
    expect type_keys(edit app, "\r") == screen and app.race == race
  }
}

test "starting another garden drops the race that was waiting" {
  var app = garden_after(1, "j j")
  expect type_keys(edit app, "{escape}{down}\r") == screen_after(garden_after(2, ""), "")
  expect waiting_on(type_keys(edit app, escape)) == []
  expect type_keys(edit app, "{up}\r") == screen_after(first_garden(), "")
}

test "playing on from a best drops the race that was waiting, and can wait in its turn" {
  var app = garden_after(4, "{slow_in_4} {each("\r l {escape} {up}", "n k {escape}")}")
  resumed = type_keys(edit app, "p{right}\r")
  expect app.race == garden_after(4, "l").race
  expect waiting_on(type_keys(edit app, escape)) == [4]
  expect type_keys(edit app, "\r") == resumed
}

test "a best's replay says which waiting race Enter drops, and a race's own replay doesn't" {
  var app = garden_after(1, slow_in_1)
  for keys in ["{escape}p", "{escape}jjjj\rllp"] {
    screen = type_keys(edit app, keys)
    expect screen.contains("Replay 1 of") and not screen.contains("waiting")
  }

  expect warned_of(type_keys(edit app, "{escape}{escape}kkkkp")) == 5
  expect waiting_on(type_keys(edit app, escape)) == [5]
  expect waiting_on(type_keys(edit app, "p{left}\r{escape}")) == []
}

test "a best's replay tells of a race that waits in the same garden, beside a better vote" {
  screen = screen_after(garden_after(1, "{slow_in_1} {escape} p {down} \r {escape}"), "p{down}a")
  expect screen.contains("Better: vote →.") and warned_of(screen) == 1
}

test "a best's replay tells of a race that waits after sunset, and Esc leaves it waiting" {
  var app = garden_after(1, "{slow_in_1} n")
  sunset = type_keys(edit app, sunset_in_1)
  expect sunset.contains("The sun has set")
  watched = type_keys(edit app, "{escape}p")
  expect watched.contains("Replay 1 of 12.") and warned_of(watched) == 1
  expect type_keys(edit app, "{escape}\r") == sunset
}

test "a race that waits is only ever dropped from a screen that names it" (
  rounds: [(Deed, Deed, EarlyLevel); 3],
) {
  var app = garden_after(1, "{slow_in_1} \r {par_in_2} \r l")
  deeds = rounds.flat_map(((first, second, level)) => [first, second, :visit(level, :watch_best)])
  for deed in deeds {
    screen = type_keys(edit app, deed.keys(app))
    waiting = waiting_on(screen_after(app, keys_to_line(app, 0))).first()
    is_watching_best = is_in_best_replay(app) and app.rules_page is none
    expect warned_of(screen) == if is_watching_best { waiting } else { none }
    if waiting is none or not (app.screen is :list or is_in_best_replay(app)) { continue }

    for press in Press.all {
      var pressed = copy app
      _ = type_keys(edit pressed, press.key)
      if pressed.race != app.race {
        expect (warned_of(screen) else waiting_on(screen).first()) == waiting
      }
    }
  }
}

test "the warning is on every step of the longest replay, and covers nothing" {
  longest = levels.starts.map(start => start.daylight).max() else panic("there's no garden")
  var plain = App.new(), warned = garden_after(8, "l {escape} {down}")
  (plain.bests[0], warned.bests[0]) = (bests_of(longest), bests_of(longest))
  for index in 0..longest {
    keys = if index == 0 { "pa" } else { "la" }
    (under, over) = (type_keys(edit plain, keys), type_keys(edit warned, keys))
    expect warned_of(over) == 8
    for row, line in under.lines() { expect over.lines()[row].starts_with(line) }
  }
}
