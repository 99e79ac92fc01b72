// What the tests in view/ share. They press keys and read the screen, with no terminal.
import extra/tui { Frame }
import ./best { Best }
import ./chase { Allowance, Chase }
import ./garden { Plan }
import ./helpers { best_of }
import ./levels { LevelIndex }
import ./pages
import ./race { Race }

pub const up = "\x1b[A"
pub const down = "\x1b[B"
pub const right = "\x1b[C"
pub const left = "\x1b[D"
pub const escape = "\x1b"

// A terminal on which these keys have been typed. The next `render` reads them.
pub fn session_with(keys: Str, size: (Int, Int) = (80, 24)) -> ui.Session {
  var session = ui.Session.new(size)
  session.send_keys(keys, uses_alt: false)
  session
}

pub fn render(edit session: ui.Session, edit app: App) -> Frame {
  session.render((edit provider) => with ui.View = edit provider { show(edit app) })
}

// Returns the text on the screen after these keys are typed.
pub fn type_keys(edit app: App, keys: Str, size: (Int, Int) = (80, 24)) -> Text {
  var session = session_with(keys, size)
  render(edit session, edit app).text()
}

// The same, but it leaves the caller's app as it was.
pub fn screen_after(take app: App, keys: Str) -> Text { type_keys(edit app, keys) }

fn has_quit_after(take app: App, keys: Str, size: (Int, Int) = (80, 24)) -> Bool {
  var session = session_with(keys, size)
  _ = render(edit session, edit app)
  session.has_quit()
}

// Types the keys, and returns what's drawn then and at each beat of the replay, with its colors.
fn frames_after(edit app: App, keys: Str, count: Size) -> List<Frame> {
  var session = session_with(keys)
  List.filled_by(count, _ => {
    frame = render(edit session, edit app)
    session.advance(replay_pace)
    frame
  })
}

// A route is the keys of a whole race. Its name ends in the number of its garden.
pub const par_in_1 = "jjlljjlllk"
const outvoted_par_in_1 = "jkkkjllllk"  // The lion is outvoted on its second step.
pub const slow_in_1 = "jkkkjljlllkk"    // It takes 12 steps, since its seventh vote costs 2.
const slowest_in_1 = "jkkkjljjlkkkkk"
pub const sunset_in_1 = "kkkkkkkkkkkkkk"
pub const par_in_2 = "gllkklljjll"
const other_par_in_2 = "slllljkkkkl"  // It blocks Serpent and not Goat.
pub const par_in_3 = "rkjllrklkllllk"
pub const par_in_4 = "shkkrkkkkhhhjjjl"
pub const slow_in_4 = "lshhkkrkkkkhhhjjjl"  // It takes 16 steps, since its first vote costs 2.
pub const par_in_5 = "llrrjjjjgjjllkkllgkk"

// Its first vote wastes a block, and loses the race.
pub const sunset_in_5 = "gjjjjkkklllllllllljjj"
pub const par_in_6 = "rllkrllkglklkhhkkll"
pub const par_in_7 = "llljlrrllgjjjjshhhrhj"
pub const par_in_8 = "rljsllkgllkkkhhhhjhhsk"

// Small gardens, for `app_in`.
pub const crossing = "#.\nd^.HT"  // Goat wants to go west, and Serpent east.
pub const corridor = "d.>....wT"  // A step to the west is a wrong turn.

pub fn first_garden() -> App { App { ..App.new(), screen: :race } }

pub fn app_in(drawing: Str, daylight: Size = 9) -> App {
  App {
    ..first_garden(),
    race: Race(Chase(Plan(drawing), daylight, Allowance { blocks: 1, roars: 1 })),
  }
}

// Starts a garden from the list, where they're numbered from 1, and types all but the spaces.
pub fn garden_after(number: Int, keys: Str) -> App {
  var app = App.new()
  _ = type_keys(edit app, "{"j".repeat(number - 1)}\r{keys.replace(" ", "")}")
  app
}

// The list points at garden 4, while the latest race is in garden 5.
pub fn list_after_slow_in_4() -> App { garden_after(4, "{slow_in_4} \r {escape} {up}") }

// Returns the step that's shown, and whether it's playing. Steps 2 and 4 are the wrong turns.
pub fn replay_after(keys: Str) -> (Int, Bool) {
  var app = app_in(corridor)
  _ = type_keys(edit app, "llhlhlp{keys}")
  :replay(film) = app.screen else panic("the replay isn't shown")
  (film.at, film.is_playing)
}

// Asks before every vote, and casts the one that the screen names. Returns the keys of those votes.
pub fn follow_hints(edit app: App, catch_step: Int) -> Text {
  var typed = ""
  while app.race.now.ending() is none {
    screen = type_keys(edit app, "a")
    (_, key) = [("↑", "k"), ("→", "l"), ("↓", "j"), ("←", "h")].first_where(
      ((arrow, _)) => screen.contains("vote {arrow}. Catch on step {catch_step}.")
    ) else panic("there's no hint of step {catch_step} in {screen}")
    _ = type_keys(edit app, key)
    typed.add(key)
  }

  expect app.race.now.ending() == :caught and app.race.steps.size == catch_step
  typed
}

// What random play can press. It leaves out the keys that quit.
pub table Press | key: Str {
  north         | "k"
  east          | "l"
  south         | "j"
  west          | "h"
  goat          | "g"
  serpent       | "s"
  roar          | "r"
  ask           | "a"
  undo          | "u"
  replay        | "p"
  play          | " "
  enter         | "\r"
  escape        | "\x1b"
  new_try       | "n"
  rules         | "?"
  long_dash     | "llllllllllll"
}

// What random play can press before a vote.
pub table TrickPress | keys: Str {
  nothing            | ""
  goat               | "g"
  serpent            | "s"
  roar               | "r"
  next_roar          | "rr"
}

// Ways to win the first two gardens.
pub table Win | level: LevelIndex | keys: Str {
  agreed      | 0                 | par_in_1
  outvoted    | 0                 | outvoted_par_in_1
  slow        | 0                 | slow_in_1
  slowest     | 0                 | slowest_in_1
  by_goat     | 1                 | par_in_2
  by_serpent  | 1                 | other_par_in_2
}

// With only two gardens, catches, questions and waiting races often meet in the same one.
pub type EarlyLevel = Int where 0 <= it < 2

// Things to do from a garden's line in the list.
pub table Errand | keys: Str {
  vote           | "\rl"
  ask            | "\ra"
  ask_when_lost  | "\rn{sunset_in_1}a"
  ask_in_replay  | "\rn{sunset_in_1}pja"
  watch_best     | "p"
  ask_in_best    | "pja"
  play_on        | "pj\r"
}

// Random keys seldom catch a tail, so these mix them with longer runs of keys.
pub type Deed = win(Win, is_hinted: Bool) | visit(EarlyLevel, Errand) | press(Press)

// Returns the keys that lead from any screen to this garden's line in the list.
pub fn keys_to_line(take app: App, level: LevelIndex) -> Text {
  to_list = escape.repeat(3)
  _ = type_keys(edit app, to_list)
  to_list + "j".repeat((level - app.selected).floor_mod(levels.count))
}

pub fn Deed.keys(self, app: App) -> Text {
  match self {
    :win(win, is_hinted) => {
      start = if is_hinted { "\rnalu" } else { "\rn" }
      keys_to_line(app, win.level) + start + win.keys
    }
    :visit(level, errand) => keys_to_line(app, level) + errand.keys
    :press(press) => press.key
  }
}

// The numbers of the gardens whose lines say "waiting".
fn waiting_on(screen: Str) -> List<Int> {
  expect screen.contains("choose a garden")
  var numbers = List<Int>()
  for index, level in levels.all {
    if screen.lines().any(line => line.contains(level.name) and line.contains("waiting")) {
      numbers.push(index + 1)
    }
  }

  numbers
}

test "a race waits behind the list and the rules, with its trick and its replay" {
  var app = garden_after(5, "l l r")
  before = type_keys(edit app, "")
  expect before.contains(each("Sunset in 18 steps", "Lion roars"))
  expect waiting_on(type_keys(edit app, "{escape}b")) == [5]
  expect waiting_on(type_keys(edit app, down)) == [5]
  expect type_keys(edit app, "{up}?{escape}\r") == before
  expect type_keys(edit app, "p").contains("Replay 1 of 2.")
}

test "starting another garden drops the race that was waiting" {
  var app = garden_after(1, "j j")
  expect type_keys(edit app, "{escape}{down}\r") == screen_after(garden_after(2, ""), "")
  expect waiting_on(type_keys(edit app, escape)) == []
  expect type_keys(edit app, "{up}\r") == screen_after(first_garden(), "")
}

test "a race waits even after sunset, and Enter there starts afresh" {
  var app = garden_after(5, sunset_in_5)
  expect waiting_on(type_keys(edit app, escape)) == [5]
  expect type_keys(edit app, "\r").contains(each("The sun has set", "with 1 wrong turn."))
  expect type_keys(edit app, "\r") == screen_after(garden_after(5, ""), "")
}

test "a race doesn't wait after a catch, or with no vote on record" {
  var app = garden_after(4, each(slow_in_4, "r", "lp\r", "ln"))
  expect waiting_on(type_keys(edit app, escape)) == []
  expect type_keys(edit app, "\r") == screen_after(garden_after(4, ""), "")
}

test "the list shows a garden's best, whether or not a race waits there" {
  var app = garden_after(4, slow_in_4)
  expect type_keys(edit app, escape).contains("Terrace      14  16\n")
  expect type_keys(edit app, "\rl{escape}").contains("Terrace      14  16   waiting\n")
  expect screen_after(garden_after(1, par_in_1), "nj{escape}").contains("10  10 * waiting\n")
}

test "the title page keeps each garden's quickest catch" {
  var app = App.new()
  app.best[0] = best_of(each(10, 12))
  expect type_keys(edit app, "\r{par_in_1}{escape}").contains("10  10 *")

  var slower = App { ..app_in(">...T"), best: [best_of(3); levels.count] }
  _ = type_keys(edit slower, "llll")
  expect slower.race.now.ending() == :caught and slower.best[0] == best_of(3)
}

test "a catch that only equals a best of its kind doesn't take its place" {
  help = each("", "a g")
  var app = garden_after(2, "{help} {other_par_in_2}")
  first = app.race
  expect type_keys(edit app, "n{help}{par_in_2}").contains("That took 10 steps")
  expect (app.best[1] else app.helped_best[1])?.race == first
}

test "each kind of best only gives way to a quicker catch of its own kind" {
  var app = garden_after(4, "a s {slow_in_4}")
  expect (app.best[3]?.score(), app.helped_best[3]?.score()) == (none, 16)
  _ = type_keys(edit app, "n")
  _ = follow_hints(edit app, 14)
  _ = type_keys(edit app, "nas{slow_in_4}n{slow_in_4}")
  expect (app.best[3]?.score(), app.helped_best[3]?.score()) == (16, 14)
}

test "the hints win every garden at par, which counts as all caught but earns no star" {
  var app = garden_after(1, "{par_in_1}\r")
  for level in levels.all[1..] {
    _ = follow_hints(edit app, level.par)
    _ = type_keys(edit app, "\r")
  }

  list = type_keys(edit app, "")
  expect list.contains("All caught!") and list.count("*") == 1 and list.count("- (") == 7
  for line in pages.story.lines() { expect list.contains(line) }
}

test "only a catch changes a best, and the race waits behind the other screens" (
  level: LevelIndex,
  presses: [Press; 24],
) {
  var app = App { ..App.new(), best: [best_of(99); levels.count] }
  app.enter(level)
  for press in presses {
    before = app
    _ = type_keys(edit app, press.key)

    var best = copy before.best, helped_best = copy before.helped_best
    if before.race.now.ending() is none and app.race.now.ending() == :caught {
      edit kind = if before.race.is_helped { helped_best } else { best }
      if app.race.steps.size < (kind[before.level]?.score() else 99) {
        kind[before.level] = Best(app.race)
      }
    }

    if app.screen is :replay(film) | :best_replay(film) and film.better is not none {
      shown = if app.screen is :replay(_) { app.level } else { app.selected }
      if edit best[shown] is some(kept) { kept.mark_helped() }
    }

    if app.screen is :race and app.race.advice is not none {
      if edit best[app.level] is some(kept) { kept.mark_helped() }
    }

    expect app.best == best and app.helped_best == helped_best
    if before.rules_page is not none or (before.screen is not :race and press != :enter) {
      var race = copy before.race
      if app.screen is :replay(film) and film.better is not none { race.mark_helped() }
      expect app.race == race
    }
  }
}

test "leaving a race for the list and coming back changes nothing in it" (
  level: LevelIndex,
  presses: [(Press, Press); 12],
  has_bests: Bool,
) {
  var app = App.new()
  if has_bests { app.best = [best_of(3); levels.count] }
  app.enter(level)
  for (press, stray) in presses {
    screen = type_keys(edit app, press.key)
    if app.screen is not :race or app.rules_page is not none { continue }

    (race, number) = (app.race, app.level + 1)
    if race.steps.is_empty() or race.now.ending() == :caught {
      expect waiting_on(screen_after(app, escape)) == []
      continue
    }

    // Any key but Enter can be pressed at the list. Then the player finds the garden again.
    var list = type_keys(edit app, "{escape}{if stray == :enter { "" } else { stray.key }}")
    if app.rules_page is not none or app.screen is :best_replay(_) {
      list = type_keys(edit app, escape)
    }

    expect waiting_on(list) == [number]
    while not list.contains("> {number}.") { list = type_keys(edit app, down) }
    expect type_keys(edit app, "\r") == screen and app.race == race
  }
}

test "p in the list does nothing unless that garden has a catch" {
  expect screen_after(App.new(), "").contains("p replay best")
  expect screen_after(App.new(), "p") == screen_after(App.new(), "")

  app = garden_after(1, "{par_in_1} {escape} {down}")
  expect screen_after(app, "p") == screen_after(app, "")
}

test "a best's replay plays by itself to the catch, and Esc or p returns to the list" {
  var app = garden_after(1, "{par_in_1} {escape} {down} p {up}")
  for index, frame in frames_after(edit app, "p", 10) {
    expect frame.text().contains("Replay {index + 1} of 10.")
    expect frame.text().contains("onto the tail!") == (index == 9)
  }

  expect type_keys(edit app, each("p", escape)).contains("> 1. The Kitchen Garden      10  10 *\n")
}

test "a best's replay outlasts its race, and waits behind the rules" {
  var app = list_after_slow_in_4()
  opened = type_keys(edit app, "p")
  for text in [
    "4. The Sunken Terrace",
    "Sunset in 18 steps",
    "Replay 1 of 16. Wrong turn: it cost 2 steps.",
    "Lion and Serpent outvoted Goat: →",
    "Space play",
  ] {
    expect opened.contains(text)
  }

  expect type_keys(edit app, "?{escape}") == opened
  expect type_keys(edit app, escape).contains("> 4. The Sunken Terrace      14  16\n")
}

test "a best's replay looks and plays as it did from the catch screen" (presses: [Press; 8]) {
  var caught = garden_after(4, slow_in_4), listed = list_after_slow_in_4()
  staying = presses.filter(press => press is not :replay | :escape | :enter)
  for press in [Press.replay] + staying {
    expect frames_after(edit listed, press.key, 2).map(frame => frame.runs())
      == frames_after(edit caught, press.key, 2).map(frame => frame.runs())
  }
}

test "of two equal catches, the list replays the first" {
  expect screen_after(garden_after(2, "{other_par_in_2} n {par_in_2} {escape}"), "p")
    .contains(each("Replay 1 of 10.", "Lion blocks Serpent's view.", "[→]→ → → ↓ ↑ ↑ ↑ ↑ →\n"))
}

test "of an equal helped and unhelped best, the list replays the unhelped one" {
  keys = each("{outvoted_par_in_1} n a {par_in_1}", "a {par_in_1} n {outvoted_par_in_1}")
  expect screen_after(garden_after(1, keys), "{escape}p{right}").contains("outvoted Lion: ↓")
}

test "the list replays a helped catch if it's the only one" {
  expect screen_after(garden_after(1, "a {par_in_1}"), "{escape}p").contains("Replay 1 of 10.")
}

test "watching a best, and even asking there, changes nothing in the race that waits" {
  (start, to_best, back) = each(("n", "", ""), ("\r", up, down))
  var app = garden_after(4, "{slow_in_4} {start} l l {each("r", "rl r", "a")}")
  (screen, before) = (type_keys(edit app, ""), app)
  expect type_keys(edit app, "{escape}{to_best}pa").contains("Better:")
  expect waiting_on(type_keys(edit app, "{right}{escape}")) == [before.level + 1]
  expect type_keys(edit app, "{back}\r") == screen and app.race == before.race
}

test "playing on from a best drops the race that was waiting, and can wait in its turn" {
  var app = garden_after(4, "{slow_in_4} {each("\r l {escape} {up}", "n k {escape}")}")
  resumed = type_keys(edit app, "p{right}\r")
  expect app.race == garden_after(4, "l").race
  expect waiting_on(type_keys(edit app, escape)) == [4]
  expect type_keys(edit app, "\r") == resumed
}

test "the list replays the lowest best on the line, as each kind overtakes the other" {
  var app = garden_after(1, "{slow_in_1} {escape}")
  for frame in frames_after(edit app, "p", 9)[6..] {
    expect frame.text().contains("Replay 7 of 12. Wrong turn: it cost 2 steps.")
  }

  expect type_keys(edit app, "a").contains("Better: vote →.")
  expect type_keys(edit app, "{escape}\ra{par_in_1}{escape}").contains("10  12 (10)\n")
  helped = type_keys(edit app, "p{right}")
  expect helped.contains("Replay 2 of 10.") and helped.contains("All three agreed: ↓")
  expect type_keys(edit app, "{escape}\r{outvoted_par_in_1}{escape}").contains("10  10 *\n")
  expect type_keys(edit app, "p{right}")
    .contains(each("Replay 2 of 10.", "Goat and Serpent outvoted Lion: ↓"))
}

// Types one key at a time, and adds each catch to its garden's list.
fn log_catches(edit app: App, keys: Str, edit catches: [List<Race>]) {
  for key in keys.chars {
    was_on = app.race.now.ending() is none
    _ = type_keys(edit app, "{key}")
    if was_on and app.race.now.ending() == :caught { catches[app.level].push(app.race) }
  }
}

test "whatever I've played since, the list replays the catch behind the lowest best on its line" (
  rounds: [(Win, Bool, [Press; 6]); 4],
) {
  var app = App.new(), catches = List.filled(levels.count, List<Race>())
  for (win, is_helped, presses) in rounds {
    app.rules_page = none
    app.enter(win.level)
    if is_helped { app.race.mark_helped() }
    log_catches(edit app, win.keys, edit catches)
    expect app.race.now.ending() == :caught
    log_catches(edit app, "{escape}p{presses.map(press => press.key).join("")}", edit catches)

    for level, races in catches {
      quickest = races.sorted_by(race => (race.steps.size, race.is_helped)).first() else continue
      var list = App { ..app, screen: :title, rules_page: none, selected: level }
      screen = type_keys(edit list, "")
      (_, some(line)) = screen.cut_text(levels.all[level].name) else panic("it isn't listed")
      numbers =
        line.lines()[0].words().filter_map(word => word.trim_prefix("(").trim_suffix(")").to_int())

      _ = type_keys(edit list, "p")
      :best_replay(film) = list.screen else panic("the replay isn't shown")
      expect film.steps == quickest.steps and film.steps.size == numbers[1..].min()
      expect type_keys(edit list, right.repeat(film.steps.size - 1)).contains("onto the tail!")
    }
  }
}

const quit_question = " Quit and lose your bests? y quit  n stay"

// The same screen, with the question in place of its key line.
fn with_question(screen: Str) -> Text { screen.replace(screen.lines()[23], quit_question) }

test "with a best, q asks first, and only n or Esc takes the question away" {
  var app = garden_after(1, "{slow_in_1} n j j a")
  before = type_keys(edit app, "")
  expect before.contains("Sunset in 12 steps") and before.contains("Hint: ")
  for key in ["q", "q", "j", "u", "?", "\r"] {
    expect type_keys(edit app, key) == with_question(before)
  }

  expect type_keys(edit app, each("n", escape)) == before
}

test "q asks for a helped best too, and a playing replay waits for the answer" {
  var app = garden_after(1, "a {par_in_1} {escape}")
  asked = type_keys(edit app, "q")
  expect asked.contains("10  - (10)\n") and asked.contains(quit_question)
  for frame in frames_after(edit app, "npq", 4) {
    expect frame.text().contains("Replay 1 of 10.") and frame.text().contains(quit_question)
  }

  for index, frame in frames_after(edit app, "n", 4) {
    expect frame.text().contains("Replay {index + 1} of 10.")
  }
}

test "an answer that arrives together with q is only an answer" {
  app = garden_after(1, "{slow_in_1} n j {each("", "p", "?")}")
  expect screen_after(app, each("qn", "q{escape}")) == screen_after(app, "")
  expect has_quit_after(app, "qy") and not has_quit_after(app, "qny")
}

test "q goes by the size that the terminal has just been given" {
  (from, to) = each((80, 79), (79, 80))
  var app = garden_after(1, slow_in_1), session = session_with("", (from, 24))
  _ = render(edit session, edit app)
  session.resize((to, 24))
  session.send_keys("q")
  expect render(edit session, edit app).text().contains(quit_question) == (to == 80)
  expect session.has_quit() == (to == 79)
}

test "after any catch, on any screen, only q and then y quits, and staying changes nothing" (
  deeds: [(Deed, Press); 8],
) {
  var app = App.new(), has_caught = false
  for (deed, stray) in deeds {
    screen = type_keys(edit app, deed.keys(app))
    if screen.contains("Caught it!") { has_caught = true }

    expect not has_quit_after(app, "y{stray.key}y")
    expect has_quit_after(app, "q", (79, 24))
    expect has_quit_after(app, "q") == not has_caught
    if not has_caught { continue }

    var asked = app
    expect type_keys(edit asked, "q") == with_question(screen)
    expect has_quit_after(asked, "y") and has_quit_after(asked, "q", (80, 23))
    expect not has_quit_after(asked, "y", (80, 23))  // The question can't be seen there.
    for key in ["n", escape, "q", stray.key] {
      expect not has_quit_after(asked, key)
      var answered = copy asked
      _ = type_keys(edit answered, key)
      expect answered == if key == "n" or key == escape { app } else { asked }
    }
  }
}

// The number of the garden whose race the screen says that Enter drops. That takes two lines.
fn warned_of(screen: Str) -> Int? {
  warning = try screen.cut_text(" Enter drops the race\n").1
  number = try warning.lines()[0].cut_text(" waiting in garden ").1
  (try number.strip_suffix(".")).to_int()
}

test "a best's replay says which waiting race Enter drops, and a race's own replay doesn't" {
  var app = garden_after(1, slow_in_1)
  for keys in ["{escape}p", "{escape}jjjj\rllp"] {
    screen = type_keys(edit app, keys)
    expect screen.contains("Replay 1 of") and not screen.contains("waiting")
  }

  expect warned_of(type_keys(edit app, "{escape}{escape}kkkkp")) == 5
  expect waiting_on(type_keys(edit app, escape)) == [5]
  expect waiting_on(type_keys(edit app, "p{left}\r{escape}")) == []
}

test "a best's replay tells of a race that waits in the same garden, beside a better vote" {
  screen = screen_after(garden_after(1, "{slow_in_1} {escape} p {down} \r {escape}"), "p{down}a")
  expect screen.contains("Better: vote →.") and warned_of(screen) == 1
}

test "a race that waits is only ever dropped from a screen that names it" (
  rounds: [(Deed, Deed, EarlyLevel); 3],
) {
  var app = garden_after(1, "{slow_in_1} \r {par_in_2} \r l")
  deeds = rounds.flat_map(((first, second, level)) => [first, second, :visit(level, :watch_best)])
  for deed in deeds {
    screen = type_keys(edit app, deed.keys(app))
    waiting = waiting_on(screen_after(app, keys_to_line(app, 0))).first()
    is_watching_best = app.screen is :best_replay(_) and app.rules_page is none
    expect warned_of(screen) == if is_watching_best { waiting } else { none }
    if waiting is none or app.screen is :race | :replay(_) { continue }

    for press in Press.all {
      var pressed = copy app
      _ = type_keys(edit pressed, press.key)
      if pressed.race != app.race {
        expect (warned_of(screen) else waiting_on(screen).first()) == waiting
      }
    }
  }
}

test "the warning is on every step of the longest replay, and covers nothing" {
  longest = levels.starts.map(start => start.daylight).max() else panic("there's no garden")
  var plain = App.new(), warned = garden_after(8, "l {escape} {down}")
  (plain.best[0], warned.best[0]) = (best_of(longest), best_of(longest))
  for index in 0..longest {
    keys = if index == 0 { "pa" } else { "la" }
    (under, over) = (type_keys(edit plain, keys), type_keys(edit warned, keys))
    expect warned_of(over) == 8
    for row, line in under.lines() { expect over.lines()[row].starts_with(line) }
  }
}
