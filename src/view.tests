// What the tests in view/ share. They press keys and read the screen, with no terminal.
import extra/tui { Frame }
import ./helpers { app_with, chase_in }
import ./levels { LevelIndex }

pub const up = "\x1b[A"
pub const down = "\x1b[B"
pub const right = "\x1b[C"
pub const left = "\x1b[D"
pub const escape = "\x1b"

// A terminal on which these keys have been typed. The next `render` reads them.
pub fn session_with(keys: Str, size: (Int, Int) = (80, 24)) -> ui.Session {
  var session = ui.Session.new(size)
  session.send_keys(keys, uses_alt: false)
  session
}

pub fn render(edit session: ui.Session, edit app: App) -> Frame {
  session.render((edit provider) => with ui.View = edit provider { show(edit app) })
}

// Returns the text on the screen after these keys are typed.
pub fn type_keys(edit app: App, keys: Str, size: (Int, Int) = (80, 24)) -> Text {
  var session = session_with(keys, size)
  render(edit session, edit app).text()
}

// The same, but it leaves the caller's app as it was.
pub fn screen_after(take app: App, keys: Str) -> Text { type_keys(edit app, keys) }

pub fn has_quit_after(take app: App, keys: Str, size: (Int, Int) = (80, 24)) -> Bool {
  var session = session_with(keys, size)
  _ = render(edit session, edit app)
  session.has_quit()
}

// Types the keys, and returns what's drawn then and at each beat of the replay, with its colors.
pub fn frames_after(edit app: App, keys: Str, count: Size) -> List<Frame> {
  var session = session_with(keys)
  List.filled_by(count, _ => {
    frame = render(edit session, edit app)
    session.advance(replay_pace)
    frame
  })
}

// A route is the keys of a whole race. Its name ends in the number of its garden.
pub const par_in_1 = "jjlljjlllk"
pub const outvoted_par_in_1 = "jkkkjllllk"  // The lion is outvoted on its second step.
pub const slow_in_1 = "jkkkjljlllkk"        // It takes 12 steps, since its seventh vote costs 2.
const slowest_in_1 = "jkkkjljjlkkkkk"
pub const sunset_in_1 = "kkkkkkkkkkkkkk"
pub const par_in_2 = "gllkklljjll"
pub const other_par_in_2 = "slllljkkkkl"  // It blocks Serpent and not Goat.
pub const par_in_3 = "rkjllrklkllllk"
pub const par_in_4 = "shkkrkkkkhhhjjjl"
pub const slow_in_4 = "lshhkkrkkkkhhhjjjl"  // It takes 16 steps, since its first vote costs 2.
pub const par_in_5 = "llrrjjjjgjjllkkllgkk"
pub const sunset_in_5 = "gjjjjkkklllllllllljjj"  // Its first vote wastes a block, and loses.
pub const par_in_6 = "rllkrllkglklkhhkkll"
pub const par_in_7 = "llljlrrllgjjjjshhhrhj"
pub const par_in_8 = "rljsllkgllkkkhhhhjhhsk"

// Small gardens, for `app_in`.
pub const crossing = "#.\nd^.HT"  // Goat wants to go west, and Serpent east.
pub const corridor = "d.>....wT"  // A step to the west is a wrong turn.

pub fn first_garden() -> App { App { ..App.new(), screen: :race } }

pub fn app_in(drawing: Str, daylight: Size = 9) -> App {
  app_with(chase_in(drawing, daylight: daylight))
}

// Starts a garden from the list, where they're numbered from 1, and types all but the spaces.
pub fn garden_after(number: Int, keys: Str) -> App {
  var app = App.new()
  _ = type_keys(edit app, "{"j".repeat(number - 1)}\r{keys.replace(" ", "")}")
  app
}

// The list points at garden 4, while the latest race is in garden 5.
pub fn list_after_slow_in_4() -> App { garden_after(4, "{slow_in_4} \r {escape} {up}") }

// Returns the step that's shown, and whether it's playing. Steps 2 and 4 are the wrong turns.
pub fn replay_after(keys: Str) -> (Int, Bool) {
  var app = app_in(corridor)
  _ = type_keys(edit app, "llhlhlp{keys}")
  :replay(viewing) = app.screen else panic("the replay isn't shown")
  (viewing.film.at, viewing.film.is_playing)
}

// Asks before every vote, and casts the one that the screen names. Returns the keys of those votes.
pub fn follow_hints(edit app: App, catch_step: Int) -> Text {
  var typed = ""
  while app.race.now.ending() is none {
    screen = type_keys(edit app, "a")
    (_, key) = [("↑", "k"), ("→", "l"), ("↓", "j"), ("←", "h")].first_where(
      ((arrow, _)) => screen.contains("vote {arrow}. Catch on step {catch_step}.")
    ) else panic("there's no hint of step {catch_step} in {screen}")
    _ = type_keys(edit app, key)
    typed.add(key)
  }

  expect app.race.now.ending() == :caught and app.race.steps.size == catch_step
  typed
}

// What random play can press. It leaves out the keys that quit.
pub table Press | key: Str {
  north         | "k"
  east          | "l"
  south         | "j"
  west          | "h"
  goat          | "g"
  serpent       | "s"
  roar          | "r"
  ask           | "a"
  undo          | "u"
  replay        | "p"
  play          | " "
  enter         | "\r"
  escape        | "\x1b"
  new_try       | "n"
  rules         | "?"
  long_dash     | "llllllllllll"
}

// What random play can press before a vote.
pub table TrickPress | keys: Str {
  nothing            | ""
  goat               | "g"
  serpent            | "s"
  roar               | "r"
  next_roar          | "rr"
}

// Ways to win the first two gardens.
pub table Win | level: LevelIndex | keys: Str {
  agreed      | 0                 | par_in_1
  outvoted    | 0                 | outvoted_par_in_1
  slow        | 0                 | slow_in_1
  slowest     | 0                 | slowest_in_1
  by_goat     | 1                 | par_in_2
  by_serpent  | 1                 | other_par_in_2
}

// With only two gardens, catches, questions and waiting races often meet in the same one.
pub type EarlyLevel = Int where 0 <= it < 2

// Things to do from a garden's line in the list.
pub table Errand | keys: Str {
  vote           | "\rl"
  ask            | "\ra"
  ask_when_lost  | "\rn{sunset_in_1}a"
  ask_in_replay  | "\rn{sunset_in_1}pja"
  watch_best     | "p"
  ask_in_best    | "pja"
  play_on        | "pj\r"
}

// Random keys seldom catch a tail, so these mix them with longer runs of keys.
pub type Deed = win(Win, is_hinted: Bool) | visit(EarlyLevel, Errand) | press(Press)

// Returns the keys that lead from any screen to this garden's line in the list.
pub fn keys_to_line(take app: App, level: LevelIndex) -> Text {
  to_list = escape.repeat(3)
  _ = type_keys(edit app, to_list)
  to_list + "j".repeat((level - app.selected).floor_mod(levels.count))
}

pub fn Deed.keys(self, app: App) -> Text {
  match self {
    :win(win, is_hinted) => {
      start = if is_hinted { "\rnalu" } else { "\rn" }
      keys_to_line(app, win.level) + start + win.keys
    }
    :visit(level, errand) => keys_to_line(app, level) + errand.keys
    :press(press) => press.key
  }
}
