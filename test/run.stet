// Types into the built program, PROGRAM, on a terminal of its own, and checks what it draws. Each
// check starts the program anew.
//
// Keep this to starting, one garden, the slowest keys and quitting. Test whole screens with a
// ui.Session.
import exec
import settings
import tasks
import extra/tui

const enter = "\r"
const escape = "\x1b"
const open_garden_7 = "kk{enter}"  // up from garden 1, since the list wraps around

const par_in_1 = "jjlljjlllk"
const wrong_turn_in_7 = "sl"  // As the first move, it costs 4 steps.

// It takes 20 steps. Each `a` is for a hint, which readies the trick that's needed there.
const slow_in_7 = "{wrong_turn_in_7}lljlllajjjjahhhajhhhkk"

// The running program. `screen` is a terminal emulator that plays its output.
type Game { child: exec.Child, screen: tui.Pane }

fn start_game() -> Game {
  program = settings.program("PROGRAM") else panic("PROGRAM isn't set")
  options = exec.Start {
    input: :terminal,
    output: :terminal,
    rows: 24,
    columns: 80,
    input_permit: exec.any_input(),
  }

  :started(child) = exec.start(program, options) else panic("it didn't start")
  var game = Game { child, screen: tui.Pane.new(80, 24, 0) }
  game.wait_for("choose a garden")
  game
}

fn Game.send(self, keys: Str) {
  terminal = Exec.stream(@child, :input) else panic("it has no terminal")
  terminal.add(keys.bytes)
}

// Returns none once the program has ended.
fn Game.next_output(self) -> List<u8>? {
  terminal = Exec.stream(@child, :input) else panic("it has no terminal")
  tasks.limit_waits(10s, () => terminal.next())
}

fn Game.wait_for(edit self, text: Str) {
  while not @screen.frame(0).text().contains(text) {
    output = @next_output() catch _ { none }
    _ = @screen.push(output else panic("it didn't show {text}, but {@screen.frame(0).text()}"))
  }
}

// Types the keys, and waits until the screen shows the answer.
fn Game.press(edit self, keys: Str, answer: Str) {
  @send(keys)
  @wait_for(answer)
}

fn caught_in_garden_1() -> Game {
  var game = start_game()
  game.press("{enter}{par_in_1}", "Caught it!")
  game
}

fn check_replay_plays_by_itself() {
  var game = caught_in_garden_1()
  game.press("p", "[→]")  // That's its third step.
  game.press("p{escape}{open_garden_7}", "Sunset in 20 steps")
}

fn check_quitting() {
  var game = caught_in_garden_1()
  game.press("q", "Quit and lose your bests? y quit  n stay")
  game.send("y")

  // Read to the end, since it can't end while the terminal's buffer is full.
  while game.next_output() is not none {}
  if not exec.wait_for_end(game.child) is :exited(0) { panic("it didn't end cleanly") }
}

// Where in garden 7 a timed key is pressed. Both replays open at `wrong_turn_in_7`.
table Place   | keys: Str              | shows: Str {
  start       | ""                     | "Sunset in 20 steps"
  race_replay | "{wrong_turn_in_7}p"   | "Replay 1 of 1."
  best_replay | "{slow_in_7}{escape}p" | "Replay 1 of 20."
}

// This takes the best of three tries, so that a busy machine isn't blamed on the program.
fn time_keys(place: Place, keys: Str, answer: Str) {
  var fastest = 1h
  for _ in 0..3 {
    var game = start_game()
    game.press("{open_garden_7}{place.keys}", place.shows)
    began = Clock.monotonic()
    game.press(keys, answer)
    fastest = min(fastest, Clock.monotonic() - began)
  }

  if fastest >= 500ms { panic("{keys} took {fastest} at {place.name}") }
}

// Garden 7 has ten times the positions of any other, and its first keys have to search the most.
fn check_slowest_keys() {
  // The first vote, and then the replay, to see that it's been judged.
  time_keys(:start, "lp", "Replay 1 of 1.\n")
  time_keys(:start, "{wrong_turn_in_7}p", "Replay 1 of 1. Wrong turn: it cost 4 steps.")

  (hint, better) = ("Hint: vote →. Catch on step 16.", "Better: vote →.")
  time_keys(:start, "a", hint)
  time_keys(:race_replay, "a", better)
  time_keys(:best_replay, "ppa", better)     // Close it, open it again and ask.
  time_keys(:best_replay, "{enter}a", hint)  // Play on and ask.
}

fn main() {
  check_replay_plays_by_itself()
  check_slowest_keys()
  check_quitting()
}
