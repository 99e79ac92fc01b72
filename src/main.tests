// These tests run the real main on a fake terminal. Time is simulated, so waiting takes no time.
import sockets { FakeSignals }
import system { FakeEnv, FakeLog, FakeStdin, FakeStdout }
import unix { FakeTerminal }
import extra/tui
import ./view { slow_in_1 }

with Env = FakeEnv.new(),
  Log = FakeLog.new(),
  Signals = FakeSignals.new(),
  Stdin = FakeStdin { input: [], stays_open: true },
  Stdout, Console = FakeStdout.new(),
  Terminal = FakeTerminal.new()

test "q quits, and the terminal is put back" {
  // If the q were lost, the program would rightly keep running.
  run_as_written()
  Stdin.after(2s, "q")
  expect main() == 0 and Terminal.mode is :normal
  expect Stdout.out.contains("quit")
}

test "Ctrl-C isn't a success" {
  run_as_written()
  Stdin.after(1s, "\x03")
  expect main() == 130
}

test "with a best, q waits for y or Ctrl-C, and then the terminal is put back" {
  run_as_written()
  (answer, exit_code) = each(("y", 0), ("\x03", 130))
  Stdin.after(1s, "\r{slow_in_1}nq")
  Stdin.after(2s, answer)
  expect main() == exit_code and Terminal.mode is :normal
  expect Stdout.out.contains("Quit and lose your bests?")
}

test "the terminal is put back after SIGTERM" {
  run_as_written()  // If the signal were lost, the program would rightly keep running.
  Signals.after(1s, :term)
  _ = main()
  expect Terminal.mode is :normal and Signals.exit_signal == :term
}

test "it says so if there's no terminal" {
  Terminal.attached = false
  expect main() == 1 and Log.lines.any(line => line.contains("can't use the terminal"))
}

test "a q that comes right behind Esc still quits" {
  run_as_written()
  Stdin.after(1s, "\r\x1bq")
  Stdin.after(5s, "\x03")
  expect main() == 0
}

// Every key that the game uses, but for the two that quit.
const keys = [
  "\x1b[A", "\x1b[B", "\x1b[C", "\x1b[D", "h", "j", "k", "l",
  "g", "s", "r", "a", "u", "p", "n", "?", " ", "\r", "\x1b",
]

type KeyIndex = Int where 0 <= it < keys.size

// Plays from the first garden, and returns what the terminal shows just before the game quits.
fn screen_after(presses: [Str], gap: Duration) -> Text {
  Stdin.after(1s, "\r")
  for index, press in presses { Stdin.after(2s + gap * index, press) }
  Stdin.after(1m, "q")
  expect main() == 0

  output = replace(edit Stdout.out, [])
  (while_running, _) = output.cut_bytes("\x1b[?1049l")
  var screen = tui.Pane.new(80, 24, 0)
  _ = screen.push(while_running)
  screen.frame(0).text()
}

test "keys that arrive together do what they do one at a time" (presses: [KeyIndex; 6]) {
  run_as_written()

  // Six keys at this pace are over before a replay's first beat.
  typed = presses.map(press => keys[press])
  one_at_a_time = screen_after(typed, 100ms)
  expect one_at_a_time.contains("q quit")
  expect screen_after(typed, 1ms) == one_at_a_time
}

test "Alt and a letter, or one Esc too many, doesn't throw the race away" {
  run_as_written()
  before = screen_after(["jj"], 100ms)
  expect screen_after(["jj", "\x1bb", "\r"], 100ms) == before
  expect screen_after(["jjp", "\x1b", "\x1b", "\r"], 100ms) == before
}
