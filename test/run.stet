// Types into the built program, PROGRAM, on a terminal of its own, and checks what it draws.
//
// Keep this to starting, one garden, the slowest keys and quitting. Test whole screens with a
// ui.Session.
import exec
import net
import settings
import tasks
import extra/tui

// Plays the program's output on `screen`, which is a terminal emulator, until that shows `text`.
fn wait_for(terminal: net.Conn, edit screen: tui.Pane, text: Str) {
  while not screen.frame(0).text().contains(text) {
    output = tasks.limit_waits(10s, () => terminal.next()) catch _ { none }
    _ = screen.push(output else panic("it didn't show {text}, but {screen.frame(0).text()}"))
  }
}

// Garden 7 has ten times the positions of any other, and its first vote has to search the most.
// This takes the best of three tries, so that a busy machine isn't blamed on the program.
fn time_first_vote(terminal: net.Conn, edit screen: tui.Pane, vote: Str, verdict: Str) {
  var fastest = 1h
  for _ in 0..3 {
    began = Clock.monotonic()
    terminal.add("{vote}p".bytes)
    wait_for(terminal, edit screen, "Replay 1 of 1.{verdict}")
    fastest = min(fastest, Clock.monotonic() - began)
    terminal.add("pn".bytes)
    wait_for(terminal, edit screen, "new try")
  }

  if fastest >= 500ms { panic("{vote} and its replay took {fastest}") }
}

fn main() {
  program = settings.program("PROGRAM") else panic("PROGRAM isn't set")
  options = exec.Start {
    input: :terminal,
    output: :terminal,
    rows: 24,
    columns: 80,
    input_permit: exec.any_input(),
  }

  // To pass arguments, write "{program} ARG" in place of `program`.
  :started(child) = exec.start(program, options) else panic("it didn't start")
  terminal = Exec.stream(child, :input) else panic("it has no terminal")
  var screen = tui.Pane.new(80, 24, 0)
  wait_for(terminal, edit screen, "choose a garden")
  terminal.add("\rjjlljjlllk".bytes)
  wait_for(terminal, edit screen, "Caught it!")
  terminal.add("p".bytes)
  wait_for(terminal, edit screen, "[→]")  // The replay has reached its third step by itself.
  terminal.add("p\x1bkk\r".bytes)
  wait_for(terminal, edit screen, "Sunset in 20 steps")
  time_first_vote(terminal, edit screen, "l", "\n")
  time_first_vote(terminal, edit screen, "sl", " Wrong turn: it cost 4 steps.")
  terminal.add("q".bytes)

  // Read to the end, since it can't end while the terminal's buffer is full.
  while tasks.limit_waits(10s, () => terminal.next()) is not none {}
  if not exec.wait_for_end(child) is :exited(0) { panic("it didn't end cleanly") }
}
