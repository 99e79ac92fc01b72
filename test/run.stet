// Types into the built program, PROGRAM, on a terminal of its own, and checks what it draws.
//
// Keep this to starting, one garden, the slowest keys and quitting. Test whole screens with a
// ui.Session.
import exec
import net
import settings
import tasks
import extra/tui

// Plays the program's output on `screen`, which is a terminal emulator, until that shows `text`.
fn wait_for(terminal: net.Conn, edit screen: tui.Pane, text: Str) {
  while not screen.frame(0).text().contains(text) {
    output = tasks.limit_waits(10s, () => terminal.next()) catch _ { none }
    _ = screen.push(output else panic("it didn't show {text}, but {screen.frame(0).text()}"))
  }
}

// Garden 7 has ten times the positions of any other, and its first keys have to search the most.
// This takes the best of three tries, so that a busy machine isn't blamed on the program.
fn time_keys(terminal: net.Conn, edit screen: tui.Pane, keys: Str, answer: Str, restart: Str) {
  var fastest = 1h
  for _ in 0..3 {
    began = Clock.monotonic()
    terminal.add(keys.bytes)
    wait_for(terminal, edit screen, answer)
    fastest = min(fastest, Clock.monotonic() - began)

    // A look at the rules makes sure that the next try can't see this one's answer.
    terminal.add("{restart}?".bytes)
    wait_for(terminal, edit screen, "next page")
    terminal.add("?".bytes)
    wait_for(terminal, edit screen, "a hint")
  }

  if fastest >= 500ms { panic("{keys} took {fastest}") }
}

fn main() {
  program = settings.program("PROGRAM") else panic("PROGRAM isn't set")
  options = exec.Start {
    input: :terminal,
    output: :terminal,
    rows: 24,
    columns: 80,
    input_permit: exec.any_input(),
  }

  // To pass arguments, write "{program} ARG" in place of `program`.
  :started(child) = exec.start(program, options) else panic("it didn't start")
  terminal = Exec.stream(child, :input) else panic("it has no terminal")
  var screen = tui.Pane.new(80, 24, 0)
  wait_for(terminal, edit screen, "choose a garden")
  terminal.add("\rjjlljjlllk".bytes)
  wait_for(terminal, edit screen, "Caught it!")
  terminal.add("p".bytes)
  wait_for(terminal, edit screen, "[→]")  // The replay has reached its third step by itself.
  terminal.add("p\x1bkk\r".bytes)
  wait_for(terminal, edit screen, "Sunset in 20 steps")
  time_keys(terminal, edit screen, "lp", "Replay 1 of 1.\n", restart: "pn")
  time_keys(
    terminal,
    edit screen,
    "slp",
    "Replay 1 of 1. Wrong turn: it cost 4 steps.",
    restart: "pn",
  )
  time_keys(terminal, edit screen, "a", "Hint: vote →. Catch on step 16.", restart: "n")
  terminal.add("slp".bytes)
  wait_for(terminal, edit screen, "Replay 1 of 1.")
  time_keys(terminal, edit screen, "a", "Better: vote →.", restart: "pp")

  // Hints ready the tricks that finish this race, whose replay is then opened from the list.
  terminal.add("plljlllajjjjahhhajhhhkk\x1bp".bytes)
  wait_for(terminal, edit screen, "Replay 1 of 20.")
  time_keys(terminal, edit screen, "ppa", "Better: vote →.", restart: "pp")
  time_keys(terminal, edit screen, "\ra", "Hint: vote →. Catch on step 16.", restart: "\x1bp")
  terminal.add("q".bytes)
  wait_for(terminal, edit screen, "Quit and lose your bests? y quit  n stay")
  terminal.add("y".bytes)

  // Read to the end, since it can't end while the terminal's buffer is full.
  while tasks.limit_waits(10s, () => terminal.next()) is not none {}
  if not exec.wait_for_end(child) is :exited(0) { panic("it didn't end cleanly") }
}
