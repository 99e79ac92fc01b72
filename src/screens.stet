// Lays out each screen on 80 columns by 24 rows.
import extra/tui { Frame, Style }
import ./app { App, Viewing }
import ./best { Bests }
import ./board
import ./chase { Chase, Ending }
import ./levels { LevelIndex }
import ./pages { RulesPage }
import ./palette { bold, ink }
import ./panel
import ./replay { Replay }
import ./sky
import ./vote { Head }
import ./words

pub const columns = 80
pub const rows = 24

const gold = palette.of_head(:lion)

// The list, which has a line for each garden.
const list_left = 31
const list_top = 8
const legend_row = list_top + levels.count
const all_caught_row = legend_row + 1

// The rows under the garden.
const report_row = board.top + board.rows
const advice_row = report_row + 2
const offer_row = report_row + 3

// In a replay, the heading comes first.
const replay_heading_row = report_row
const replay_report_row = report_row + 1
const timeline_row = report_row + 3
const marks_row = timeline_row + 1

pub fn blank(size: (Int, Int)) -> Frame {
  var frame = Frame.new(size)
  for row in 0..frame.rows {
    frame.put(0, row, " ".repeat(frame.columns), ink(palette.cream))
  }

  frame
}

fn draw_keys(edit frame: Frame, keys: [(Str, Str)], left: Int = 1, row: Int = rows - 1) {
  var column = left
  for (key, action) in keys {
    frame.put(column, row, key, bold(palette.cream))
    column += key.char_count() + 1
    frame.put(column, row, action, ink(palette.faint))
    column += action.char_count() + 2
  }
}

fn draw_lines(edit frame: Frame, column: Int, top: Int, text: Str, style: Style) {
  for row, line in text.lines() { frame.put(column, top + row, line, style) }
}

// The list leaves out a helped best unless it's quicker than the unhelped one, or there's no other.
fn listed_helped_best(bests: Bests) -> Size? {
  lowest = try bests.lowest()
  if lowest.is_catch_helped() { lowest.score() } else { none }
}

// Such as "10 *", "12 (10)" or "-".
fn listed_scores(bests: Bests, par: Size) -> Text {
  var scores: Text = if bests.unhelped is some(best) { "{best.score()}" } else { "-" }
  if bests.has_star(par) { scores.add(" *") }
  if listed_helped_best(bests) is some(steps) { scores.add(" ({steps})") }
  scores
}

fn garden_line(app: App, index: LevelIndex) -> Text {
  level = levels.all[index]
  scores = listed_scores(app.bests[index], level.par)
  status: Text = if app.is_waiting(index) { "{scores.pad_end(4)} waiting" } else { scores }
  "{index + 1}. {level.name.pad_end(23)} {level.par}  {status}"
}

fn draw_garden_list(edit frame: Frame, app: App) {
  frame.put(list_left + 28, list_top - 1, "par  best", ink(palette.faint))
  for index in 0..levels.count {
    (pointer, style) = if index == app.selected {
      (">", bold(gold))
    } else {
      (" ", ink(palette.cream))
    }

    frame.put(list_left, list_top + index, "{pointer} {garden_line(app, index)}", style)
  }
}

fn draw_list_notes(edit frame: Frame, app: App) {
  if app.bests.any(bests => listed_helped_best(bests) is not none) {
    frame.put(list_left + 33, legend_row, "( ) with help", ink(palette.faint))
  }

  if app.is_all_caught() {
    frame.put(list_left + 5, all_caught_row, "All caught! The tail now wants a vote.", bold(gold))
  }
}

fn list(app: App) -> Frame {
  var frame = blank((columns, rows))
  draw_lines(edit frame, 24, 1, pages.banner.join("\n"), ink(gold))
  frame.put(27, 4, "b y   y o u r   h e a d s", bold(palette.cream))
  for index, head in [Head.goat, :lion, :serpent] {
    portrait = panel.portrait(head).join("\n")
    draw_lines(edit frame, 3 + 7 * index, 7, portrait, bold(palette.of_head(head)))
  }

  draw_lines(edit frame, 3, 10, pages.body.join("\n"), ink(gold))
  frame.put(29, 16, `/\/\§`, bold(gold))
  draw_lines(edit frame, 3, 17, pages.story, ink(palette.faint))
  draw_garden_list(edit frame, app)
  draw_list_notes(edit frame, app)
  draw_keys(edit frame, [
    ("↑↓", "choose a garden"),
    ("Enter", "play"),
    ("p", "replay best"),
    ("?", "rules"),
    ("q", "quit"),
  ])
  frame
}

fn rules(page: RulesPage) -> Frame {
  var frame = blank((columns, rows))
  frame.put(3, 1, "The rules of the house", bold(gold))
  draw_lines(edit frame, 3, 3, page.text, ink(palette.cream))
  turn = match page {
    :chase => ("→", "next page: hints (a) and undo (u)")
    :help => ("←", "previous page")
  }

  draw_keys(edit frame, [turn, ("Esc", "back"), ("q", "quit")])
  frame
}

// The sky, the garden and the heads, at one moment of a race.
fn scene(level: LevelIndex, day: Size, chase: Chase) -> Frame {
  var frame = blank((columns, rows))
  sky.draw(edit frame, "{level + 1}. {levels.all[level].name}", chase.daylight, day)
  board.draw(edit frame, chase)
  panel.draw_heads(edit frame, chase)
  frame
}

fn draw_advice(edit frame: Frame, app: App) {
  if app.race.advice is some(advice) {
    frame.put(1, advice_row, words.advise(advice), bold(palette.cream))
  }
}

fn play(app: App) -> Frame {
  now = app.race.now
  var frame = scene(app.level, app.race.day(), now)
  panel.draw_forecast(edit frame, now)
  if app.race.steps.last() is some(step) {
    frame.put(1, report_row, words.report(step), ink(palette.cream))
  }

  if app.refusal is some(refusal) {
    frame.put(1, report_row + 1, words.excuse(refusal), ink(palette.alarm))
  } else if words.trick(now) is some(trick) {
    frame.put(1, report_row + 1, "{trick} Now vote.", ink(gold))
  }

  draw_advice(edit frame, app)
  tip_row = if app.race.advice is none { advice_row } else { advice_row + 1 }
  draw_lines(edit frame, 1, tip_row, levels.all[app.level].tip, ink(palette.faint))
  draw_keys(edit frame, [
    ("←↑↓→", "vote"),
    ("g/s", "block"),
    ("r", "roar"),
    ("a", "hint"),
    ("u", "undo"),
    ("p", "replay"),
    ("n", "new try"),
    ("q", "quit"),
  ])
  draw_keys(edit frame, [("Esc", "menu"), ("?", "rules")], panel.left, rows - 2)
  frame
}

fn outcome(app: App, ending: Ending) -> Frame {
  var frame = scene(app.level, app.race.day(), app.race.now)
  match ending {
    :caught => {
      frame.put(1, report_row, "Caught it! All three heads take the credit.", bold(gold))
      help = if app.race.is_catch_helped() { " with help" } else { "" }
      par = levels.all[app.level].par
      score = "That took {app.race.steps.size} steps{help}, and par is {par}."
      frame.put(1, report_row + 1, score, ink(palette.cream))
    }
    :sunset => {
      frame.put(
        1,
        report_row,
        "The sun has set, and the tail is still at large.",
        bold(palette.alarm),
      )
      frame.put(1, report_row + 1, "Each head blames the other two.", ink(palette.cream))
    }
  }

  draw_advice(edit frame, app)
  wrong_turns = app.race.steps.count(step => step.is_wrong_turn())
  offer = "Press p for the replay, with {wrong_turns.with_noun("wrong turn", "wrong turns")}."
  frame.put(1, offer_row, offer, ink(palette.cream))

  var keys: List<(Str, Str)> = match ending {
    :caught => [("Enter", "go on")]
    :sunset => [("Enter", "try again"), ("a", "hint")]
  }

  keys.append([("u", "undo"), ("p", "replay"), ("n", "new try"), ("Esc", "menu"), ("q", "quit")])
  draw_keys(edit frame, keys)
  frame
}

fn draw_replay_heading(edit frame: Frame, film: Replay) {
  position = "Replay {film.at + 1} of {film.steps.size}."
  if film.step().wrong_turn() is some(turn) {
    heading = "{position} Wrong turn: {words.wrong_turn(turn)}."
    frame.put(1, replay_heading_row, heading, bold(palette.alarm))
  } else {
    frame.put(1, replay_heading_row, position, bold(palette.cream))
  }
}

// The trick that was really used, and then any better move.
fn draw_trick_and_better(edit frame: Frame, film: Replay) {
  var column = 1
  if words.trick(film.step().before) is some(trick) {
    frame.put(column, advice_row, trick, ink(gold))
    column += trick.char_count() + 2
  }

  if film.better is some(move) {
    frame.put(column, advice_row, "Better: {words.instruction(move)}.", bold(palette.cream))
  }
}

// Every step of the race in a row, with a mark under each wrong turn.
fn draw_timeline(edit frame: Frame, film: Replay) {
  for index, step in film.steps {
    style = ink(if step.is_wrong_turn() { palette.alarm } else { palette.cream })
    column = 1 + 2 * index
    frame.put(column, timeline_row, words.arrow(step.after.heading), style)
    if step.is_wrong_turn() { frame.put(column, marks_row, "!", style) }
  }

  frame.put(2 * film.at, timeline_row, "[", bold(gold))
  frame.put(2 * film.at + 2, timeline_row, "]", bold(gold))
}

// It takes two lines, to the right of the timeline.
fn draw_drop_warning(edit frame: Frame, level: LevelIndex) {
  warning = "Enter drops the race\nwaiting in garden {level + 1}."
  draw_lines(edit frame, panel.left, timeline_row, warning, ink(palette.alarm))
}

fn playback(viewing: Viewing, dropped: LevelIndex?) -> Frame {
  film = viewing.film
  step = film.step()
  var frame = scene(viewing.level, film.day(), step.before)
  panel.draw_ballot(edit frame, step)
  draw_replay_heading(edit frame, film)
  frame.put(1, replay_report_row, words.report(step), ink(palette.cream))
  draw_trick_and_better(edit frame, film)
  draw_timeline(edit frame, film)
  if dropped is some(level) { draw_drop_warning(edit frame, level) }

  draw_keys(edit frame, [
    ("Space", if film.is_playing { "stop" } else { "play" }),
    ("←→", "step"),
    ("↑↓", "wrong turns"),
    ("a", "hint"),
    ("Enter", "vote again"),
    ("Esc", "back"),
    ("q", "quit"),
  ])
  frame
}

fn current_screen(app: App) -> Frame {
  if app.rules_page is some(page) { return rules(page) }

  match app.screen {
    :list => list(app)
    :race => if app.race.now.ending() is some(ending) { outcome(app, ending) } else { play(app) }
    :replay(viewing) => playback(viewing, app.dropped_by_playing_on())
  }
}

// The question takes the place of the key line.
fn draw_quit_question(edit frame: Frame) {
  question = "Quit and lose your bests?"
  frame.put_frame(0, rows - 1, blank((columns, 1)))
  frame.put(1, rows - 1, question, bold(palette.alarm))
  draw_keys(edit frame, [("y", "quit"), ("n", "stay")], question.char_count() + 2)
}

pub fn draw(app: App) -> Frame {
  var frame = current_screen(app)
  if app.is_confirming_quit { draw_quit_question(edit frame) }
  frame
}
