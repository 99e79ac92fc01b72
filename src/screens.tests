import ./grid { Direction }
import ./helpers {
  SmallGarden, app_with, arrow, bests_of, chase_in, fewest_steps, line_at, style_at, text_at,
  try_trick,
}
import ./race { Step, WrongTurn }
import ./search { Move }

// The tail is cornered five steps to the east, so a step to the west is a wrong turn.
fn after_votes(votes: [Direction]) -> App {
  var app = app_with(chase_in("d.>...wT"))
  for lion in votes { app.vote(lion) }
  app
}

fn offer_after(first_votes: [Direction]) -> Text {
  line_at(draw(after_votes(first_votes + [Direction.east; 9])), 1, report_row + 3)
}

test offer_after {
  []                           => "Press p for the replay, with 0 wrong turns."
  [:west]                      => "Press p for the replay, with 1 wrong turn."
  [:east, :west, :east, :west] => "Press p for the replay, with 2 wrong turns."
}

test "the timeline has every step, with a mark under just the wrong turns" {
  var app = after_votes([:east, :west, :east, :west, :east])
  app.watch_replay()
  expect line_at(draw(app), 0, report_row + 3) == "[→]← → ← →"
  expect line_at(draw(app), 0, report_row + 4) == "   !   !"
}

fn draw_replay(app: App, film: Replay) -> Frame {
  draw(App { ..app, screen: :replay(Viewing { film, level: app.level, source: :race }) })
}

fn blame(wrong_turn: WrongTurn?) -> Text {
  match wrong_turn {
    none => ""
    some(:delay(1)) => " Wrong turn: it cost 1 step."
    some(:delay(steps)) => " Wrong turn: it cost {steps} steps."
    some(:lost) => " Wrong turn: it lost the race."
  }
}

// The sky, the garden and the heads, without the forecast or the ballot below the heads.
fn scenery(frame: Frame) -> List<Text> {
  List.filled_by(
    report_row,
    row => text_at(frame, 0, row, if row < 15 { columns } else { board.columns }),
  )
}

test "the replay of any race shows each vote as the player saw it, and marks its wrong turns" (
  level: LevelIndex,
  moves: [Move; 22],
) {
  var app = App.new(), seen = List<List<Text>>(), reports = List<Text>()
  app.enter(level)
  for move in moves {
    if app.race.now.ending() is not none { break }
    try_trick(edit app, move.trick)

    frame = draw(app)
    seen.push(scenery(frame))
    if not app.race.steps.is_empty() { reports.push(text_at(frame, 1, report_row, board.columns)) }
    app.vote(move.vote)
  }

  offer = line_at(draw(app), 1, report_row + 3)
  var film = Replay(app.race.steps) else panic("no vote was held")
  var wrong_turns = 0
  for index, step in app.race.steps {
    frame = draw_replay(app, film)
    wrong_turn = step.wrong_turn()
    expect scenery(frame) == seen[index]
    expect line_at(frame, 1, report_row) == "Replay {index + 1} of {seen.size}.{blame(wrong_turn)}"
    expect line_at(frame, 1, report_row + 1) == words.report(step)
    if reports.get(index) is some(report) { expect report.trim_end() == words.report(step) }

    (column, row) = (1 + 2 * index, report_row + 3)
    expect text_at(frame, column - 1, row, 3) == "[{arrow(step.after.heading)}]"
    expect text_at(frame, column, row + 1, 1) == if wrong_turn is none { " " } else { "!" }
    expect (style_at(frame, column, row).color == palette.alarm) == (wrong_turn is not none)
    if wrong_turn is not none { wrong_turns += 1 }
    film.forward()
  }

  expect offer.contains("with {wrong_turns} wrong turn")
}

// Returns what the replay says of each step, after its number.
fn verdicts(app: App) -> List<Text> {
  var film = Replay(app.race.steps) else return []
  List.filled_by(film.steps.size, _ => {
    line = line_at(draw_replay(app, film), 1, report_row)
    film.forward()
    Text((line.cut('.').1 else panic("a step has no number")).trim())
  })
}

// Follows the rule's own words, with the slow search. Both catches count from the race's start.
fn fair_verdict(index: Int, step: Step) -> Text {
  var before = step.before
  before.drop_trick()
  was = index + (fewest_steps(before) else return "")
  now = index + 1 + (fewest_steps(step.after) else return "Wrong turn: it lost the race.")
  match now - was {
    0 => ""
    1 => "Wrong turn: it cost 1 step."
    else => "Wrong turn: it cost {now - was} steps."
  }
}

// A vote with its trick, or going back to play on from a step.
type Action = play(Move) | rewind(u8)

test "a vote is blamed just if it puts off the quickest catch, and for what it cost" (
  garden: SmallGarden,
  actions: [Action; 12],
) {
  var app = app_with(garden.start())
  for action in actions {
    match action {
      :play(move) => {
        try_trick(edit app, move.trick)
        app.vote(move.vote)
      }
      :rewind(index) => if index < app.race.steps.size { app.race.rewind(index) }
    }

    steps = app.race.steps
    expect verdicts(app) == List.filled_by(steps.size, index => fair_verdict(index, steps[index]))
  }
}

// Plays to the end, and checks that the wrong turns account for how the race came out.
fn expect_accounted_for(start: Chase, par: Int, moves: [Move]) {
  var app = app_with(start)
  for move in moves {
    try_trick(edit app, move.trick)
    expect not draw(app).text().contains("rong turn") or app.race.now.ending() is not none
    app.vote(move.vote)
  }

  var blamed = verdicts(app).filter(verdict => verdict != "")
  expect line_at(draw(app), 1, report_row + 3).contains("with {blamed.size} wrong turn")
  if app.race.now.ending() == :sunset { expect blamed.pop() == "Wrong turn: it lost the race." }

  costs =
    blamed.map(verdict => verdict.words().get(4)?.to_int() else panic("{verdict} has no cost"))
  expect costs.all(cost => cost > 0)
  if app.race.now.ending() == :caught { expect costs.sum() == app.race.steps.size - par }
}

test "a win's costs add up to the steps over par, and a loss ends with the vote that lost it" (
  level: LevelIndex,
  garden: SmallGarden,
  moves: [Move; 22],
) {
  expect_accounted_for(levels.starts[level], levels.all[level].par, moves)
  if fewest_steps(garden.start()) is some(par) { expect_accounted_for(garden.start(), par, moves) }
}

test "a garden shows its own tip, and a catch its own steps and par" {
  expect draw(App { ..after_votes([]), level: 2 }).text().contains("A peacock stops both")
  expect draw(App { ..after_votes([Direction.east; 5]), level: 2 })
    .text()
    .contains(each("That took 5 steps, and par is 12.", "Enter go on"))
}

test "the list has each garden's own best, and stars only those at par" {
  var app = App.new()
  (app.bests[0], app.bests[2]) = (bests_of(11), bests_of(12))
  screen = draw(app).text()
  expect screen.contains(
    each("Garden      10  11\n", "Walk           10  -\n", "Court       12  12 *\n")
  )
  expect not screen.contains("All caught!")
}

// Returns what the list says after the first garden's par, and whether it explains the brackets.
fn listed(unhelped: Size?, helped: Size?) -> (Text, Bool) {
  var app = App.new()
  app.bests[0] = bests_of(unhelped, helped)
  (line_at(draw(app), 64, 8), draw(app).text().contains("( ) with help"))
}

test listed {
  none, none => ("-", false)
  none, 10   => ("- (10)", true)
  12, 10     => ("12 (10)", true)
  12, 12     => ("12", false)
  12, 14     => ("12", false)
  10, 10     => ("10 *", false)
}

fn expect_legible(app: App) {
  for row in draw(app).runs() {
    for run in row {
      expect run.text.is_blank() or run.style.color != run.style.background
    }
  }
}

test "nothing on any screen is drawn in the color of its background" (
  level: LevelIndex,
  moves: [Move; 22],
) {
  var app = App.new()
  expect_legible(app)
  expect_legible(App { ..app, is_confirming_quit: true })
  for rules_page in RulesPage.all { expect_legible(App { ..app, rules_page }) }
  expect_legible(after_votes([Direction.east; 5]))

  app.enter(level)
  for move in moves {
    try_trick(edit app, move.trick)
    expect_legible(app)
    app.vote(move.vote)
  }

  app.watch_replay()
  expect_legible(app)
}
