import ./chase { Trick }
import ./grid { Direction }
import ./helpers { arrow, chase_in, line_at, style_at, text_at }
import ./levels { LevelIndex }
import ./race { Race }
import ./replay { Mishap }

// The neighbors plod east to a catch on the fifth step, so any other vote is a wrong turn.
fn after_votes(votes: [Direction]) -> App {
  var app = App { ..App.new(), screen: :race, race: Race(chase_in(">....T")) }
  for lion in votes { app.vote(lion) }
  app
}

fn offer_after(votes: [Direction]) -> Text { line_at(draw(after_votes(votes)), 1, report_row + 3) }

test offer_after {
  [:east, :east, :east, :east, :east]   => "Press p for the replay, with 0 wrong turns."
  [:north, :east, :east, :east, :west]  => "Press p for the replay, with 1 wrong turn."
  [:east, :north, :east, :south, :east] => "Press p for the replay, with 2 wrong turns."
}

test "the timeline has every step, with a mark under just the wrong turns" {
  var app = after_votes([:east, :north, :east, :south, :east])
  app.watch_replay()
  expect line_at(draw(app), 0, report_row + 3) == "[→]→ → → →"
  expect line_at(draw(app), 0, report_row + 4) == "   !   !"
}

table blame(mishap: Mishap?) -> Str {
  none             => ""
  some(:bump)      => " Wrong turn: it went nowhere."
  some(:overruled) => " Wrong turn: it wasn't your way."
  some(:astray)    => " Wrong turn: it led away from the tail."
}

// The sky, the garden and the heads, without the forecast or the ballot below the heads.
fn scenery(frame: Frame) -> List<Text> {
  List.filled_by(
    report_row,
    row => text_at(frame, 0, row, if row < 15 { columns } else { board.columns }),
  )
}

test "the replay of any race shows each vote as the player saw it, and marks its wrong turns" (
  level: LevelIndex,
  moves: [(Trick?, Direction); 22],
) {
  var app = App.new(), seen = List<List<Text>>(), reports = List<Text>()
  app.enter(level)
  for (trick, lion) in moves {
    if app.race.now.ending() is not none { break }
    if trick is some(tried) { _ = app.race.prepare(tried) }

    frame = draw(app)
    seen.push(scenery(frame))
    if not app.race.steps.is_empty() { reports.push(text_at(frame, 1, report_row, board.columns)) }
    app.vote(lion)
  }

  offer = line_at(draw(app), 1, report_row + 3)
  var film = Replay(app.race.steps) else panic("no vote was held")
  var wrong_turns = 0
  for index, step in app.race.steps {
    frame = draw(App { ..app, screen: :replay(film) })
    mishap = replay.mishap(step)
    expect scenery(frame) == seen[index]
    expect line_at(frame, 1, report_row) == "Replay {index + 1} of {seen.size}.{blame(mishap)}"
    expect line_at(frame, 1, report_row + 1) == words.report(step)
    if reports.get(index) is some(report) { expect report.trim_end() == words.report(step) }

    (column, row) = (1 + 2 * index, report_row + 3)
    expect text_at(frame, column - 1, row, 3) == "[{arrow(step.after.heading)}]"
    expect text_at(frame, column, row + 1, 1) == if mishap is none { " " } else { "!" }
    expect (style_at(frame, column, row).color == palette.alarm) == (mishap is not none)
    if mishap is not none { wrong_turns += 1 }
    film.forward()
  }

  expect offer.contains("with {wrong_turns} wrong turn")
}

test "a garden shows its own tip, and a catch its own steps and par" {
  expect draw(App { ..after_votes([]), level: 2 }).text().contains("A peacock stops both")
  expect draw(App { ..after_votes([Direction.east; 5]), level: 2 })
    .text()
    .contains(each("That took 5 steps, and par is 12.", "Enter go on"))
}

test "the title page has each garden's own best, and stars only those at par" {
  screen = draw(App { ..App.new(), best: [11, none, 12, none, none, none, none, none] }).text()
  expect screen.contains(
    each("Garden      10  11\n", "Walk           10  -\n", "Court       12  12 *\n")
  )
  expect not screen.contains("All caught!")
}

fn expect_legible(app: App) {
  for row in draw(app).runs() {
    for run in row {
      expect run.text.is_blank() or run.style.color != run.style.background
    }
  }
}

test "nothing on any screen is drawn in the color of its background" (
  level: LevelIndex,
  moves: [(Trick?, Direction); 22],
) {
  var app = App.new()
  expect_legible(app)
  expect_legible(App { ..app, is_reading_rules: true })
  expect_legible(after_votes([Direction.east; 5]))

  app.enter(level)
  for (trick, lion) in moves {
    if trick is some(tried) { app.refusal = app.race.prepare(tried) }
    expect_legible(app)
    app.vote(lion)
  }

  app.watch_replay()
  expect_legible(app)
}
