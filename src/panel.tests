import ./garden { Plan }
import ./helpers { after_trying, arrow, chase_in, line_at, style_at }
import ./levels { LevelIndex }
import ./search { Move }

fn forecast_of(chase: Chase) -> Frame {
  var frame = Frame.new((80, 24))
  draw_forecast(edit frame, chase)
  frame
}

fn vote_lines(frame: Frame, count: Size) -> List<Text> {
  List.filled_by(count, index => line_at(frame, left, votes_top + index))
}

fn forecast_in(drawing: Str) -> Text { vote_lines(forecast_of(chase_in(drawing)), 4).join("; ") }

test forecast_in {
  ">..T"     => "↑ outvoted, goes →; → all agree; ↓ outvoted, goes →; ← outvoted, goes →"
  "dw^.T"    => "↑ outvoted, goes ←; → outvoted, goes ←; ↓ outvoted, goes ←; ← all agree"
  "#.\nd^wT" => "↑ split, goes ↑; → wins with Serpent; ↓ split, goes ↑; ← wins with Goat"
  "d^wT\n#." => "↑ bumps, stays put; → wins with Serpent; ↓ bumps, stays put; ← wins with Goat"
}

// Holds the vote, and says in the forecast's words what came of it.
fn hindsight(chase: Chase, lion: Direction) -> Text {
  next = chase.after(lion)
  if next.chimera == chase.chimera { return "bumps, stays put" }

  (goat, serpent) = (chase.intention(:goat).direction, chase.intention(:serpent).direction)
  if lion == goat and lion == serpent { return "all agree" }
  if lion == goat { return "wins with Goat" }
  if lion == serpent { return "wins with Serpent" }
  "{if goat == serpent { "outvoted" } else { "split" }}, goes {arrow(next.heading)}"
}

test "every forecast comes true, and stands out if the lion gets its way" (
  level: LevelIndex,
  moves: [Move; 22],
) {
  var chase = levels.all[level].start()
  for move in moves {
    if chase.ending() is not none { break }
    chase = after_trying(chase, move.trick)

    frame = forecast_of(chase)
    for index, lion in Direction.all {
      row = votes_top + index
      next = chase.after(lion)
      expect line_at(frame, left, row) == "{arrow(lion)} {hindsight(chase, lion)}"
      expect style_at(frame, left, row).bold == (next.chimera == chase.chimera.away(lion))
    }

    chase = chase.after(move.vote)
  }
}

test "for every ballot, the replay says how each head fared and who outvoted whom" {
  (lion, goat, serpent) = (each(Direction.all), each(Direction.all), each(Direction.all))
  (verdict, goats_fate, lions_fate, serpents_fate) = if lion == goat and goat == serpent {
    ("All three agreed", "won", "won", "won")
  } else if lion == goat {
    ("Lion and Goat outvoted Serpent", "won", "won", "outvoted")
  } else if lion == serpent {
    ("Lion and Serpent outvoted Goat", "outvoted", "won", "won")
  } else if goat == serpent {
    ("Goat and Serpent outvoted Lion", "won", "outvoted", "won")
  } else {
    ("A three-way split", "tied", "tied", "tied")
  }

  before = chase_in(">..T")
  step = Step {
    before,
    ballot: vote.Ballot { lion, goat, serpent },
    after: before.after(:east),
    quickest_before: 3,
    quickest_after: 2,
    is_helped: false,
  }

  var frame = Frame.new((80, 24))
  draw_ballot(edit frame, step)
  expect vote_lines(frame, 3) == [
    "{arrow(goat)} Goat     {goats_fate}",
    "{arrow(lion)} Lion     {lions_fate}",
    "{arrow(serpent)} Serpent  {serpents_fate}",
  ]
  expect words.report(step) == "{verdict}: →"
}

fn heads_of(chase: Chase) -> List<Text> {
  var frame = Frame.new((80, 24))
  draw_heads(edit frame, chase)
  List.filled_by(11, index => line_at(frame, left, top + index))
}

test "each head has its own face, vote and reason, and the lion its allowance" {
  expect heads_of(Chase(Plan("R.>.T"), 9, Allowance { blocks: 2, roars: 1 })) == [
    `\)_(/  Goat ←`,
    `(- -)  a rose,`,
    ` \Y/   2 away`,
    "",
    `{\|/}  Lion (you)`,
    `{o.o}  2 blocks`,
    `{_w_}  1 roar`,
    "",
    ` ,-.   Serpent →`,
    `(: :)  sees nothing,`,
    ` )v(   plods on`,
  ]
}

test "the mane covers the eyes of the head that's blocked, and a roar opens the lion's mouth" {
  expect heads_of(chase_in("d^wT", :block(:goat)))[1] == `{{|}}  sees nothing,`
  expect heads_of(chase_in("d^wT", :block(:serpent)))[9] == `{{|}}  sees nothing,`
  expect heads_of(chase_in("d^wT", :roar(:east)))[6] == `{(O)}  1 roar`
}
