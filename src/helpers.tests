// Sets up small chases, solves them the slow way, and reads back what was drawn.
import extra/tui { Frame, Style }
import ./app { App }
import ./best { Bests }
import ./chase { Allowance, Chase, Trick }
import ./garden { Plan, Tile }
import ./grid { Direction }
import ./neighbors { Neighbor }
import ./race { Race }
import ./search { Move }

// The lion has one block and one roar. A trick that's given has to be allowed.
pub fn chase_in(drawing: Str, trick: Trick? = none, daylight: Size = 9) -> Chase {
  var chase = Chase(Plan(drawing), daylight, Allowance { blocks: 1, roars: 1 })
  if trick is some(chosen) { expect chase.prepare(chosen) is none }
  chase
}

// The lion has no tricks.
pub fn race_after(drawing: Str, daylight: Size, votes: [Direction]) -> Race {
  var race = Race(Chase(Plan(drawing), daylight))
  for lion in votes { race.vote(lion) }
  race
}

// The game, with this chase on the screen in place of the first garden's.
pub fn app_with(start: Chase) -> App { App { ..App.new(), screen: :race, race: Race(start) } }

// Readies a trick that was drawn at random. If it's none or it's refused, nothing changes.
pub fn after_trying(take chase: Chase, trick: Trick?) -> Chase {
  if trick is some(tried) { _ = chase.prepare(tried) }
  chase
}

// The same in the game, which shows any refusal.
pub fn try_trick(edit app: App, trick: Trick?) {
  if trick is some(tried) { app.refusal = app.race.prepare(tried) }
}

// A catch in so many steps, of which all but the last two bump into the wall.
fn catch_in(steps: Size, is_helped: Bool) -> Race {
  var race = Race(Chase(Plan("d^wT"), steps))
  if is_helped { race.mark_helped() }
  for index in 0..steps {
    race.vote(if index < steps - 2 { :north } else { :east })
  }

  expect race.steps.size == steps and race.now.ending() == :caught
  race
}

// A garden's bests, by their steps.
pub fn bests_of(unhelped: Size?, helped: Size? = none) -> Bests {
  var bests = Bests()
  if unhelped is some(steps) { bests.record(catch_in(steps, is_helped: false)) }
  if helped is some(steps) { bests.record(catch_in(steps, is_helped: true)) }
  bests
}

// A garden for tests to draw at random, which is small enough to search in full at every vote.
pub data SmallGarden { tiles: [Tile; 8], blocks: Few, roars: Few }
type Few = Int where 0 <= it <= 2

pub fn SmallGarden.start(self) -> Chase {
  [a, b, c, d, e, f, g, h] = @tiles
  drawing = """
    {a.mark}.{b.mark}.{c.mark}
    >.{d.mark}T{e.mark}
    {f.mark}.{g.mark}.{h.mark}
    """
  Chase(Plan(drawing), 8, Allowance { blocks: @blocks, roars: @roars })
}

// Every state that one move can lead to, with any trick or none.
fn successors(chase: Chase) -> List<Chase> {
  tricks = Neighbor.all.map(neighbor => Trick.block(neighbor))
    + Direction.all.map(direction => Trick.roar(direction))
  var choices: List<Chase> = [chase]
  for trick in tricks {
    var ready = chase
    if ready.prepare(trick) is none { choices.push(ready) }
  }

  choices.flat_map(ready => Direction.all.map(lion => ready.after(lion)))
}

// Tries every way to play, breadth first. Returns none if none of them catches the tail.
pub fn fewest_steps(start: Chase) -> Int? {
  if start.ending() == :caught { return 0 }

  var states: List<Chase> = [start]
  for steps in 1..=start.daylight {
    states = Set.of(states.flat_map(chase => successors(chase))).keys()
    if states.any(chase => chase.ending() == :caught) { return steps }
  }

  none
}

// Solves the chase after every move, in the order that hints prefer, and takes the first of the
// quickest.
pub fn fair_move(chase: Chase) -> Move? {
  if chase.ending() is not none { return none }

  ways = [Direction.north, :east, :south, :west]
  var tricks: List<Trick?> = [none, :block(:goat), :block(:serpent)]
  for way in ways { tricks.push(:roar(way)) }

  var best: Move? = none, fewest = Int.max_value()
  for trick in tricks {
    var ready = chase
    ready.drop_trick()
    if trick is some(tried) and ready.prepare(tried) is not none { continue }

    for vote in ways {
      next = ready.after(vote)
      if next.heading == vote and fewest_steps(next) is some(steps) and steps < fewest {
        (best, fewest) = (Move { trick, vote }, steps)
      }
    }
  }

  best
}

// This doesn't call `words.arrow`, so that the tests check it.
pub fn arrow(direction: Direction) -> Str { ["↑", "→", "↓", "←"][Int(direction)] }

// Returns exactly `width` cells of one row.
pub fn text_at(frame: Frame, column: Int, row: Int, width: Int) -> Text {
  text = frame.text()
  cells = (text.lines().get(row) else "").char_list()
  List.filled_by(width, offset => "{cells.get(column + offset) else ' '}").join("")
}

// Returns the rest of a row, without the spaces at its end.
pub fn line_at(frame: Frame, column: Int, row: Int) -> Text {
  text_at(frame, column, row, frame.columns - column).trim_end()
}

pub fn style_at(frame: Frame, column: Int, row: Int) -> Style {
  frame.runs()[row].flat_map(run => List.filled(run.text.char_count(), run.style))[column]
}
