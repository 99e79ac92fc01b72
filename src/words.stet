// How the game puts directions, heads and votes into words.
import ./chase { Chase, Refusal }
import ./grid { Direction }
import ./race { Advice, Step, WrongTurn }
import ./search { Move }
import ./vote { Head }

pub table arrow(direction: Direction) -> Str {
  :north => "↑"
  :east  => "→"
  :south => "↓"
  :west  => "←"
}

pub table name(head: Head) -> Str {
  :lion    => "Lion"
  :goat    => "Goat"
  :serpent => "Serpent"
}

pub fn excuse(refusal: Refusal) -> Text {
  match refusal {
    :chase_over => "The chase is over."
    :no_blocks => "You have no blocks left in this garden."
    :no_roars => "You have no roars left in this garden."
    :nothing_to_hide => "That head sees nothing worth hiding."
    :uncovered_by_roar(neighbor) => {
      "{name(neighbor.head)} only sees that because of your roar, which is still ready."
    }
    :nothing_to_roar_at => "There's no peacock, flower or stone in line to roar at."
  }
}

// Says what the lion does before this vote, if anything.
pub fn trick(chase: Chase) -> Text? {
  match try chase.trick {
    :block(neighbor) => "Lion blocks {name(neighbor.head)}'s view."
    :roar(_) => "Lion roars a {chase.garden.at(try chase.roar_target()).noun} over the wall."
  }
}

// Says who outvoted whom, and where that took the body.
pub fn report(step: Step) -> Text {
  verdict: Text = match step.ballot.verdict() {
    :unanimous => "All three agreed"
    :outvoted(loser) => {
      winners = Head.all.filter(head => head != loser).map(head => name(head))
      "{winners.join(" and ")} outvoted {name(loser)}"
    }
    :split => "A three-way split"
  }

  way = arrow(step.after.heading)
  if step.after.ending() == :caught { return "{verdict}: {way}, onto the tail!" }
  if step.is_bump() { "{verdict}: {way}, bump! Three sore noses." } else { "{verdict}: {way}" }
}

pub fn wrong_turn(turn: WrongTurn) -> Text {
  match turn {
    :delay(steps) => "it cost {steps.with_noun("step", "steps")}"
    :lost => "it lost the race"
  }
}

pub fn instruction(move: Move) -> Text {
  vote = "vote {arrow(move.vote)}"
  match move.trick {
    some(:block(neighbor)) => "block {name(neighbor.head)} and {vote}"
    some(:roar(aim)) => "roar {arrow(aim)} and {vote}"
    none => vote
  }
}

pub fn advise(advice: Advice) -> Text {
  match advice {
    :hint(move, catch_step) => "Hint: {instruction(move)}. Catch on step {catch_step}."
    :redo(index) => "No catch is left. Press a again to redo step {index + 1}."
  }
}

// Says what would come of the lion's vote.
pub fn forecast(chase: Chase, lion: Direction) -> Text {
  ballot = chase.ballot(lion)
  way = ballot.decide(chase.heading)
  if chase.garden_at_vote().step(chase.chimera, way) is none { return "bumps, stays put" }

  match ballot.verdict() {
    :unanimous => "all agree"
    :outvoted(:lion) => "outvoted, goes {arrow(way)}"
    :outvoted(:goat) => "wins with Serpent"
    :outvoted(:serpent) => "wins with Goat"
    :split => "split, goes {arrow(way)}"
  }
}
