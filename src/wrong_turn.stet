// Which steps are wrong turns, and how those account for the way that a race came out.
part of race

// It put off the quickest catch by so many steps, or for good.
pub type WrongTurn = delay(Int) | lost

pub fn Step.wrong_turn(self) -> WrongTurn? {
  before = try @quickest_before
  after = @quickest_after else return :lost
  cost = 1 + after - before  // The step itself counts too.
  if cost > 0 { :delay(cost) } else { none }
}

pub fn Step.is_wrong_turn(self) -> Bool { @wrong_turn() is not none }

// Whether some catch that was open just before this step is out of reach just after it.
pub spec fn puts_off_the_catch(step: Step) -> Bool {
  any steps: Int {
    can_catch(step.before.without_trick(), steps) and not can_catch(step.after, steps - 1)
  }
}

// The votes that are blamed are the ones that mattered, and the reason that's given is true.
pub proof fn blames_what_mattered(race: Race, index: Size) {
  require index < race.steps.size

  spec step = race.steps[index]
  spec before = step.before.without_trick()
  claim (step.wrong_turn() is not none) == puts_off_the_catch(step)
  claim (step.wrong_turn() == :lost)
    == (not is_quickest(before, none) and is_quickest(step.after, none))
  claim if step.wrong_turn() is some(:delay(cost)) {
    every steps: Size {
      can_catch(before, steps) == can_catch(step.after, steps - 1 + cost)
    }
  }

  prove if step.quickest_before is some(fewest) { can_catch(before, fewest) }
  prove if step.quickest_after is some(fewest) { can_catch(step.after, fewest) }
}

pub spec fn cost_of(step: Step) -> Int {
  if step.wrong_turn() is some(:delay(cost)) { cost } else { 0 }
}

pub proof fn wrong_turns_account_for_a_win(race: Race, par: Size) {
  require is_quickest(race.start(), par) and race.now.ending() == :caught

  claim race.steps.sum(step => cost_of(step)) == race.steps.size - par
  claim every step in race.steps { step.wrong_turn() != :lost }
  claim if race.steps.size == par {
    every step in race.steps { step.wrong_turn() is none }
  }

  story_so_far(race, par, race.steps.size)
  ends_as_it_stands(race, par)
}

// Exactly one vote lost it, and that's its last wrong turn.
pub proof fn one_vote_loses_a_race(race: Race, par: Size) {
  require is_quickest(race.start(), par) and race.now.ending() == :sunset

  claim any index in 0..race.steps.size { is_only_loss(race.steps, index) }

  story_so_far(race, par, race.steps.size)
  ends_as_it_stands(race, par)
}

pub spec fn is_only_loss(steps: [Step], index: Int) -> Bool {
  0 <= index < steps.size
    and steps[index].wrong_turn() == :lost
    and (every earlier in 0..index { steps[earlier].wrong_turn() != :lost })
    and every later in index + 1..steps.size { steps[later].wrong_turn() is none }
}
