// Why a lost race always has a vote to redo.
part of race

proof fn some_vote_lost_it(race: Race) {
  claim if is_quickest(race.now.without_trick(), none) {
    is_quickest(race.start(), none) or any step in race.steps { step.wrong_turn() == :lost }
  }

  if race.steps.size > 0 and is_quickest(race.now.without_trick(), none) {
    was_lost_by(race, race.steps.size - 1)
  }
}

proof fn was_lost_by(race: Race, index: Size) {
  require index < race.steps.size and is_quickest(race.steps[index].after, none)
  claim is_quickest(race.start(), none) or any step in race.steps { step.wrong_turn() == :lost }
  decreases index

  spec last = race.steps[index]
  search.one_quickest(last.after, last.quickest_after, none)
  if index > 0 and last.quickest_before is none { was_lost_by(race, index - 1) }
}
