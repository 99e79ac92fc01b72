// Why the wrong turns account for how a race came out.
part of race

// The quickest catch that's left after the first `count` steps.
spec fn quickest_at(race: Race, par: Size, count: Int) -> Size? {
  if 0 < count <= race.steps.size { race.steps[count - 1].quickest_after } else { par }
}

// A vote is one of the plays that the search tried, so it can't beat the quickest.
proof fn no_vote_gains(race: Race, index: Size) {
  require index < race.steps.size

  spec step = race.steps[index]
  claim if step.quickest_after is some(after) {
    step.quickest_before is some(before) and before <= 1 + after
  }

  spec from = step.before.without_trick()
  prove from.with_trick(step.before.trick) == step.before
  prove leads_to(from, step.after)
  prove if step.quickest_after is some(after) {
    can_catch(step.after, after) and can_catch(from, 1 + after)
  }
}

proof fn story_so_far(race: Race, par: Size, count: Size) {
  require is_quickest(race.start(), par) and count <= race.steps.size

  spec steps = race.steps[..count]
  claim if quickest_at(race, par, count) is some(left) {
    steps.sum(step => cost_of(step)) == count + left - par
      and (every index in 0..count { race.steps[index].wrong_turn() != :lost })
      and count + left >= par
      and if count + left == par {
        every index in 0..count { race.steps[index].wrong_turn() is none }
      }
  }

  claim if quickest_at(race, par, count) is none {
    any index in 0..count { is_only_loss(steps, index) }
  }

  decreases count

  if count > 0 {
    spec step = race.steps[count - 1]
    story_so_far(race, par, count - 1)
    no_vote_gains(race, count - 1)
    search.one_quickest(
      step.before.without_trick(),
      step.quickest_before,
      quickest_at(race, par, count - 1),
    )
  }
}

proof fn ends_as_it_stands(race: Race, par: Size) {
  require is_quickest(race.start(), par) and race.now.ending() is not none

  spec left = quickest_at(race, par, race.steps.size)
  claim left == if race.now.ending() == :caught { 0 } else { none }

  spec end = race.now.without_trick()
  prove is_quickest(end, left)
  prove every next: Chase { not leads_to(end, next) }
  prove if left is some(fewest) { can_catch(end, fewest) }
}
