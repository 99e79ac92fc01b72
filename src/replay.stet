// Going back over a race, and picking out its wrong turns.
part proofs/replay

import ./chase { Chase }
import ./race { Race, Step }
import ./search { Move, best_move, can_catch, is_best_move, is_quickest, leads_to, one_quickest }

// Why a step counts as a wrong turn: it put off the quickest catch by so many steps, or for good.
pub type Mishap = delay(Int) | lost

pub fn mishap(step: Step) -> Mishap? {
  before = try step.quickest_before
  after = step.quickest_after else return :lost
  cost = 1 + after - before  // The step itself counts too.
  if cost > 0 { :delay(cost) } else { none }
}

// Whether some catch that was open just before this step is out of reach just after it.
pub spec fn puts_off_the_catch(step: Step) -> Bool {
  any steps: Int {
    can_catch(step.before.without_trick(), steps) and not can_catch(step.after, steps - 1)
  }
}

// The votes that are blamed are the ones that mattered, and the reason that's given is true.
pub proof fn blames_what_mattered(race: Race, index: Size) {
  require index < race.steps.size

  spec step = race.steps[index]
  spec before = step.before.without_trick()
  claim (mishap(step) is not none) == puts_off_the_catch(step)
  claim (mishap(step) == :lost) == (not is_quickest(before, none) and is_quickest(step.after, none))
  claim if mishap(step) is some(:delay(cost)) {
    every steps: Size {
      can_catch(before, steps) == can_catch(step.after, steps - 1 + cost)
    }
  }

  prove if step.quickest_before is some(fewest) { can_catch(before, fewest) }
  prove if step.quickest_after is some(fewest) { can_catch(step.after, fewest) }
}

pub spec fn cost_of(step: Step) -> Int {
  if mishap(step) is some(:delay(cost)) { cost } else { 0 }
}

pub proof fn wrong_turns_account_for_a_win(race: Race, par: Size) {
  require is_quickest(race.start(), par) and race.now.ending() == :caught

  claim race.steps.sum(step => cost_of(step)) == race.steps.size - par
  claim every step in race.steps { mishap(step) != :lost }
  claim if race.steps.size == par {
    every step in race.steps { mishap(step) is none }
  }

  story_so_far(race, par, race.steps.size)
  ends_as_it_stands(race, par)
}

// Exactly one vote lost it, and that's its last wrong turn.
pub proof fn one_vote_loses_a_race(race: Race, par: Size) {
  require is_quickest(race.start(), par) and race.now.ending() == :sunset

  claim any index in 0..race.steps.size { is_only_loss(race.steps, index) }

  story_so_far(race, par, race.steps.size)
  ends_as_it_stands(race, par)
}

pub spec fn is_only_loss(steps: [Step], index: Int) -> Bool {
  0 <= index < steps.size
    and mishap(steps[index]) == :lost
    and (every earlier in 0..index { mishap(steps[earlier]) != :lost })
    and every later in index + 1..steps.size { mishap(steps[later]) is none }
}

// Whether the vote was held while the chase was on, and knows the quickest catch that was left.
pub spec fn is_well_judged(step: Step) -> Bool {
  step.before.ending() is none and is_quickest(step.before.without_trick(), step.quickest_before)
}

pub type Replay {
  pub readonly steps: List<Step>,
  pub readonly at: Size = 0,  // the step that's shown
  pub readonly is_playing: Bool = false,
  pub readonly better: Move? = none,  // than the step that's shown, if the player has asked
} where at < steps.size
  claim every method { @steps == old @steps }
  claim every step in @steps { is_well_judged(step) }

  // A better move is only shown at a wrong turn, and is what a hint would have advised there.
  claim if @better is some(move) {
    @is_wrong_turn(@at)
      and @steps[@at].quickest_before is some(fewest)
      and is_best_move(@steps[@at].before.without_trick(), move, fewest)
  }

  claim every method { @at == old @at or @better is none }

// Returns none if there's nothing to replay yet.
pub fn Replay.new(steps: [Step]) -> Replay? {
  proved require every step in steps { is_well_judged(step) }
  claim (result is none) == steps.is_empty()
  claim if result is some(film) {
    film.steps == steps and film.at == 0 and film.is_playing == not film.is_wrong_turn(0)
  }

  first = try steps.first()
  Replay { steps, is_playing: mishap(first) is none }
}

pub fn Replay.step(self) -> Step { @steps[@at] }

// The steps of daylight that the race began with.
pub fn Replay.day(self) -> Size { @steps[0].before.daylight }

pub spec fn Replay.is_wrong_turn(self, index: Int) -> Bool {
  @steps.get(index) is some(step) and mishap(step) is not none
}

pub fn Replay.wrong_turns(self) -> List<Size> {
  claim result.is_sorted()
  claim every index in result { @is_wrong_turn(index) }
  claim every index in 0..@steps.size {
    if @is_wrong_turn(index) { result.has(index) }
  }

  var found = List<Size>()
  for index, step in @steps {
    invariant every earlier in found { earlier < index and @is_wrong_turn(earlier) }

    if mishap(step) is not none { found.push(index) }
  }

  found
}

fn Replay.is_at_end(self) -> Bool { @at == @steps.size - 1 }

fn Replay.pause_at(edit self, index: Size) {
  if index != @at { @better = none }
  @at = index
  @is_playing = false
}

pub fn Replay.forward(edit self) { @pause_at(min(@at + 1, @steps.size - 1)) }
pub fn Replay.back(edit self) { @pause_at(max(@at - 1, 0)) }

pub fn Replay.next_wrong_turn(edit self) {
  // It skips no wrong turn, and stays put if there are no more.
  claim @at == old @at or (@at > old @at and @is_wrong_turn(@at))
  claim every later in old @at + 1..@steps.size {
    if @is_wrong_turn(later) { old @at < @at <= later }
  }

  @pause_at(@wrong_turns().first_where(index => index > @at) else @at)
}

pub fn Replay.previous_wrong_turn(edit self) {
  claim @at == old @at or (@at < old @at and @is_wrong_turn(@at))
  claim every earlier in 0..old @at {
    if @is_wrong_turn(earlier) { earlier <= @at < old @at }
  }

  @pause_at(@wrong_turns().last_where(index => index < @at) else @at)
}

// Plays one more step. It pauses at a wrong turn, so that none goes by unread.
pub fn Replay.tick(edit self) {
  claim @at == min(old @at + 1, @steps.size - 1)
  claim @is_playing == (@at < @steps.size - 1 and not @is_wrong_turn(@at))

  @forward()
  @is_playing = not @is_at_end() and mishap(@step()) is none
}

// At the end, this plays it again from the start.
pub fn Replay.toggle_playing(edit self) {
  claim if old @is_playing { not @is_playing and @at == old @at }
  claim if not old @is_playing and old @at < @steps.size - 1 { @is_playing and @at == old @at }
  claim if not old @is_playing and old @at == @steps.size - 1 {
    @at == 0 and @is_playing == not @is_wrong_turn(0)
  }

  if @is_at_end() and not @is_playing {
    @pause_at(0)
    @is_playing = mishap(@step()) is none
  } else {
    @is_playing = not @is_playing
  }
}

// At a wrong turn, this pauses and finds a better move.
pub fn Replay.ask(edit self) {
  claim if (old self).is_wrong_turn(old @at) {
    @at == old @at and not @is_playing and @better is not none
  } else {
    self == old self
  }

  step = @step()
  if mishap(step) is not none and step.quickest_before is some(fewest) {
    @is_playing = false
    if @better is none { @better = best_move(step.before, fewest) }
  }
}
