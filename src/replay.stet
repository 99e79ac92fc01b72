// Going back over a race, a step or a wrong turn at a time.
import ./race { Step }
import ./search { Move, best_move, is_best_move, is_quickest }

// Whether the vote was held while the chase was on, and knows the quickest catch that was left.
pub spec fn is_well_judged(step: Step) -> Bool {
  step.before.ending() is none and is_quickest(step.before.without_trick(), step.quickest_before)
}

pub type Replay {
  pub readonly steps: List<Step>,
  pub readonly at: Size = 0,  // the step that's shown
  pub readonly is_playing: Bool = false,
  pub readonly better: Move? = none,  // than the step that's shown, if the player has asked
} where at < steps.size
  claim every method { @steps == old @steps }
  claim every step in @steps { is_well_judged(step) }

  // A better move is only shown at a wrong turn, and is what a hint would have advised there.
  claim if @better is some(move) {
    @is_wrong_turn(@at)
      and @steps[@at].quickest_before is some(fewest)
      and is_best_move(@steps[@at].before.without_trick(), move, fewest)
  }

  claim every method { @at == old @at or @better is none }

// Returns none if there's nothing to replay yet.
pub fn Replay.new(steps: [Step]) -> Replay? {
  proved require every step in steps { is_well_judged(step) }
  claim (result is none) == steps.is_empty()
  claim if result is some(film) {
    film.steps == steps and film.at == 0 and film.is_playing == not film.is_wrong_turn(0)
  }

  first = try steps.first()
  Replay { steps, is_playing: not first.is_wrong_turn() }
}

pub fn Replay.step(self) -> Step { @steps[@at] }

// The steps of daylight that the race began with.
pub fn Replay.day(self) -> Size { @steps[0].before.daylight }

// This doesn't call `Step.is_wrong_turn`, so that the claims check it.
pub spec fn Replay.is_wrong_turn(self, index: Int) -> Bool {
  @steps.get(index) is some(step) and step.wrong_turn() is not none
}

pub fn Replay.wrong_turns(self) -> List<Size> {
  claim result.is_sorted()
  claim every index in result { @is_wrong_turn(index) }
  claim every index in 0..@steps.size {
    if @is_wrong_turn(index) { result.has(index) }
  }

  var found = List<Size>()
  for index, step in @steps {
    invariant every earlier in found { earlier < index and @is_wrong_turn(earlier) }

    if step.is_wrong_turn() { found.push(index) }
  }

  found
}

fn Replay.is_at_end(self) -> Bool { @at == @steps.size - 1 }

fn Replay.pause_at(edit self, index: Size) {
  if index != @at { @better = none }
  @at = index
  @is_playing = false
}

pub fn Replay.forward(edit self) { @pause_at(min(@at + 1, @steps.size - 1)) }
pub fn Replay.back(edit self) { @pause_at(max(@at - 1, 0)) }

pub fn Replay.next_wrong_turn(edit self) {
  // It skips no wrong turn, and stays put if there are no more.
  claim @at == old @at or (@at > old @at and @is_wrong_turn(@at))
  claim every later in old @at + 1..@steps.size {
    if @is_wrong_turn(later) { old @at < @at <= later }
  }

  @pause_at(@wrong_turns().first_where(index => index > @at) else @at)
}

pub fn Replay.previous_wrong_turn(edit self) {
  claim @at == old @at or (@at < old @at and @is_wrong_turn(@at))
  claim every earlier in 0..old @at {
    if @is_wrong_turn(earlier) { earlier <= @at < old @at }
  }

  @pause_at(@wrong_turns().last_where(index => index < @at) else @at)
}

// Plays one more step. It pauses at a wrong turn, so that none goes by unread.
pub fn Replay.tick(edit self) {
  claim @at == min(old @at + 1, @steps.size - 1)
  claim @is_playing == (@at < @steps.size - 1 and not @is_wrong_turn(@at))

  @forward()
  @is_playing = not @is_at_end() and not @step().is_wrong_turn()
}

// At the end, this plays it again from the start.
pub fn Replay.toggle_playing(edit self) {
  claim if old @is_playing { not @is_playing and @at == old @at }
  claim if not old @is_playing and old @at < @steps.size - 1 { @is_playing and @at == old @at }
  claim if not old @is_playing and old @at == @steps.size - 1 {
    @at == 0 and @is_playing == not @is_wrong_turn(0)
  }

  if @is_at_end() and not @is_playing {
    @pause_at(0)
    @is_playing = not @step().is_wrong_turn()
  } else {
    @is_playing = not @is_playing
  }
}

// At a wrong turn, this pauses and finds a better move.
pub fn Replay.ask(edit self) {
  claim if (old self).is_wrong_turn(old @at) {
    @at == old @at and not @is_playing and @better is not none
  } else {
    self == old self
  }

  step = @step()
  if step.is_wrong_turn() and step.quickest_before is some(fewest) {
    @is_playing = false
    if @better is none { @better = best_move(step.before, fewest) }
  }
}
