// Going back over a race, and picking out its wrong turns.
import ./garden { Garden }
import ./grid { Spot }
import ./paths { Paths, is_longer_walk }
import ./race { Race, Step }
import ./search { can_catch }

// Why a step counts as a wrong turn.
pub type Mishap = bump | overruled | astray

// Whether the step shortens the walk to the tail, either around the peacocks or through them.
spec fn shortens_a_walk(step: Step) -> Bool {
  around = step.before.garden_at_vote()
  (tail, from, to) = (step.before.tail, step.before.chimera, step.after.chimera)
  is_longer_walk(around, tail, from, to) or is_longer_walk(without_peacocks(around), tail, from, to)
}

pub fn mishap(step: Step) -> Mishap? {
  // Short of the catch, no step that went nowhere or against the lion's vote is overlooked.
  claim if result is none and step.after.chimera != step.after.tail {
    step.before.chimera != step.after.chimera and step.after.heading == step.ballot.lion
  }

  // No good step is blamed, and the reason that's given is the true one.
  spec is_catch = step.after.chimera == step.after.tail
  spec moved_on = not is_catch and step.after.chimera != step.before.chimera
  spec is_lions_way = step.after.heading == step.ballot.lion
  claim (result == :bump) == (not is_catch and not moved_on)
  claim (result == :overruled) == (moved_on and not is_lions_way)
  claim (result == :astray) == (moved_on and is_lions_way and not shortens_a_walk(step))

  if step.after.ending() == :caught { return none }
  if step.is_bump() { return :bump }
  if step.after.heading != step.ballot.lion { return :overruled }
  if leads_away(step) { :astray } else { none }
}

// It's as sensible to walk around a peacock as to head for it and roar, so a step only leads away
// from the tail if it helps with neither.
fn leads_away(step: Step) -> Bool {
  garden = step.before.garden_at_vote()
  not gets_nearer(step, garden) and not gets_nearer(step, without_peacocks(garden))
}

fn gets_nearer(step: Step, garden: Garden) -> Bool {
  Paths(garden, step.before.tail).is_farther(step.before.chimera, step.after.chimera)
}

fn without_peacocks(take garden: Garden) -> Garden {
  claim every spot: Spot {
    result.at(spot) == if (old garden).at(spot) == :peacock { :lawn } else { (old garden).at(spot) }
  }

  spots = grid.spots()
  for index, spot in spots {
    invariant every other: Spot {
      tile = (old garden).at(other)
      garden.at(other) == if tile == :peacock and spots[..index].has(other) { :lawn } else { tile }
    }

    if garden.at(spot) == :peacock { garden.clear(spot) }
  }

  garden
}

// Whether some catch that was open just before this step is out of reach just after it.
pub spec fn puts_off_the_catch(step: Step) -> Bool {
  any steps: Int {
    can_catch(step.before.without_trick(), steps) and not can_catch(step.after, steps - 1)
  }
}

// The votes that are blamed are the ones that mattered.
pub proof fn blames_what_mattered(race: Race, index: Size) {
  require index < race.steps.size
  claim (mishap(race.steps[index]) is not none) == puts_off_the_catch(race.steps[index])
}

pub type Replay {
  pub readonly steps: List<Step>,
  pub readonly at: Size = 0,  // the step that's shown
  pub readonly is_playing: Bool = false,
} where at < steps.size
  claim every method { @steps == old @steps }

// Returns none if there's nothing to replay yet.
pub fn Replay.new(steps: [Step]) -> Replay? {
  claim (result is none) == steps.is_empty()
  claim if result is some(film) {
    film.steps == steps and film.at == 0 and film.is_playing == not film.is_wrong_turn(0)
  }

  first = try steps.first()
  Replay { steps, is_playing: mishap(first) is none }
}

pub fn Replay.step(self) -> Step { @steps[@at] }

pub spec fn Replay.is_wrong_turn(self, index: Int) -> Bool {
  @steps.get(index) is some(step) and mishap(step) is not none
}

pub fn Replay.wrong_turns(self) -> List<Size> {
  claim result.is_sorted()
  claim every index in result { @is_wrong_turn(index) }
  claim every index in 0..@steps.size {
    if @is_wrong_turn(index) { result.has(index) }
  }

  var found = List<Size>()
  for index, step in @steps {
    invariant every earlier in found { earlier < index and @is_wrong_turn(earlier) }

    if mishap(step) is not none { found.push(index) }
  }

  found
}

fn Replay.is_at_end(self) -> Bool { @at == @steps.size - 1 }

fn Replay.pause_at(edit self, index: Size) {
  @at = index
  @is_playing = false
}

pub fn Replay.forward(edit self) { @pause_at(min(@at + 1, @steps.size - 1)) }
pub fn Replay.back(edit self) { @pause_at(max(@at - 1, 0)) }

pub fn Replay.next_wrong_turn(edit self) {
  // It skips no wrong turn, and stays put if there are no more.
  claim @at == old @at or (@at > old @at and @is_wrong_turn(@at))
  claim every later in old @at + 1..@steps.size {
    if @is_wrong_turn(later) { old @at < @at <= later }
  }

  @pause_at(@wrong_turns().first_where(index => index > @at) else @at)
}

pub fn Replay.previous_wrong_turn(edit self) {
  claim @at == old @at or (@at < old @at and @is_wrong_turn(@at))
  claim every earlier in 0..old @at {
    if @is_wrong_turn(earlier) { earlier <= @at < old @at }
  }

  @pause_at(@wrong_turns().last_where(index => index < @at) else @at)
}

// Plays one more step. It pauses at a wrong turn, so that none goes by unread.
pub fn Replay.tick(edit self) {
  claim @at == min(old @at + 1, @steps.size - 1)
  claim @is_playing == (@at < @steps.size - 1 and not @is_wrong_turn(@at))

  @forward()
  @is_playing = not @is_at_end() and mishap(@step()) is none
}

// At the end, this plays it again from the start.
pub fn Replay.toggle_playing(edit self) {
  claim if old @is_playing { not @is_playing and @at == old @at }
  claim if not old @is_playing and old @at < @steps.size - 1 { @is_playing and @at == old @at }
  claim if not old @is_playing and old @at == @steps.size - 1 {
    @at == 0 and @is_playing == not @is_wrong_turn(0)
  }

  if @is_at_end() and not @is_playing {
    @at = 0
    @is_playing = mishap(@step()) is none
  } else {
    @is_playing = not @is_playing
  }
}
