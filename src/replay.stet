// Going back over a race, and picking out its wrong turns.
import ./garden { Garden }
import ./grid
import ./paths { Paths }
import ./race { Step }

// Why a step counts as a wrong turn.
pub type Mishap = bump | overruled | astray

pub fn mishap(step: Step) -> Mishap? {
  // Short of the catch, no step that went nowhere or against the lion's vote is overlooked.
  claim if result is none and step.after.chimera != step.after.tail {
    step.before.chimera != step.after.chimera and step.after.heading == step.ballot.lion
  }

  if step.after.ending() == :caught { return none }
  if step.is_bump() { return :bump }
  if step.after.heading != step.ballot.lion { return :overruled }
  if leads_away(step) { :astray } else { none }
}

// It's as sensible to walk around a peacock as to head for it and roar, so a step only leads away
// from the tail if it helps with neither.
fn leads_away(step: Step) -> Bool {
  garden = step.before.garden_at_vote()
  not gets_nearer(step, garden) and not gets_nearer(step, without_peacocks(garden))
}

fn gets_nearer(step: Step, garden: Garden) -> Bool {
  Paths(garden, step.before.tail).is_farther(step.before.chimera, step.after.chimera)
}

fn without_peacocks(take garden: Garden) -> Garden {
  for spot in grid.spots() {
    if garden.at(spot) == :peacock { garden.clear(spot) }
  }

  garden
}

pub type Replay {
  pub readonly steps: List<Step>,
  pub readonly at: Size = 0,  // the step that's shown
  pub readonly is_playing: Bool = false,
} where at < steps.size

// Returns none if there's nothing to replay yet.
pub fn Replay.new(steps: [Step]) -> Replay? {
  first = try steps.first()
  Replay { steps, is_playing: mishap(first) is none }
}

pub fn Replay.step(self) -> Step { @steps[@at] }

pub fn Replay.wrong_turns(self) -> List<Size> {
  var found = List<Size>()
  for index, step in @steps {
    if mishap(step) is not none { found.push(index) }
  }

  found
}

fn Replay.is_at_end(self) -> Bool { @at == @steps.size - 1 }

fn Replay.pause_at(edit self, index: Size) {
  @at = index
  @is_playing = false
}

pub fn Replay.forward(edit self) { @pause_at(min(@at + 1, @steps.size - 1)) }
pub fn Replay.back(edit self) { @pause_at(max(@at - 1, 0)) }

pub fn Replay.next_wrong_turn(edit self) {
  @pause_at(@wrong_turns().first_where(index => index > @at) else @at)
}

pub fn Replay.previous_wrong_turn(edit self) {
  @pause_at(@wrong_turns().last_where(index => index < @at) else @at)
}

// Plays one more step. It pauses at a wrong turn, so that none goes by unread.
pub fn Replay.tick(edit self) {
  @forward()
  @is_playing = not @is_at_end() and mishap(@step()) is none
}

// At the end, this plays it again from the start.
pub fn Replay.toggle_playing(edit self) {
  if @is_at_end() {
    @at = 0
    @is_playing = mishap(@step()) is none
  } else {
    @is_playing = not @is_playing
  }
}
