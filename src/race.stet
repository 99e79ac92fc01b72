// A chase from its start: every step that was taken, and how things stand now.
part wrong_turn, proofs/race, proofs/wrong_turn

import ./chase { Chase, Refusal, Trick }
import ./grid { Direction }
import ./search {
  Move, best_move, can_catch, comes_of, is_best_move, is_quickest, leads_to, quickest_catch,
}
import ./vote { Ballot }

pub data Step {
  before: Chase,
  ballot: Ballot,
  after: Chase,

  // The fewest votes that could still catch the tail, or none if the race was lost.
  quickest_before: Size?,
  quickest_after: Size?,

  is_helped: Bool,  // whether the race had been helped by the time of this vote
}

pub fn Step.is_bump(self) -> Bool { @after.chimera == @before.chimera }

spec fn Step.is_faithful(self) -> Bool {
  @ballot.goat == @before.intention(:goat).direction
    and @ballot.serpent == @before.intention(:serpent).direction
    and @after.heading == @ballot.decide(@before.heading)
    and @before.ending() is none
    and @after == @before.after(@ballot.lion)
}

// What the player is told on asking for help.
pub type Advice =
  | hint(move: Move, catch_step: Size)  // counted from the start of the race
  | redo(index: Size)                   // of the step that lost the race

pub type Race {
  pub readonly steps: List<Step> = [],
  pub readonly now: Chase,
  pub readonly advice: Advice? = none,
  pub readonly is_helped: Bool = false,
}
  // The record is true: each step has the votes that were cast, and what came of them.
  claim every step in @steps { step.is_faithful() }

  // Each step is one that the search tries.
  claim every step in @steps { comes_of(step.before, step.after) }

  // Each step knows the quickest catch from just before it and its trick, and from just after it.
  claim every step in @steps {
    is_quickest(step.before.without_trick(), step.quickest_before)
      and is_quickest(step.after, step.quickest_after)
  }

  // It has no gaps: all that happens between two steps, or after the last, is a choice of trick.
  claim every index in 1..@steps.size {
    @steps[index].before.without_trick() == @steps[index - 1].after
  }
  claim if @steps.last() is some(last) { @now.without_trick() == last.after }

  // It always goes back to the same start, and no daylight is ever gained or lost.
  claim every method { @start() == (old self).start() }
  claim every index in 0..@steps.size {
    @steps[index].before.daylight == @now.daylight + @steps.size - index
  }

  // For as long as a hint is shown, it's true and its trick is ready.
  claim if @advice is some(:hint(move, catch_step)) {
    catch_step > @steps.size
      and is_quickest(@now.without_trick(), catch_step - @steps.size)
      and is_best_move(@now.without_trick(), move, catch_step - @steps.size)
      and @now.trick == move.trick
  }

  // A race is only said to be lost if no catch is left, and the step that's named is what lost it.
  claim if @advice is some(:redo(index)) {
    is_quickest(@now.without_trick(), none)
      and index < @steps.size
      and @steps[index].quickest_before is not none
      and @steps[index].quickest_after is none
  }

  // Any advice is help, and nothing undoes help.
  claim @advice is none or @is_helped
  claim every method { @is_helped or not old @is_helped }

pub spec fn Race.start(self) -> Chase { (@steps.first()?.before else @now).without_trick() }

pub fn Race.new(start: Chase) -> Race {
  claim result.now == start and result.steps.is_empty() and not result.is_helped

  Race { now: start }
}

// The steps of daylight that the race began with.
pub fn Race.day(self) -> Size { @steps.size + @now.daylight }

// Help that comes after the catch doesn't count against it.
pub fn Race.is_catch_helped(self) -> Bool { @steps.last() is some(last) and last.is_helped }

// Whether this is `earlier` with this trick ready and no advice, and nothing else changed.
pub spec fn Race.has_only_chosen(self, trick: Trick?, earlier: Race) -> Bool {
  @now.trick == trick
    and @now.without_trick() == earlier.now.without_trick()
    and @steps == earlier.steps
    and @is_helped == earlier.is_helped
    and @advice is none
}

pub fn Race.prepare(edit self, trick: Trick) -> Refusal? {
  claim (result is none) == (old @now).allows(trick)
  claim @has_only_chosen(if result is none { trick } else { (old @now).trick }, old self)

  @advice = none
  @now.prepare(trick)
}

pub fn Race.drop_trick(edit self) {
  claim @has_only_chosen(none, old self)

  @advice = none
  @now.drop_trick()
}

// The fewest votes that can still catch the tail, or none if the race is lost.
fn Race.quickest(self) -> Size? {
  claim is_quickest(@now.without_trick(), result)

  if @steps.last() is some(last) { last.quickest_after } else { quickest_catch(@now) }
}

pub fn Race.vote(edit self, lion: Direction) {
  // Nothing moves after the catch or sunset. Until then, every vote is held and recorded.
  claim if (old @now).chimera == (old @now).tail or (old @now).daylight == 0 {
    self == old self
  } else {
    @now == (old @now).after(lion)
      and @steps.last() is some(step)
      and @steps == old @steps + [step]
      and (step.before, step.ballot, step.after) == (old @now, (old @now).ballot(lion), @now)
      and step.is_helped == old @is_helped
      and @is_helped == old @is_helped
      and @advice is none
  }

  if @now.ending() is not none { return }

  // Searching as each vote is cast spreads out work that would hold up the opening of a replay.
  after = @now.after(lion)
  step = Step {
    before: @now,
    ballot: @now.ballot(lion),
    after,
    quickest_before: @quickest(),
    quickest_after: quickest_catch(after),
    is_helped: @is_helped,
  }

  @steps.push(step)
  @now = after
  @advice = none
}

// Goes back to just before a step, and before any trick that came with it.
pub fn Race.rewind(edit self, index: Size) {
  require index < @steps.size

  // The garden, the tail, the daylight and the tricks are all as they were at that moment.
  claim @now == (old @steps)[index].before.without_trick()
  claim @steps == (old @steps)[..index] and @advice is none and @is_helped == old @is_helped

  // Each step that's forgotten gives its daylight back, and there's always a vote to hold.
  claim @now.daylight == (old @now).daylight + (old @steps).size - index
  claim @now.ending() is none

  @now = @steps[index].before
  @now.drop_trick()
  @steps.truncate(index)
  @advice = none
}

// Gives a hint, and readies its trick. In a lost race, this names the vote that lost it, or goes
// back there if that's been named already.
pub fn Race.ask(edit self) {
  spec before = (old @now).without_trick()

  claim if old @advice is some(:redo(index)) {
    @now == (old @steps)[index].before.without_trick()
      and @steps == (old @steps)[..index]
      and @advice is none
  } else {
    // It casts no vote, and spends nothing.
    @steps == old @steps and @now.without_trick() == before
  }

  claim if before.ending() == :caught or old @advice is some(:hint(_, _)) { self == old self }
  claim if before.ending() != :caught and old @advice is none {
    (@advice is some(:hint(_, _))) == not is_quickest(before, none)
  }

  claim if @advice is some(:redo(_)) { @now == old @now }

  // In a garden that can be won, there's always an answer.
  claim if before.ending() != :caught and old @advice is none {
    @advice is not none or is_quickest(@start(), none)
  }

  proof some_vote_lost_it(self)
  match @advice {
    some(:hint(_, _)) => {}
    some(:redo(index)) => @rewind(index)
    none if @now.ending() == :caught => {}
    none => if @quickest() is some(fewest) {
      @hint(fewest)
    } else if @steps.find_where(step => step.wrong_turn() == :lost) is some(index) {
      @advice = :redo(index)
      @is_helped = true
    }
  }
}

fn Race.hint(edit self, fewest: Size) {
  proved require is_quickest(@now.without_trick(), fewest) and @now.ending() != :caught
  claim @advice is some(:hint(_, _))
  claim @steps == old @steps and @now.without_trick() == (old @now).without_trick()

  move = best_move(@now, fewest) else panic("no move begins the quickest catch")
  if move.trick is some(trick) { _ = @now.prepare(trick) } else { @now.drop_trick() }
  @advice = :hint(move, @steps.size + fewest)
  @is_helped = true
}

// For help that doesn't come through `ask`: a better vote in this race's replay, or any help since
// the best that this race plays on from.
pub fn Race.mark_helped(edit self) {
  claim self == Race { ..old self, is_helped: true }

  @is_helped = true
}

// `followed` is `hinted` after the vote that its hint names, and perhaps after asking again. The
// tail is caught on exactly the step that was named, and until then each hint names that step too.
pub proof fn hints_keep_their_word(hinted: Race, followed: Race, move: Move, catch_step: Size) {
  require hinted.advice == :hint(move, catch_step)
  require followed.steps.size == hinted.steps.size + 1
  require followed.now.without_trick() == hinted.now.after(move.vote)

  claim followed.now.heading == move.vote
  claim followed.now.ending() == if followed.steps.size == catch_step { :caught } else { none }
  claim not is_quickest(followed.now.without_trick(), none)
  claim if followed.advice is some(next) { next is :hint(_, step) and step == catch_step }

  spec left = catch_step - followed.steps.size
  spec now = followed.now.without_trick()
  prove hinted.now.without_trick().with_trick(move.trick) == hinted.now
  search.one_vote_nearer(hinted.now.without_trick(), move, left + 1)
  search.quickest_tells_the_ending(now, left)
  prove every other: Size? {
    if is_quickest(now, other) { other == left }
  } by {
    search.one_quickest(now, other, left)
  }
}
