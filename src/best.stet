// A garden's quickest catches, kept whole so that they can be watched again and played on from.
import ./race { Race, Step }

pub type Best {
  race: Race,                    // as it stood at the catch
  has_help_since: Bool = false,  // in any race or replay in its garden
}
  // Its last step catches the tail.
  claim @race.steps.last() is some(last) and last.after.chimera == last.after.tail

  // Its votes and tricks never change, and nor does whether the catch was helped.
  claim every method { @race == old @race }

pub fn Best.new(race: Race) -> Best {
  proved require not race.steps.is_empty() and race.now.ending() == :caught
  claim result.is_just_set_by(race)

  Best { race }
}

pub spec fn Best.is_just_set_by(self, race: Race) -> Bool {
  @race == race
    and @steps() == race.steps
    and @is_catch_helped() == race.is_helped
    and @is_playing_on_helped() == race.is_helped
}

pub spec fn Best.is_same_catch(self, other: Best) -> Bool { @race == other.race }

pub fn Best.steps(self) -> [Step] { @race.steps }
pub fn Best.score(self) -> Size { @race.steps.size }

// This decides how it's listed.
pub fn Best.is_catch_helped(self) -> Bool { @race.is_helped }

// Later help counts here too, or playing on would be a way to shake it off.
pub fn Best.is_playing_on_helped(self) -> Bool { @is_catch_helped() or @has_help_since }

pub fn Best.count_help(edit self) { @has_help_since = true }

// Returns a copy of its race, taken back to just before a step.
pub fn Best.play_on(self, index: Size) -> Race {
  require index < @steps().size
  claim result.now == @steps()[index].before.without_trick() and result.steps == @steps()[..index]
  claim result.is_helped == @is_playing_on_helped()

  var race = @race
  race.rewind(index)
  if @is_playing_on_helped() { race.mark_helped() }
  race
}

// One garden's quickest catch without help, and its quickest with help.
pub type Bests { pub readonly unhelped: Best? = none, pub readonly helped: Best? = none }
  claim if @unhelped is some(best) { not best.is_catch_helped() }
  claim if @helped is some(best) { best.is_catch_helped() }

pub fn Bests.new() -> Bests { Bests {} }

pub fn Bests.has_catch(self) -> Bool { @unhelped is not none or @helped is not none }

pub fn Bests.has_star(self, par: Size) -> Bool { @unhelped?.score() == par }

// The quicker of the two, or the unhelped one if they tie.
pub fn Bests.lowest(self) -> Best? {
  claim result == @unhelped or result == @helped
  claim every kind in [@unhelped, @helped] {
    if kind is some(other) {
      result is some(lowest) and lowest.steps().size <= other.steps().size
    }
  }

  claim if @unhelped?.steps().size == result?.steps().size { result == @unhelped }

  helped = @helped else return @unhelped
  if @unhelped is some(unhelped) and unhelped.score() <= helped.score() { unhelped } else { helped }
}

// Keeps a race that has just caught the tail, if it's quicker than the best of its kind.
pub fn Bests.record(edit self, race: Race) {
  proved require not race.steps.is_empty() and race.now.ending() == :caught

  edit best = if race.is_helped { @helped } else { @unhelped }
  if not (best is some(held) and held.score() <= race.steps.size) { best = Best(race) }
}

// For any help that's shown in this garden. The catches still count as they did.
pub fn Bests.count_help(edit self) {
  if edit @unhelped is some(best) { best.count_help() }
  if edit @helped is some(best) { best.count_help() }
}
