// The catch that set a best, kept whole so that it can be watched again.
import ./race { Race }

pub type Best { pub readonly race: Race }
  // Its last step catches the tail.
  claim @race.steps.last() is some(last) and last.after.chimera == last.after.tail

  // Its votes and tricks never change.
  claim every method { @race.steps == (old @race).steps }

pub fn Best.new(race: Race) -> Best {
  proved require not race.steps.is_empty() and race.now.ending() == :caught
  claim result.race == race

  Best { race }
}

pub fn Best.score(self) -> Size { @race.steps.size }

// The catch still counts as it did, but playing on from it will be helped.
pub fn Best.mark_helped(edit self) { @race.mark_helped() }
