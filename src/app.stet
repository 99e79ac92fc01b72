// The state of the interface. This module knows nothing about the screen.
part viewing

import ./best { Best, Bests }
import ./chase { Refusal, Trick }
import ./grid { Direction }
import ./levels { LevelIndex }
import ./neighbors { Neighbor }
import ./pages { RulesPage }
import ./race { Race }
import ./replay { Replay }

pub type Screen = list | race | replay(Viewing)

pub data App {
  screen: Screen = :list,
  rules_page: RulesPage? = none,  // It covers the screen, which waits.
  selected: LevelIndex = 0,       // the garden that the list points at
  level: LevelIndex,              // the garden that the race is in
  race: Race,                     // It's kept behind the list, until another starts.
  refusal: Refusal? = none,       // why the last key did nothing
  is_confirming_quit: Bool = false,
  bests: [Bests; levels.count] = [Bests(); levels.count],
}

pub fn App.new() -> App { App { level: 0, race: Race(levels.starts[0]) } }

pub fn App.has_any_best(self) -> Bool { @bests.any(bests => bests.has_catch()) }
pub fn App.is_all_caught(self) -> Bool { @bests.all(bests => bests.has_catch()) }

pub fn App.open_quit_question(edit self) { @is_confirming_quit = true }
pub fn App.close_quit_question(edit self) { @is_confirming_quit = false }

// The rules always open at their first page.
pub fn App.toggle_rules(edit self) {
  @rules_page = if @rules_page is none { :chase } else { none }
}

pub fn App.turn_rules_to(edit self, page: RulesPage) { @rules_page = page }
pub fn App.close_rules(edit self) { @rules_page = none }

// Moves up or down the list of gardens, which wraps around.
pub fn App.browse(edit self, by: Int) {
  claim self == App { ..old self, selected: @selected }

  @selected = (@selected + by).floor_mod(levels.count)
}

pub fn App.show_list(edit self) {
  claim self == App { ..old self, screen: :list, selected: old @level }

  @screen = :list
  @selected = @level
}

// Whether the list offers to go back to a race in this garden.
pub fn App.is_waiting(self, level: LevelIndex) -> Bool {
  claim result == (level == @level and @race.steps.size > 0 and @race.now.chimera != @race.now.tail)

  level == @level and not @race.steps.is_empty() and @race.now.ending() != :caught
}

// Returns to the race that waits in the selected garden, or else starts one there.
pub fn App.open_selected(edit self) {
  claim @bests == old @bests
  claim if (old self).is_waiting(old @selected) {
    self == App { ..old self, screen: :race }
  } else {
    @is_starting(old @selected)
  }

  if @is_waiting(@selected) { @screen = :race } else { @enter(@selected) }
}

pub spec fn App.is_starting(self, level: Int) -> Bool {
  @screen is :race
    and @level == level
    and @race.steps.is_empty()
    and not @race.is_helped
    and @race.now == levels.starts[@level]
}

// Starts a race from the beginning.
pub fn App.enter(edit self, level: LevelIndex) {
  claim @is_starting(level) and @bests == old @bests
  claim @race.now.daylight == levels.all[level].par + 4

  @screen = :race
  @level = level
  @race = Race(levels.starts[level])
  @refusal = none
}

// A catch leads to the next garden, and sunset to another try at this one.
pub fn App.move_on(edit self) {
  claim @bests == old @bests
  claim match (old @race).now.ending() {
    some(:caught) if old @level == levels.count - 1 => @screen is :list
    some(:caught) => @is_starting(old @level + 1)
    some(:sunset) => @is_starting(old @level)
    none => self == old self
  }

  match @race.now.ending() {
    some(:caught) => if LevelIndex.of(@level + 1) is some(next) {
      @enter(next)
    } else {
      @show_list()
    }
    some(:sunset) => @enter(@level)
    none => {}
  }
}

// Forgets the last vote, as playing on from the replay's last step does.
pub fn App.take_back(edit self) {
  claim self == App { ..old self, race: @race, refusal: @refusal }
  claim @race.is_helped == (old @race).is_helped
  claim if (old @race).steps.last() is some(last) {
    @race.now == last.before.without_trick() and @race.steps + [last] == (old @race).steps
  } else {
    self == old self
  }

  if @race.steps.is_empty() { return }

  @race.rewind(@race.steps.size - 1)
  @refusal = none
}

// Whether the bests are `earlier`'s, but for help that may have been shown in this garden. If it
// was, playing on from a best there is now helped.
pub spec fn App.has_counted_help(self, level: LevelIndex, is_shown: Bool, earlier: App) -> Bool {
  every garden: LevelIndex, is_helped: Bool {
    if earlier.best_in(garden, is_helped) is some(was) {
      @best_in(garden, is_helped) is some(kept)
        and kept.is_same_catch(was)
        and kept.is_playing_on_helped()
          == (was.is_playing_on_helped() or (is_shown and garden == level))
    } else {
      @best_in(garden, is_helped) is none
    }
  }
}

pub fn App.ask(edit self) {
  claim self == App { ..old self, race: @race, refusal: none, bests: @bests }
  claim @has_counted_help(@level, @race.advice is not none, old self)

  @refusal = none
  @race.ask()
  if @race.advice is not none { @bests[@level].count_help() }
}

pub fn App.vote(edit self, direction: Direction) {
  claim @level == old @level and @race.is_helped == (old @race).is_helped

  // The vote that's held is the player's, with the trick that was ready.
  claim if (old @race).now.ending() is none {
    @race.now == (old @race).now.after(direction)
  } else {
    @race == old @race
  }

  // Only a catch sets a best, only of its own kind in its own garden, and only a quicker one
  // replaces it. The best keeps the very race that set it.
  claim every level: LevelIndex, is_helped: Bool {
    (taken, earlier) = (@race.steps.size, (old self).best_in(level, is_helped))
    is_catch = (old @race).now.ending() is none and @race.now.ending() == :caught
    if is_catch
        and level == @level
        and is_helped == (old @race).is_helped
        and not (earlier is some(best) and best.steps().size <= taken) {
      @best_in(level, is_helped) is some(kept) and kept.is_just_set_by(@race)
    } else {
      @best_in(level, is_helped) == earlier
    }
  }

  // A helped catch never touches an unhelped best.
  claim if (old @race).is_helped {
    every level: LevelIndex { @bests[level].unhelped == (old @bests)[level].unhelped }
  }

  @refusal = none
  if @race.now.ending() is not none { return }

  @race.vote(direction)
  if @race.now.ending() == :caught { @bests[@level].record(@race) }
}

pub spec fn App.best_in(self, level: LevelIndex, is_helped: Bool) -> Best? {
  if is_helped { @bests[level].helped } else { @bests[level].unhelped }
}

pub fn App.toggle_block(edit self, neighbor: Neighbor) {
  spec before = (old @race).now
  spec block = Trick.block(neighbor)
  claim @race.has_only_chosen(
    if before.trick == block { none } else if before.allows(block) { block } else { before.trick },
    old @race,
  )
  claim @refusal == if before.trick == block { none } else { before.refusal(block) }
  claim @level == old @level and @bests == old @bests

  @choose_trick(if @race.now.trick == :block(neighbor) { none } else { :block(neighbor) })
}

// Aims at each thing in turn, clockwise from north, and then at nothing.
pub fn App.aim_roar(edit self) {
  spec before = (old @race).now
  spec last_aim = if before.trick is some(:roar(aim)) { Int(aim) } else { -1 }

  // It skips no roar that's allowed, and past the last one the lion can think better of it.
  claim every way: Direction {
    if Int(way) > last_aim and before.allows(:roar(way)) {
      @race.now.trick is some(:roar(aim))
        and before.allows(:roar(aim))
        and last_aim < Int(aim) <= Int(way)
    }
  }

  claim if every way: Direction { Int(way) <= last_aim or not before.allows(:roar(way)) } {
    @race.now.trick == if last_aim < 0 { before.trick } else { none }
  }

  claim @race.has_only_chosen(@race.now.trick, old @race)
  claim @level == old @level and @bests == old @bests

  now = @race.now
  is_aiming = now.trick is some(:roar(_))
  first = if now.trick is some(:roar(aim)) { Int(aim) + 1 } else { 0 }
  match Direction.all[first..].first_where(direction => now.refusal(:roar(direction)) is none) {
    some(direction) => @choose_trick(:roar(direction))
    none if is_aiming => @choose_trick(none)
    none => @choose_trick(:roar(:north))  // It's refused, for the same reason as any other.
  }
}

fn App.choose_trick(edit self, choice: Trick?) {
  @refusal = none
  if choice is some(trick) { @refusal = @race.prepare(trick) } else { @race.drop_trick() }
}
