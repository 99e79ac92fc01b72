// The state of the interface. This module knows nothing about the screen.
import ./chase { Allowance, Chase, Refusal, Trick }
import ./garden { Plan }
import ./grid { Direction }
import ./neighbors { Neighbor }
import ./race { Race }

const first_garden = """
  ###########
  #.d.#...w.#
  #.#.#.###.#
  #>......T.#
  #.#.###.#.#
  #...###...#
  ###########
  """

pub data App {
  race: Race,
  refusal: Refusal? = none,  // why the last key did nothing
}

pub fn App.new() -> App {
  App { race: Race(Chase(Plan(first_garden), 14, Allowance { blocks: 1, roars: 1 })) }
}

pub fn App.vote(edit self, direction: Direction) {
  @refusal = none
  @race.vote(direction)
}

pub fn App.toggle_block(edit self, neighbor: Neighbor) {
  @choose_trick(if @race.now.trick == :block(neighbor) { none } else { :block(neighbor) })
}

// Aims at each thing in turn, clockwise from north, and then at nothing.
pub fn App.aim_roar(edit self) {
  now = @race.now
  is_aiming = now.trick is some(:roar(_))
  first = if now.trick is some(:roar(aim)) { Int(aim) + 1 } else { 0 }
  match Direction.all[first..].first_where(direction => now.refusal(:roar(direction)) is none) {
    some(direction) => @choose_trick(:roar(direction))
    none if is_aiming => @choose_trick(none)
    none => @refusal = now.refusal(:roar(:north))  // Every direction has the same reason.
  }
}

fn App.choose_trick(edit self, choice: Trick?) {
  @refusal = none
  if choice is some(trick) { @refusal = @race.prepare(trick) } else { @race.drop_trick() }
}
