// The state of the interface. This module knows nothing about the screen.
import ./chase { Chase }
import ./garden { Plan }
import ./race { Race }

const first_garden = """
  ###########
  #.d.#...w.#
  #.#.#.###.#
  #>......T.#
  #.#.###.#.#
  #...###...#
  ###########
  """

pub data App { race: Race }

pub fn App.new() -> App { App { race: Race(Chase(Plan(first_garden), 14)) } }
