// The state of the interface. This module knows nothing about the screen.
import ./garden { Plan }

const first_garden = """
  ###########
  #.d.#...w.#
  #.#.#.###.#
  #>......T.#
  #.#.###.#.#
  #...###...#
  ###########
  """

pub data App { plan: Plan }

pub fn App.new() -> App { App { plan: Plan(first_garden) } }
