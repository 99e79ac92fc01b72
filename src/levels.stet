// The gardens of the palace, from the easiest to the hardest.
import ./chase { Allowance, Chase }
import ./garden { Plan }

// Sunset comes this many steps after the quickest possible catch.
const spare_steps = 4

pub data Level {
  name: Str,
  tip: Str,
  par: Size,  // the fewest steps that can catch the tail
  allowance: Allowance,
  drawing: Str,
}

pub fn Level.start(self) -> Chase {
  // The 4 is written out from README.md, so that this checks `spare_steps`.
  claim result.daylight == @par + 4 and result.allowance == @allowance

  Chase(Plan(@drawing), @par + spare_steps, @allowance)
}

pub const count = 8
pub type LevelIndex = Int where 0 <= it < count

// The drawings are read when the program is built, so a bad one can't reach a player.
pub const starts: List<Chase> = all.map(level => level.start())

pub const all: [Level; count] = [
  Level {
    name: "The Kitchen Garden",
    tip: """
      Vote with Goat or with Serpent, and you outvote the
      other. Change sides whenever it suits you.
      """,
    par: 10,
    allowance: Allowance { blocks: 0, roars: 0 },
    drawing: """
      ##d......##
      ##.##.##.##
      >..w.......
      .#.##.##.#.
      d....d.....
      ##w##.##.##
      ##T.....w##
      """,
  },
  Level {
    name: "The Rose Walk",
    tip: """
      Press g or s to hide what a head wants behind your
      mane. For one vote, it turns to the next best thing.
      """,
    par: 10,
    allowance: Allowance { blocks: 1, roars: 0 },
    drawing: """
      w..#d..#...
      R#w.d#...#.
      .#.#.#.#.#.
      >...T.R....
      .#.#.#.#.#.
      .#..w#...#.
      ...#...#...
      """,
  },
  Level {
    name: "The Peacock Court",
    tip: """
      A peacock stops both the eye and the feet. Press r to
      aim a roar, and again to aim at something else.
      """,
    par: 12,
    allowance: Allowance { blocks: 0, roars: 2 },
    drawing: """
      .P.w###d...
      d##....R##.
      P#P.#.#..#.
      >.H##T##...
      .#..#.#..#.
      .##.....##.
      w...###....
      """,
  },
  Level {
    name: "The Sunken Terrace",
    tip: """
      A hot stone beats a warm one however far off it is,
      just as a rose beats a daisy.
      """,
    par: 14,
    allowance: Allowance { blocks: 1, roars: 1 },
    drawing: """
      #HT.....d.#
      ..##.H.##..
      ..#....H#..
      ...dP#.....
      ..#wR...#..
      ..##...##..
      #w...^..w.#
      """,
  },
  Level {
    name: "The Orangery",
    tip: """
      A three-way split goes straight on. If straight on
      suits you, you don't need a friend.
      """,
    par: 16,
    allowance: Allowance { blocks: 2, roars: 1 },
    drawing: """
      vw..w....H.
      .#.#.#d#.#.
      R.P........
      .#.#.#.#.#.
      P......R..w
      .#.#T#.#.#.
      ..d....d...
      """,
  },
  Level {
    name: "The Queen's Cloisters",
    tip: """
      What you roar away is gone for good, but what you block
      is still there to be wanted later.
      """,
    par: 16,
    allowance: Allowance { blocks: 1, roars: 2 },
    drawing: """
      ...#d.d#...
      .#..R#..P#.
      ...#w.T#...
      #.#..w.w#.#
      ...#.d.#...
      .#.PH#.R.#.
      >P.#H..#...
      """,
  },
  Level {
    name: "The Wilderness",
    tip: """
      Goat eats the flowers that you step on, and Serpent
      drains the stones. Then they look for more.
      """,
    par: 16,
    allowance: Allowance { blocks: 2, roars: 2 },
    drawing: """
      >..w#.#....
      .#.....d.#.
      ..P#...#..R
      #R...#.HHH#
      ...#PT.#.wd
      .#.w..dRw#.
      ...d#P#....
      """,
  },
  Level {
    name: "The King's Labyrinth",
    tip: """
      The tail always hops to a spot that's a longer walk
      from you. Think where you want to drive it.
      """,
    par: 18,
    allowance: Allowance { blocks: 3, roars: 1 },
    drawing: """
      .....#d...T
      .###...###.
      .#...#P.R#d
      ...#d^P#..R
      .#...#..w#H
      .###...###.
      H...w#w....
      """,
  },
]
