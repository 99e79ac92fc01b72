import ./chase { Allowance, Trick }
import ./garden { Plan }
import ./helpers { after_trying, arrow, chase_in, style_at, text_at }
import ./levels

fn drawn(chase: Chase) -> Frame {
  var frame = Frame.new((columns, top + rows))
  draw(edit frame, chase)
  frame
}

fn picture(chase: Chase) -> Text { drawn(chase).text() }

test "each head's gaze leads to the thing that it wants" {
  expect picture(chase_in(">..dwT")).contains(`G L S  →    →    *    ~  `)
  expect picture(chase_in(">..dwT")).contains(`╰─→─╯  →    →  [\|/][▄█▄]`)
}

test "a trick's target is labeled, and no longer gazed at" {
  expect picture(chase_in(">.dwT", :block(:serpent))).contains(`╰─→─╯     [\|/]BLOCK`)
  expect picture(chase_in(">.dwT", :roar(:east))).contains("╰─→─╯  →  ROAR![▄█▄]")
}

test "the tail coils up before it hops" {
  expect picture(chase_in(">...T.")).contains("~~~~§")
  expect picture(chase_in(">...T.").after(:east)).contains(`/\/\§`)
}

// Returns the two rows that are drawn for a spot.
fn shape_at(frame: Frame, x: Int, y: Int) -> [Text; 2] {
  [text_at(frame, 1 + 5 * x, 3 + 2 * y, 5), text_at(frame, 1 + 5 * x, 4 + 2 * y, 5)]
}

// The flowers and stones have the shapes that the rules page gives them.
table shape_of(mark: Char) -> [Text; 2] {
  '#'  => ["▒▓▒▒▓", "▒▒▒▓▒"]
  'P'  => [`\ooo/`, " <)_ "]
  'd'  => ["  *  ", ` \|/ `]
  'R'  => [" (@) ", " @|@ "]
  'w'  => ["  ~  ", " ▄█▄ "]
  'H'  => [" ≈≈≈ ", " ███ "]
  'T'  => ["~~~~§", "     "]
  '^'  => ["G L S", "╰─↑─╯"]
  '>'  => ["G L S", "╰─→─╯"]
  'v'  => ["G L S", "╰─↓─╯"]
  '<'  => ["G L S", "╰─←─╯"]
  else => ["     ", "     "]
}

test "every garden is drawn as it's planned, with each thing in its own shape" {
  level = levels.all[each(0..levels.count)]
  chase = level.start()
  var frame = Frame.new((columns, top + rows))
  draw_garden(edit frame, chase.garden)
  draw_chimera(edit frame, chase.chimera, chase.heading)
  draw_tail(edit frame, chase)
  for y, line in level.drawing.lines() {
    for x, mark in line.char_list() { expect shape_at(frame, x, y) == shape_of(mark) }
  }
}

test "when both heads look the same way, both gazes show, each in its head's color" {
  // In each garden, both gazes cross the lawn at (x, y).
  (drawing, way, x, y) = each(
    ("w\nd\n.\n^T", Direction.north, 0, 2),
    ("vT\n.\nd\nw", Direction.south, 0, 1),
    (">.dwT", Direction.east, 1, 0),
    ("wd.<T", Direction.west, 2, 0),
  )
  frame = drawn(chase_in(drawing))
  marks = if way is :north | :south { [(0, 0), (4, 0)] } else { [(2, 0), (2, 1)] }
  for index, neighbor in Neighbor.all {
    (column, row) = (1 + 5 * x + marks[index].0, 3 + 2 * y + marks[index].1)
    expect text_at(frame, column, row, 1) == arrow(way)
    expect style_at(frame, column, row).color == palette.of_head(neighbor.head)
  }
}

test "the chimera is drawn where it has stepped, facing the way that it went" {
  frame = drawn(chase_in("d^.T").after(:west))
  expect shape_at(frame, 0, 0) == shape_of('<') and shape_at(frame, 1, 0) == shape_of('.')
}

test "a stone still shows under the tail" {
  frame = drawn(chase_in(">..T\n###w").after(:east).after(:east))
  expect shape_at(frame, 3, 1) == ["~~~~§", " ▄█▄ "]
}

test "a rose under the tail doesn't look like a daisy" {
  rose = drawn(chase_in(">..T\n###R").after(:east).after(:east))
  daisy = drawn(chase_in(">..T\n###d").after(:east).after(:east))
  expect shape_at(rose, 3, 1) != shape_at(daisy, 3, 1)
}

// Draws a tile in line with the chimera, where a head may gaze at it, or around the corner.
fn shape_of_tile(tile: Tile, spot: Spot, is_under_tail: Bool, trick: Trick?) -> [Text; 2] {
  plan = Plan(if spot.y == 0 { ">.{tile.mark}T" } else { ">..T\n##{tile.mark}" })
  tail = if is_under_tail { spot } else { plan.tail }
  chase = Chase(Plan { ..plan, tail }, 9, Allowance { blocks: 1, roars: 1 })
  shape_at(drawn(after_trying(chase, trick)), spot.x, spot.y)
}

test "no two tiles look alike, under the tail, a gaze or a trick's label" {
  (is_under_tail, trick) = each<(Bool, Trick?)>(
    (true, none),
    (false, none),
    (false, :roar(:east)),
    (false, :block(:goat)),
    (false, :block(:serpent)),
  )
  spot = Spot { x: 2, y: each(0, 1) }
  (one, other) = (each(Tile.all), each(Tile.all))
  if one == other or (is_under_tail and (one.is_solid or other.is_solid)) { return }

  expect shape_of_tile(one, spot, is_under_tail, trick)
    != shape_of_tile(other, spot, is_under_tail, trick)
}
