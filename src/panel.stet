// Draws the three heads and their votes, beside the garden.
import extra/tui { Frame }
import ./board
import ./chase { Allowance, Chase }
import ./grid { Direction }
import ./neighbors { Neighbor }
import ./palette { bold, ink }
import ./race { Step }
import ./vote { Head }
import ./words

pub const left = board.columns + 2
const text_left = left + 7
const top = board.top + 1
const rows_per_head = 4
const votes_top = top + 3 * rows_per_head

pub table portrait(head: Head) -> [Str; 3] {
  :lion    => [`{\|/}`, `{o.o}`, `{_w_}`]
  :goat    => [`\)_(/`, `(- -)`, ` \Y/ `]
  :serpent => [` ,-. `, `(: :)`, ` )v( `]
}

// The heads are listed in the order of their necks.
table row_of(head: Head) -> Int {
  :goat    => top
  :lion    => top + rows_per_head
  :serpent => top + 2 * rows_per_head
}

fn draw_head(edit frame: Frame, head: Head, title: Str, first: Str, second: Str) {
  row = row_of(head)
  color = palette.of_head(head)
  for index, line in portrait(head) { frame.put(left, row + index, line, ink(color)) }
  frame.put(text_left, row, "{words.name(head)} {title}", bold(color))
  frame.put(text_left, row + 1, first, ink(palette.cream))
  frame.put(text_left, row + 2, second, ink(palette.cream))
}

fn draw_neighbors(edit frame: Frame, chase: Chase) {
  for neighbor in Neighbor.all {
    intention = chase.intention(neighbor)
    title = words.arrow(intention.direction)
    if intention.lure is some(lure) {
      draw_head(edit frame, neighbor.head, title, "a {lure.tile.noun},", "{lure.distance} away")
    } else {
      draw_head(edit frame, neighbor.head, title, "sees nothing,", "plods on")
    }
  }
}

fn draw_lion(edit frame: Frame, allowance: Allowance) {
  blocks = allowance.blocks.with_noun("block", "blocks")
  draw_head(edit frame, :lion, "(you)", blocks, allowance.roars.with_noun("roar", "roars"))
}

pub fn draw_heads(edit frame: Frame, chase: Chase) {
  draw_neighbors(edit frame, chase)
  draw_lion(edit frame, chase.allowance)

  mane = bold(palette.of_head(:lion))
  match chase.trick {
    some(:block(neighbor)) => frame.put(left, row_of(neighbor.head) + 1, `{{|}}`, mane)
    some(:roar(_)) => {
      frame.put(left, row_of(:lion) + 1, `{>.<}`, mane)
      frame.put(left, row_of(:lion) + 2, `{(O)}`, mane)
    }
    none => {}
  }
}

// Lists what each of the lion's four votes would do. Those that get their way stand out.
pub fn draw_forecast(edit frame: Frame, chase: Chase) {
  for index, lion in Direction.all {
    gets_way = chase.ballot(lion).decide(chase.heading) == lion
      and chase.garden_at_vote().step(chase.chimera, lion) is not none
    style = if gets_way { bold(palette.of_head(:lion)) } else { ink(palette.faint) }
    line = "{words.arrow(lion)} {words.forecast(chase, lion)}"
    frame.put(left, votes_top + index, line, style)
  }
}

// Lists how each head voted at a step that's been taken, and how it fared.
pub fn draw_ballot(edit frame: Frame, step: Step) {
  for index, head in [Head.goat, :lion, :serpent] {
    (fate, style) = match step.ballot.verdict() {
      :outvoted(loser) if loser == head => ("outvoted", bold(palette.alarm))
      :outvoted(_) | :unanimous => ("won", ink(palette.of_head(head)))
      :split => ("tied", ink(palette.faint))
    }

    line = "{words.arrow(step.ballot.vote_of(head))} {words.name(head).pad_end(8)} {fate}"
    frame.put(left, votes_top + index, line, style)
  }
}
