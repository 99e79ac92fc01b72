// Blocks and roars, and the reasons for refusing them.
import ../grid { Direction }
import ../helpers { SmallGarden, app_with }
import ../view { TrickPress, app_in, crossing, garden_after, screen_after, type_keys }

const sees_nothing = "That head sees nothing worth hiding."

// Where the panel says what each head sees.
const goat_row = 4
const serpent_row = 12

test "a block's effect is shown before the vote, and its key takes it back" {
  expect screen_after(app_in("Rw.^.dT"), "g")
    .contains(each("Lion blocks Goat's view.", "Goat →", "→ wins with Goat", "1 block"))
  expect screen_after(app_in("Hd.^.wT"), "sl")
    .contains(each("Lion and Serpent outvoted Goat: →", "0 blocks"))
  expect screen_after(app_in(crossing), each("gg", "ss", "gss"))
    == screen_after(app_in(crossing), "")
}

test "r aims at each thing in turn, and then at nothing" {
  expect screen_after(app_in(crossing), "r").contains("Lion roars a hot stone over the wall.")
  expect screen_after(app_in(crossing), "rr").contains("Lion roars a daisy over the wall.")
  expect screen_after(app_in(crossing), "rrr") == screen_after(app_in(crossing), "")
}

test "r goes clockwise from north, and skips nothing" {
  turn = each(0..4)
  expect screen_after(app_in("#dT\nH^P\n#R"), "r".repeat(turn + 1))
    .contains("Lion roars a {["daisy", "peacock", "rose", "hot stone"][turn]} over")
}

test "the forecast knows that a roar will clear the way" {
  expect screen_after(app_in(">PT"), "").contains("→ bumps, stays put")
  expect screen_after(app_in(">PT"), "r").contains("→ all agree")
}

test "the screen says why a trick was refused, until the next move" {
  expect screen_after(app_in(">...T"), "g").contains("nothing worth hiding")
  expect screen_after(app_in(">...T"), "r").contains("in line to roar at")
  expect screen_after(app_in(">.ddT"), "rlr").contains("no roars left")
  expect screen_after(app_in(">.ddT"), "glg").contains("no blocks left")
  expect not screen_after(app_in(">...T"), "gl").contains("nothing worth hiding")
}

test "a refusal is also cleared by another trick, a new try or a rewind" {
  expect screen_after(app_in(">.w.T"), "gs").contains("Lion blocks Serpent's view. Now vote.")
  expect screen_after(app_in(">.w.T"), "sgs") == screen_after(app_in(">.w.T"), "")
  expect not screen_after(app_in(">...T"), each("gn", "lgp\r")).contains("nothing worth hiding")
}

test "a block of what only my roar uncovers is refused for that reason, and the roar stays ready" {
  var app = garden_after(5, "l l")
  expect type_keys(edit app, "g").contains(sees_nothing)
  expect type_keys(edit app, "rrg").contains(
    each("Goat only sees that because of your roar, which is still ready.", "a daisy,", "6 away")
  )
  expect type_keys(edit app, "j")
    .contains(each("Lion and Goat outvoted Serpent: ↓", "2 blocks", "0 roars"))
}

test "only the head that my roar tempts is said to see because of it" {
  var app = garden_after(6, "r l l k r")
  expect type_keys(edit app, "g").contains(sees_nothing)
  expect type_keys(edit app, "s")
    .contains("Serpent only sees that because of your roar, which is still ready.")
}

test "with no block left, that's the reason, even for what only my roar uncovers" {
  var app = garden_after(3, "r")
  expect type_keys(edit app, "g")
    .contains(each("a daisy,", "2 away", "You have no blocks left in this garden."))
  expect type_keys(edit app, "k").contains(each("1 roar", "Sunset in 15 steps"))
}

test "a block of what I was about to roar away takes the roar's place" {
  var app = garden_after(5, "r")
  aimed = type_keys(edit app, "r")
  expect aimed.contains("Lion roars a rose over the wall.")
  expect aimed.lines()[goat_row].contains("sees nothing")
  expect type_keys(edit app, "g").contains("Lion blocks Goat's view. Now vote.")
  expect type_keys(edit app, "j").contains(each("1 block", "1 roar"))
}

test "the reason for refusing a block agrees with what the panel shows of that head" (
  garden: SmallGarden,
  moves: [(TrickPress, Direction); 4],
) {
  var app = app_with(garden.start())
  for (trick, lion) in moves {
    plain = screen_after(app, "")
    has_block = plain.contains("g/s block") and not plain.contains("0 blocks")
    for (name, key, row) in [("Goat", "g", goat_row), ("Serpent", "s", serpent_row)] {
      is_refused = has_block and plain.lines()[row].contains("sees nothing,")
      for aims in 0..=4 {
        screen = screen_after(app, "r".repeat(aims) + key)
        is_tempted = not screen.lines()[row].contains("sees nothing,")
        expect screen.contains(sees_nothing) == (is_refused and not is_tempted)
        expect screen.contains("{name} only sees that") == (is_refused and is_tempted)
      }
    }

    _ = type_keys(edit app, trick.keys)
    app.vote(lion)
    expect not screen_after(app, "").contains(sees_nothing)
  }
}
