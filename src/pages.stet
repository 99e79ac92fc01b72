// The picture and the story beside the list of gardens, and the pages of rules.

pub const banner = [
  "█▀█ █ █ ▀█▀ █ █ █▀█ ▀█▀ █▀▀ █▀▄",
  "█ █ █ █  █  █ █ █ █  █  █▀  █ █",
  "▀▀▀ ▀▀▀  ▀   ▀  ▀▀▀  ▀  ▀▀▀ ▀▀ ",
]

// The three portraits go on top of these necks.
pub const body = [
  `  \ \   | |   / /`,
  `   \ \__| |__/ /________`,
  `    \                   \`,
  `     |   ____________   |`,
  `     |_||_|        |_||_|`,
]

pub const story = """
  Your tail has run off into the
  palace gardens. You'd go after
  it, but the other two heads
  insist on a vote.
  """

pub table RulesPage | text: Str {
  chase             | chase_rules
  help              | help_rules
}

const chase_rules = """
  You are the lion. Step onto your tail before sunset. It coils up before
  every second vote, and then hops if that makes your walk to it longer.

  All three heads vote on every step. Two matching votes decide it, and a
  three-way split goes straight on, even into a hedge.

  Goat votes for flowers:    a rose (@) before a daisy *
  Serpent votes for stones:  a hot stone ≈≈≈ before a warm one ~
  Between equals, the nearer wins. A head looks in four straight lines, as
  far as a hedge or a peacock. If it sees nothing, it follows the path.

  Before each vote you may use one trick, while they last:
    g or s   Block Goat's or Serpent's view of what it wants, for one vote.
             That hides everything else in the same direction too.
    r        Roar away the nearest peacock, flower or stone in a line.
  Press the key again to aim elsewhere or think better of it. You only pay
  when you vote, which you do with the arrows or h j k l.

  A wrong turn is a vote that, with its trick, puts off the quickest catch
  or loses a race that could still be won. The replay marks each one.
  """

const help_rules = """
  If you're stuck:
    u   Undo your last vote, even after sunset or a catch. You get back its
        daylight and its trick. This doesn't count as help.

    a   Ask for a hint. It names a trick and a vote that begin the quickest
        catch, and gets that trick ready. You may still choose otherwise.
        If no catch is left, it names the vote that lost the race. Press a
        again to go back to just before that vote.
        On a wrong turn in the replay, it shows a better vote.

  Once a has shown you anything, the race is helped until you start afresh.
  But a in a best's replay isn't help for a race that waits.
  The list shows your quickest helped catch in brackets, if it beats your
  best without help or is the only one. Only par without help earns a star.

  In the list, p replays your quickest catch in that garden. Enter plays on
  from the vote that's shown, and drops a waiting race. Playing on is helped
  if that catch was, or if a has shown anything in that garden since then,
  in any race or replay.
  The replay stays whole until you set a new best there, or quit.
  """
