// What the title page says.

pub const banner = [
  "█▀█ █ █ ▀█▀ █ █ █▀█ ▀█▀ █▀▀ █▀▄",
  "█ █ █ █  █  █ █ █ █  █  █▀  █ █",
  "▀▀▀ ▀▀▀  ▀   ▀  ▀▀▀  ▀  ▀▀▀ ▀▀ ",
]

// The three portraits go on top of these necks.
pub const body = [
  `  \ \   | |   / /`,
  `   \ \__| |__/ /________`,
  `    \                   \`,
  `     |   ____________   |`,
  `     |_||_|        |_||_|`,
]

pub const story = """
  Your tail has run off into the
  palace gardens. You'd go after
  it, but the other two heads
  insist on a vote.
  """
