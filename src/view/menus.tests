// The list of gardens, and the pages of rules.
import ../app { App }
import ../pages { RulesPage }
import ../view { down, escape, first_garden, left, right, screen_after, type_keys, up }

test "the list opens any garden, and Esc returns to it" {
  expect screen_after(App.new(), "").contains("> 1. The Kitchen Garden")
  expect screen_after(App.new(), "k\r").contains(each("8. The King's Labyrinth", "G L S"))
  expect screen_after(App.new(), "j\r{escape}").contains("> 2. The Rose Walk")
}

test "the list wraps around, and ← and → do nothing there" {
  var app = App.new()
  first = type_keys(edit app, "")
  for key in [left, right] { expect type_keys(edit app, key) == first }
  expect type_keys(edit app, up).contains("> 8. The King's Labyrinth")
  expect type_keys(edit app, down) == first
}

test "the race waits while the rules are shown" {
  expect screen_after(App.new(), "?").contains("Two matching votes decide it")
  expect screen_after(first_garden(), "j?jgn?") == screen_after(first_garden(), "j")
}

test "Esc leaves the replay or the rules, and so does Enter the rules" {
  expect screen_after(first_garden(), each("jp{escape}", "j?{escape}", "j?\r"))
    == screen_after(first_garden(), "j")
}

test "the rules open at their first page, and the second tells of a and u" {
  expect screen_after(App.new(), "?{right}").contains(each("a   Ask for a hint", "u   Undo"))
  expect screen_after(App.new(), each("?lh", "?jk", "?l??")) == screen_after(App.new(), "?")
  expect screen_after(first_garden(), "j?lau{each(escape, "\r", "?")}")
    == screen_after(first_garden(), "j")
}

test "the rules fit on their page" {
  (keys, page) = each(("?", RulesPage.chase), ("?l", RulesPage.help))
  screen = screen_after(App.new(), keys)
  for line in page.text.lines() { expect screen.contains(line) }
}

test "the rules say what a wrong turn is" {
  expect screen_after(App.new(), "?").contains("A wrong turn is a vote that")
}

test "the second page of the rules tells of p in the list" {
  expect screen_after(App.new(), "?{right}").contains("In the list, p replays your quickest catch")
}

test "the second page of the rules says when playing on is helped, and that a waiting race isn't" {
  expect screen_after(App.new(), "?{right}").contains(
    each(
      "if that catch was, or if a has shown anything in that garden since",
      "a in a best's replay isn't help for a race that waits",
    )
  )
}
