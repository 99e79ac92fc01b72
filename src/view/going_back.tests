// Taking a vote back, and playing on from a race's replay or a best's.
import ../view {
  app_in, corridor, crossing, escape, garden_after, list_after_slow_in_4, par_in_1, par_in_4,
  par_in_5, right, screen_after, slow_in_4, sunset_in_5, type_keys, up,
}

test "u does what Enter on the replay's last step does, even after sunset or a catch" {
  (number, keys) = each((5, "l l rrj"), (5, "l l r"), (1, "j g"), (5, sunset_in_5), (4, slow_in_4))
  app = garden_after(number, keys)
  expect screen_after(app, "").contains("u undo")
  expect screen_after(app, "u") == screen_after(app, "p{"l".repeat(20)}\r")
}

test "with no vote on record, u leaves even a trick or a refusal alone" {
  app = garden_after(each(1, 2), "g")
  expect screen_after(app, "u") == screen_after(app, "")
}

test "taking back a catch leaves its best, and the race can wait again" {
  var app = garden_after(1, par_in_1)
  expect type_keys(edit app, "u").contains(each("Sunset in 5 steps", "g/s block"))
  expect type_keys(edit app, escape).contains("10  10 * waiting\n")
}

test "Enter in the replay goes back to the vote that's shown, and forgets all the later ones" {
  expect screen_after(app_in(corridor), "llhlhlpj\r") == screen_after(app_in(corridor), "ll")
}

test "Enter in the replay goes back to that vote, with its daylight and tricks" {
  expect screen_after(app_in(crossing), "glp\r") == screen_after(app_in(crossing), "")
  expect screen_after(app_in(crossing, 2), "hrlpl\r") == screen_after(app_in(crossing, 2), "h")
}

test "Enter in a best's replay plays on in that garden, and a quicker catch takes its place" {
  var app = list_after_slow_in_4()
  expect type_keys(edit app, "p\r") == screen_after(garden_after(4, ""), "")
  expect type_keys(edit app, par_in_4).contains("That took 14 steps, and par is 14.")
  expect type_keys(edit app, "\r") == screen_after(garden_after(5, ""), "")
  expect type_keys(edit app, "{escape}{up}").contains("Terrace      14  14 *\n")
  expect type_keys(edit app, "p").contains(each("Replay 1 of 14.", "Lion blocks Serpent's view."))
}

test "playing on from a best has the earlier votes on record, and leaves its replay whole" {
  var app = garden_after(5, "{par_in_5} \r {escape} {up}")
  expect type_keys(edit app, "p{right.repeat(6)}").contains("Replay 7 of 16.")
  resumed = type_keys(edit app, "\r")
  for text in ["5. The Orangery", "Sunset in 14 steps", "2 blocks", "0 roars"] {
    expect resumed.contains(text)
  }

  expect app.race.now.trick is none
  expect type_keys(edit app, "p").contains("Replay 1 of 6.")
  undone = type_keys(edit app, "{escape}uuuu")
  expect undone.contains("Sunset in 18 steps") and undone.contains("1 roar")
  expect type_keys(edit app, "n{escape}p").contains("Replay 1 of 16.")
  expect type_keys(edit app, "{right}{right}").contains("Lion roars a peacock over the wall.")
}
