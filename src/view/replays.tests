// Watching a race's own replay.
import ../view {
  Press, app_in, corridor, crossing, render, replay_after, replay_pace, screen_after, session_with,
  type_keys,
}

test "the replay names who outvoted whom at each wrong turn" {
  // The lion sides with the goat and goes astray.
  expect screen_after(app_in(crossing), "hkp").contains(
    each(
      "Replay 1 of 2. Wrong turn: it cost 2 steps.",
      "Lion and Goat outvoted Serpent: ←",
      "→ Serpent  outvoted",
      "Sunset in 9 steps",
    )
  )

  // The lion is dragged back, where blocking the serpent would have caught the tail.
  expect screen_after(app_in("dw^T", daylight: 2), "llp").contains(
    each("Replay 1 of 2. Wrong turn: it lost the race.", "Goat and Serpent outvoted Lion: ←")
  )
}

test "the replay names who outvoted whom at the other steps too" {
  expect screen_after(app_in(crossing), "hkpl").contains(
    each("Replay 2 of 2.\n", "Goat and Serpent outvoted Lion: →", "↑ Lion     outvoted", " ←[→]")
  )
}

test "the replay shows the lion's tricks, and leaves the race as it was" {
  expect screen_after(app_in(crossing), "glp").contains("Lion blocks Goat's view.")
  expect screen_after(app_in(crossing), "hkplhp") == screen_after(app_in(crossing), "hk")
}

test "the replay plays by itself as far as the first wrong turn" {
  var app = app_in(corridor), session = session_with("llhlp"), shown = List<Int>()
  for _ in 0..5 {
    _ = render(edit session, edit app)
    if app.screen is :replay(viewing) { shown.push(viewing.film.at) }
    session.advance(replay_pace)
  }

  expect shown == [0, 1, 2, 2, 2]
}

test replay_after {
  ""      => (0, true)
  " "     => (0, false)
  "  "    => (0, true)
  "l"     => (1, false)
  "llllh" => (3, false)
  "j"     => (2, false)
  "jj"    => (4, false)
  "jjk"   => (2, false)
  "j "    => (2, true)
  "jjl "  => (0, true)
}

test "Space says what it will do, and doesn't play past a wrong first step" {
  expect screen_after(app_in(">...T"), "llp").contains("Space stop")
  expect screen_after(app_in(corridor), "hlpl ").contains(each("Replay 1 of 2.", "Space play"))
}

test "no key but Enter changes the race from the replay of a good vote" {
  var app = app_in(crossing)
  _ = type_keys(edit app, "lp")
  race = app.race
  _ = type_keys(edit app, each(Press.all.filter(press => press != :enter)).key)
  expect app.race == race
}
