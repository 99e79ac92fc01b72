// Which catches are kept as bests, and their replays from the list.
import ../app { App, Viewing }
import ../best { Best }
import ../helpers { bests_of }
import ../levels { LevelIndex }
import ../pages
import ../race { Race }
import ../view {
  Press, Win, app_in, down, escape, follow_hints, frames_after, garden_after, list_after_slow_in_4,
  other_par_in_2, outvoted_par_in_1, par_in_1, par_in_2, right, screen_after, slow_in_1, slow_in_4,
  type_keys, up,
}

test "the list keeps each garden's quickest catch" {
  var app = App.new()
  app.bests[0] = bests_of(each(10, 12))
  expect type_keys(edit app, "\r{par_in_1}{escape}").contains("10  10 *")

  var slower = App { ..app_in(">...T"), bests: [bests_of(3); levels.count] }
  _ = type_keys(edit slower, "llll")
  expect slower.race.now.ending() == :caught and slower.bests[0] == bests_of(3)
}

test "a catch that only equals a best of its kind doesn't take its place" {
  help = each("", "a g")
  var app = garden_after(2, "{help} {other_par_in_2}")
  var first = Best(app.race)
  if help != "" { first.count_help() }  // The second race asks again.
  expect type_keys(edit app, "n{help}{par_in_2}").contains("That took 10 steps")
  expect (app.bests[1].unhelped else app.bests[1].helped) == first
}

test "each kind of best only gives way to a quicker catch of its own kind" {
  var app = garden_after(4, "a s {slow_in_4}")
  expect (app.bests[3].unhelped?.score(), app.bests[3].helped?.score()) == (none, 16)
  _ = type_keys(edit app, "n")
  _ = follow_hints(edit app, 14)
  _ = type_keys(edit app, "nas{slow_in_4}n{slow_in_4}")
  expect (app.bests[3].unhelped?.score(), app.bests[3].helped?.score()) == (16, 14)
}

test "the hints win every garden at par, which counts as all caught but earns no star" {
  var app = garden_after(1, "{par_in_1}\r")
  for level in levels.all[1..] {
    _ = follow_hints(edit app, level.par)
    _ = type_keys(edit app, "\r")
  }

  list = type_keys(edit app, "")
  expect list.contains("All caught!") and list.count("*") == 1 and list.count("- (") == 7
  for line in pages.story.lines() { expect list.contains(line) }
}

fn garden_with_help_shown(app: App) -> LevelIndex? {
  match app.screen {
    :race if app.race.advice is not none => app.level
    :replay(Viewing { film, source: :race, .. }) if film.better is not none => app.level
    :replay(Viewing { film, source: :best, .. }) if film.better is not none => app.selected
    else => none
  }
}

test "only a catch changes a best, and the race waits behind the other screens" (
  level: LevelIndex,
  presses: [Press; 24],
) {
  var app = App { ..App.new(), bests: [bests_of(99); levels.count] }
  app.enter(level)
  for press in presses {
    before = app
    _ = type_keys(edit app, press.key)

    var unhelped = before.bests.map(bests => bests.unhelped)
    var helped = before.bests.map(bests => bests.helped)
    if before.race.now.ending() is none and app.race.now.ending() == :caught {
      edit kind = if before.race.is_helped { helped } else { unhelped }
      if app.race.steps.size < (kind[before.level]?.score() else 99) {
        kind[before.level] = Best(app.race)
      }
    }

    if garden_with_help_shown(app) is some(shown) {
      if edit unhelped[shown] is some(kept) { kept.count_help() }
      if edit helped[shown] is some(kept) { kept.count_help() }
    }

    for index, bests in app.bests {
      expect bests.unhelped == unhelped[index] and bests.helped == helped[index]
    }

    if before.rules_page is not none or (before.screen is not :race and press != :enter) {
      var race = copy before.race
      if app.screen is :replay(Viewing { film, source: :race, .. }) and film.better is not none {
        race.mark_helped()
      }

      expect app.race == race
    }
  }
}

test "p in the list does nothing unless that garden has a catch" {
  expect screen_after(App.new(), "").contains("p replay best")
  expect screen_after(App.new(), "p") == screen_after(App.new(), "")

  app = garden_after(1, "{par_in_1} {escape} {down}")
  expect screen_after(app, "p") == screen_after(app, "")
}

test "a best's replay plays by itself to the catch, and Esc or p returns to the list" {
  var app = garden_after(1, "{par_in_1} {escape} {down} p {up}")
  for index, frame in frames_after(edit app, "p", 10) {
    expect frame.text().contains("Replay {index + 1} of 10.")
    expect frame.text().contains("onto the tail!") == (index == 9)
  }

  expect type_keys(edit app, each("p", escape)).contains("> 1. The Kitchen Garden      10  10 *\n")
}

test "a best's replay outlasts its race, and waits behind the rules" {
  var app = list_after_slow_in_4()
  opened = type_keys(edit app, "p")
  for text in [
    "4. The Sunken Terrace",
    "Sunset in 18 steps",
    "Replay 1 of 16. Wrong turn: it cost 2 steps.",
    "Lion and Serpent outvoted Goat: →",
    "Space play",
  ] {
    expect opened.contains(text)
  }

  expect type_keys(edit app, "?{escape}") == opened
  expect type_keys(edit app, escape).contains("> 4. The Sunken Terrace      14  16\n")
}

test "a best's replay looks and plays as it did from the catch screen" (presses: [Press; 8]) {
  var caught = garden_after(4, slow_in_4), listed = list_after_slow_in_4()
  staying = presses.filter(press => press is not :replay | :escape | :enter)
  for press in [Press.replay] + staying {
    expect frames_after(edit listed, press.key, 2).map(frame => frame.runs())
      == frames_after(edit caught, press.key, 2).map(frame => frame.runs())
  }
}

test "of two equal catches, the list replays the first" {
  expect screen_after(garden_after(2, "{other_par_in_2} n {par_in_2} {escape}"), "p")
    .contains(each("Replay 1 of 10.", "Lion blocks Serpent's view.", "[→]→ → → ↓ ↑ ↑ ↑ ↑ →\n"))
}

test "of an equal helped and unhelped best, the list replays the unhelped one" {
  keys = each("{outvoted_par_in_1} n a {par_in_1}", "a {par_in_1} n {outvoted_par_in_1}")
  expect screen_after(garden_after(1, keys), "{escape}p{right}").contains("outvoted Lion: ↓")
}

test "the list replays a helped catch if it's the only one" {
  expect screen_after(garden_after(1, "a {par_in_1}"), "{escape}p").contains("Replay 1 of 10.")
}

test "the list replays the lowest best on the line, as each kind overtakes the other" {
  var app = garden_after(1, "{slow_in_1} {escape}")
  for frame in frames_after(edit app, "p", 9)[6..] {
    expect frame.text().contains("Replay 7 of 12. Wrong turn: it cost 2 steps.")
  }

  expect type_keys(edit app, "a").contains("Better: vote →.")
  expect type_keys(edit app, "{escape}\ra{par_in_1}{escape}").contains("10  12 (10)\n")
  helped = type_keys(edit app, "p{right}")
  expect helped.contains("Replay 2 of 10.") and helped.contains("All three agreed: ↓")
  expect type_keys(edit app, "{escape}\r{outvoted_par_in_1}{escape}").contains("10  10 *\n")
  expect type_keys(edit app, "p{right}")
    .contains(each("Replay 2 of 10.", "Goat and Serpent outvoted Lion: ↓"))
}

// Types one key at a time, and adds each catch to its garden's list.
fn log_catches(edit app: App, keys: Str, edit catches: [List<Race>]) {
  for key in keys.chars {
    was_on = app.race.now.ending() is none
    _ = type_keys(edit app, "{key}")
    if was_on and app.race.now.ending() == :caught { catches[app.level].push(app.race) }
  }
}

test "whatever I've played since, the list replays the catch behind the lowest best on its line" (
  rounds: [(Win, Bool, [Press; 6]); 4],
) {
  var app = App.new(), catches = List.filled(levels.count, List<Race>())
  for (win, is_helped, presses) in rounds {
    app.rules_page = none
    app.enter(win.level)
    if is_helped { app.race.mark_helped() }
    log_catches(edit app, win.keys, edit catches)
    expect app.race.now.ending() == :caught
    log_catches(edit app, "{escape}p{presses.map(press => press.key).join("")}", edit catches)

    for level, races in catches {
      quickest = races.sorted_by(race => (race.steps.size, race.is_helped)).first() else continue
      var list = App { ..app, screen: :list, rules_page: none, selected: level }
      screen = type_keys(edit list, "")
      (_, some(line)) = screen.cut_text(levels.all[level].name) else panic("it isn't listed")
      numbers =
        line.lines()[0].words().filter_map(word => word.trim_prefix("(").trim_suffix(")").to_int())

      _ = type_keys(edit list, "p")
      :replay(Viewing { film, source: :best, .. }) =
        list.screen else panic("the replay isn't shown")
      expect film.steps == quickest.steps and film.steps.size == numbers[1..].min()
      expect type_keys(edit list, right.repeat(film.steps.size - 1)).contains("onto the tail!")
    }
  }
}
