import ./helpers { race_after }
import ./race { Race }

fn replay_of(race: Race) -> Replay { Replay(race.steps) else panic("no vote was held") }

// The second and fourth steps are wrong turns.
fn stroll() -> Replay {
  replay_of(race_after("d.>......wT", 20, [:east, :west, :east, :west, :east, :east]))
}

test "playing pauses at every wrong turn and at the end, and then starts over" {
  var replay = stroll(), pauses = List<Int>()
  for _ in 0..4 {
    while replay.is_playing { replay.tick() }
    pauses.push(replay.at)
    replay.toggle_playing()
  }

  expect pauses == [1, 3, 5, 1]
  expect not replay_of(race_after("d.>..wT", 20, [:west, :east])).is_playing
}

test "a better move goes when the replay plays on" {
  var replay = stroll()
  replay.next_wrong_turn()
  replay.ask()
  expect replay.better == Move { trick: none, vote: :east }
  replay.toggle_playing()
  replay.tick()
  expect replay.better is none
}

test "a replay of just one step can be stopped" {
  var replay = replay_of(race_after(">...T", 20, [:east]))
  expect replay.is_playing
  replay.toggle_playing()
  expect not replay.is_playing
}

test "stepping and jumping stop at the ends" {
  var replay = stroll()
  replay.back()
  expect replay.at == 0
  for _ in 0..3 { replay.next_wrong_turn() }
  expect replay.at == 3
  for _ in 0..3 { replay.forward() }
  expect replay.at == 5
  for _ in 0..3 { replay.previous_wrong_turn() }
  expect replay.at == 1
}

test "there's no replay before the first vote" { expect Replay([]) is none }
