import ./chase { Chase }
import ./garden { Plan }
import ./grid { Direction }
import ./race { Race }

fn replay_of(drawing: Str, votes: [Direction]) -> Replay {
  var race = Race(Chase(Plan(drawing), 20))
  for lion in votes { race.vote(lion) }
  Replay(race.steps) else panic("no vote was held")
}

fn mishap_in(drawing: Str, lion: Direction) -> Mishap? { mishap(replay_of(drawing, [lion]).step()) }

test "a wrong turn bumps, goes against the lion's vote, or leads away from the tail" {
  expect mishap_in("d^w.T", :north) == :bump
  expect mishap_in(">..T", :north) == :overruled
  expect mishap_in("#.\nd^w.T", :south) == :overruled
  expect mishap_in("d^w.T", :west) == :astray
  expect mishap_in("d^w.T", :east) is none
}

test "the catch isn't a wrong turn, whoever voted for it" { expect mishap_in(">T", :west) is none }

test "it's right both to head for a peacock that's in the way, and to go around it" {
  drawing = ".d^wPT\n#.###.\n#....."
  expect mishap_in(drawing, each(Direction.east, :west)) is none
}

// The second and fourth steps are wrong turns.
fn stroll() -> Replay {
  replay_of(">.........T", [:east, :north, :east, :south, :east, :east])
}

test "playing pauses at every wrong turn and at the end, and then starts over" {
  var replay = stroll(), pauses = List<Int>()
  for _ in 0..4 {
    while replay.is_playing { replay.tick() }
    pauses.push(replay.at)
    replay.toggle_playing()
  }

  expect pauses == [1, 3, 5, 1]
  expect not replay_of(">...T", [:north, :east]).is_playing
}

test "a replay of just one step can be stopped" {
  var replay = replay_of(">...T", [:east])
  expect replay.is_playing
  replay.toggle_playing()
  expect not replay.is_playing
}

test "stepping and jumping stop at the ends" {
  var replay = stroll()
  replay.back()
  expect replay.at == 0
  for _ in 0..3 { replay.next_wrong_turn() }
  expect replay.at == 3
  for _ in 0..3 { replay.forward() }
  expect replay.at == 5
  for _ in 0..3 { replay.previous_wrong_turn() }
  expect replay.at == 1
}

test "there's no replay before the first vote" { expect Replay([]) is none }
