// The replay screen, and all that differs between a race's replay and a best's.
part of app

pub data Viewing { film: Replay, level: LevelIndex, source: Source }

// What's replayed: the app's own race, or a garden's lowest best while that race waits behind it.
pub type Source = race | best

pub fn App.watch_replay(edit self) {
  claim @race == old @race and @level == old @level and @bests == old @bests
  claim @race.steps.is_empty()
    or (@screen is :replay(Viewing { film, level, source: :race })
      and film.steps == @race.steps
      and level == @level)

  film = Replay(@race.steps) else return
  @screen = :replay(Viewing { film, level: @level, source: :race })
}

pub fn App.watch_best(edit self) {
  claim self == App { ..old self, screen: @screen }

  // It has just the steps of that catch, and the last of them catches the tail.
  claim if @bests[@selected].lowest() is some(lowest) {
    @screen is :replay(Viewing { film, level, source: :best })
      and level == @selected
      and film.steps == lowest.steps()
      and film.at == 0
      and film.steps.last() is some(last)
      and last.after.chimera == last.after.tail
  } else {
    self == old self
  }

  best = @bests[@selected].lowest() else return
  film = Replay(best.steps()) else return
  @screen = :replay(Viewing { film, level: @selected, source: :best })
}

pub fn App.close_replay(edit self) {
  claim self == App { ..old self, screen: @screen }

  :replay(viewing) = @screen else return
  @screen = match viewing.source {
    :race => :race
    :best => :list
  }
}

pub fn App.ask_in_replay(edit self) {
  claim self == App { ..old self, screen: @screen, race: @race, bests: @bests }
  claim @race.now == (old @race).now and @race.steps == (old @race).steps
  claim if old @screen is :replay(earlier) {
    @screen is :replay(Viewing { film, level, source })
      and (level, source) == (earlier.level, earlier.source)
      and film.steps == earlier.film.steps
      and @race.is_helped
        == ((old @race).is_helped or (source == :race and film.better is not none))
      and @has_counted_help(level, film.better is not none, old self)
  } else {
    self == old self
  }

  // A race that waits behind a best's replay has nothing to do with it.
  claim if old @screen is :replay(Viewing { source: :best, .. }) { @race == old @race }

  :replay(viewing) = edit @screen else return
  viewing.film.ask()
  if viewing.film.better is none { return }

  @bests[viewing.level].count_help()
  if viewing.source == :race { @race.mark_helped() }
}

// Leaves the replay, to hold the vote that it was showing over again. From a best's replay, that's
// in a copy of its race, which takes the place of any that was waiting.
pub fn App.play_on(edit self) {
  claim @level
    == if old @screen is :replay(Viewing { level, source: :best, .. }) { level } else { old @level }
  claim @bests == old @bests
  claim if old @screen is :replay(Viewing { film, source: :race, .. })
      and film.steps == (old @race).steps {
    @race.now == film.steps[film.at].before.without_trick() and @race.steps == film.steps[..film.at]
  }

  // Playing on from a best neither shakes off its help nor adds any.
  claim if old @screen is :replay(Viewing { film, level, source: :best })
      and (old @bests)[level].lowest() is some(lowest)
      and film.steps == lowest.steps() {
    @race.now == film.steps[film.at].before.without_trick()
      and @race.steps == film.steps[..film.at]
      and @race.is_helped == lowest.is_playing_on_helped()
  }

  :replay(viewing) = @screen else return
  match viewing.source {
    :race => @race.rewind(viewing.film.at)
    :best => {
      best = @bests[viewing.level].lowest() else panic("the replay has no best behind it")
      @level = viewing.level
      @race = best.play_on(viewing.film.at)
    }
  }

  @screen = :race
  @refusal = none
}

// The garden of the waiting race that `play_on` would drop, if it would drop one.
pub fn App.dropped_by_playing_on(self) -> LevelIndex? {
  :replay(viewing) = @screen else return none
  if viewing.source == :best and @is_waiting(@level) { @level } else { none }
}
