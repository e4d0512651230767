// Does as the helper says, slowly enough to be watched.
import ./advice { is_fresh }
import ./grid { is_within_ratings }
import ./night { News, Night }

// It points at a switch for this long before it throws it.
const pause_ticks = 14

pub type Pilot { waited: Int = 0 }

pub fn Pilot.new() -> Pilot { Pilot {} }

// Call this once for each tick.
pub fn Pilot.work(edit self, edit night: Night) -> News? {
  claim night.ticks == old night.ticks and night.trips == old night.trips
  claim night.grid.homes == old night.grid.homes
  claim night.goal is none or night.goal == old night.goal
  claim if is_fresh(old night.advice, old night.grid, old night.goal) {
    is_fresh(night.advice, night.grid, night.goal)
  }

  claim if result is some(news) {
    old night.advice.line() == news.line
  } else {
    identical(night, old night)
  }

  // It acts as soon as it has paused for long enough, and never overloads a line.
  claim (result is not none)
    == (old night.advice.line() is not none and old @waited + 1 >= pause_ticks)
  claim @waited
    == if result is none and night.advice.line() is not none { old @waited + 1 } else { 0 }
  claim if is_within_ratings(old night.grid) { is_within_ratings(night.grid) }

  line = night.advice.line() else {
    @waited = 0
    return none
  }

  @waited += 1
  if @waited < pause_ticks { return none }
  @waited = 0
  night.operate(line)
}
