// Does as the helper says, slowly enough to be watched.
import ./night { News, Night }

// It points at a switch for this long before it throws it.
const pause_ticks = 14

pub type Pilot { waited: Int = 0 }

pub fn Pilot.new() -> Pilot { Pilot {} }

// Call this once for each tick.
pub fn Pilot.work(edit self, edit night: Night) -> News? {
  line = night.advice.line() else {
    @waited = 0
    return none
  }

  @waited += 1
  if @waited < pause_ticks { return none }
  @waited = 0
  night.operate(line)
}
