// The same night as the helper would play it alone. It's never drawn, and only gives a score.
import ./grid { is_within_ratings }
import ./night { Night }
import ./pilot { Pilot }

pub type Rival {
  pub readonly night: Night,
  pilot: Pilot,
  // How the night began, and how many ticks have passed since, which only the claims need.
  pub readonly start: ProofOnly<Night>,
  pub readonly ticks: Size = 0,
}
  claim helper_alone(@start, @ticks) == some((@night, @pilot))
  // It never aims itself.
  claim if @start.goal is none { @night.goal is none }
  // The helper alone never overloads or trips a line, all night long.
  claim if is_within_ratings(@start.grid) {
    is_within_ratings(@night.grid) and @night.trips == @start.trips
  }

// How a night stands once the helper has worked at every tick from its start, until it's won.
spec fn helper_alone(start: Night, ticks: Size) -> (Night, Pilot)? {
  if ticks == 0 { return (start, Pilot()) }
  (night, pilot) = try helper_alone(start, ticks - 1)
  if night.advice.step is :remedy(:finished) {
    (night, pilot)
  } else {
    after_piloted_tick(night, pilot)
  }
}

// A spec can't edit, so this takes the step on copies. It's none only if that never returns.
fn after_piloted_tick(night: Night, pilot: Pilot) -> (Night, Pilot)? {
  var later = night, later_pilot = pilot
  _ = later.tick(:helper)
  _ = later_pilot.work(edit later)
  (later, later_pilot)
}

pub fn Rival.new(night: Night) -> Rival {
  claim result.start == night and result.ticks == 0

  Rival { night, pilot: Pilot(), start: proof_only(night) }
}

pub fn Rival.tick(edit self) {
  claim @start == old @start and @ticks == old @ticks + 1

  @ticks += 1
  if @night.is_won() { return }
  _ = @night.tick(:helper)
  _ = @pilot.work(edit @night)
}
