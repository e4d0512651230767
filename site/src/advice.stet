// All that the helper has to say: a switch to close if there is one, and otherwise a remedy. If
// it's aimed, a step toward its goal comes before either.
import ./aiming
import ./forecast { homes_relit, is_safe }
import ./grid { Grid }
import ./helper { Suggestion }
import ./remedies { Remedy }
import ./status
import ./steps { Step }
import ./wiring { source }

// `is_aimed` says that the step is toward a goal. A helper that has a goal may have no such step.
pub data Advice { step: Step, is_aimed: Bool = false }

pub fn Advice.line(self) -> Size? { @step.line() }

// It says to close a switch only while some home is dark. That switch is green, and would relight
// as many homes as it says. If it names none, no safe switch would relight any, and its remedy is
// true of the grid. An aimed step has to be as safe and as true.
pub spec fn is_sound(advice: Advice, grid: Grid) -> Bool {
  if advice.is_aimed {
    return not grid.is_all_lit() and aiming.is_true_of(advice.step, grid)
  }

  match advice.step {
    :close(suggestion) => not grid.is_all_lit()
      and status.is_green(grid, suggestion.line)
      and homes_relit(grid, suggestion.line) == suggestion.homes
    :remedy(remedy) => remedy.is_true_of(grid) and none_relights_more(grid, 0)
  }
}

spec fn none_relights_more(grid: Grid, most: Int) -> Bool {
  every line in 0..grid.lines.size {
    if is_safe(grid, line) { homes_relit(grid, line) <= most }
  }
}

// It isn't staying with an earlier switch. So unless it's an aimed step, it closes the one that the
// helper would choose now, and no safe switch would relight more homes.
pub spec fn is_fresh(advice: Advice, grid: Grid, goal: Size?) -> Bool {
  :close(chosen) = advice.step else return true
  advice.is_aimed or (advice == advise(grid, goal: goal) and none_relights_more(grid, chosen.homes))
}

// With a goal, it takes the next step there whenever there is one. With no goal, it takes none.
pub spec fn heeds(advice: Advice, grid: Grid, goal: Size?) -> Bool {
  site = goal else return not advice.is_aimed
  if advice.is_aimed {
    aiming.next_step(grid, site) == advice.step
  } else {
    aiming.next_step(grid, site) is none
  }
}

// Remedies are slow to find, so the caller may pass one that it knows still applies.
pub fn advise(grid: Grid, goal: Size? = none, known: Remedy? = none) -> Advice {
  proved require known is not some(remedy) or remedy.is_true_of(grid)
  claim is_sound(result, grid)
  claim if not result.is_aimed and result.step is :close(chosen) {
    none_relights_more(grid, chosen.homes)
  }

  claim if goal is none or not grid.is_all_lit() { heeds(result, grid, goal) }
  claim if not result.is_aimed and result.step is :close(chosen) and chosen.homes > 0 {
    helper.suggest(grid) == chosen
  }

  if grid.dark_homes() == 0 { return Advice { step: :remedy(remedies.find(grid)) } }
  if goal is some(site) and aiming.next_step(grid, site) is some(step) {
    return Advice { step, is_aimed: true }
  }

  if helper.suggest(grid) is some(suggestion) { return Advice { step: :close(suggestion) } }
  if idle_breaker(grid) is some(line) {
    return Advice { step: :close(Suggestion { line, homes: 0, peak_percent: 0 }) }
  }

  Advice { step: :remedy(known else remedies.find(grid)) }
}

pub spec fn is_still_green(earlier: Advice, grid: Grid) -> Bool {
  earlier.step is :close(suggestion) and status.is_green(grid, suggestion.line)
}

// Who's throwing the switches. A player needs time to find one, so the helper stays with it.
pub type Operator = player | helper

// The advice once a tick has passed. `is_remedy_due` says that it's time to look for a new remedy.
pub fn Advice.reconsidered(
  self,
  grid: Grid,
  goal: Size?,
  operator: Operator,
  is_remedy_due: Bool,
) -> Advice {
  proved require if not is_remedy_due and @lasting_remedy(grid) is some(remedy) {
    remedy.is_true_of(grid)
  }

  if operator is :player and goal is none and @switch_still_green(grid) is some(suggestion) {
    Advice { step: :close(suggestion) }
  } else {
    advise(grid, goal: goal, known: if is_remedy_due { none } else { @lasting_remedy(grid) })
  }
}

// The switch that it says to close, forecast anew, if that's still green. It may not be, since the
// homes behind it go on cooling, and a gust can take its power.
fn Advice.switch_still_green(self, grid: Grid) -> Suggestion? {
  :close(Suggestion { line, .. }) = @step else return none
  :ready(outcome) = status.of_line(grid, line) else return none
  Suggestion(line, outcome)
}

// Its remedy, unless that has lapsed. An aimed step is never kept, since those are found anew.
fn Advice.lasting_remedy(self, grid: Grid) -> Remedy? {
  :remedy(remedy) = @step else return none
  if @is_aimed or remedy.has_lapsed(grid) { none } else { remedy }
}

// A substation's breaker relights nobody by itself, but is still worth closing.
fn idle_breaker(grid: Grid) -> Size? {
  claim if result is some(line) { is_safe(grid, line) and homes_relit(grid, line) == 0 }

  for line, ends in grid.wiring.ends {
    if not ends.has(source) { continue }
    outcome = forecast.of_closing(grid, line) else continue
    if outcome.homes == 0 and outcome.is_safe() { return line }
  }

  none
}
