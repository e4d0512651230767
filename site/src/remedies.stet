// What the helper says when no switch is safe to close. It looks for whatever is in the way.
import ./forecast
import ./grid { Grid, is_within_ratings, is_worst_overload }
import ./helper

// A `split` opens a switch in a dark island that's too large to wake at once. A `shift` opens a
// live one, so that its homes can be fed another way and leave room for others. Once every home is
// lit, all that's left is to wait for any overload to ease or trip.
pub type Remedy =
  | cut(line: Size)
  | split(line: Size)
  | shift(line: Size)
  | wait_for_surges
  | wait_for_crews
  | wait_for_overload(line: Size)
  | stuck
  | finished

// Plans allow for dark homes to cool for this much longer, since nobody acts at once.
const slack_ticks = 40

// A plan can go wrong in the time that it takes to follow, and then look just as good again. So
// that it can't go round in circles, the helper drops no homes by a line that's been opened this
// often.
const most_openings = 3

// What each remedy's words take for granted. This doesn't say that following it will help.
pub spec fn Remedy.is_true_of(self, grid: Grid) -> Bool {
  has_fault = any line in grid.lines { line.condition is :damaged }
  has_crew = any line in grid.lines { line.condition is :mending(_) }
  has_surge = any site, homes in grid.homes {
    grid.wiring.is_lit(site) and homes.count > 0 and homes.surge > 0
  }

  grid.is_all_lit() == (self is :wait_for_overload(_) | :finished) and match self {
    :cut(line) => is_closed(grid, line) and grid.lines[line].condition is :damaged
    :split(line) => not has_fault and is_closed(grid, line) and not has_power(grid, line)
    :shift(line) => not has_fault
      and is_closed(grid, line)
      and has_power(grid, line)
      and grid.openings[line] < most_openings
    :wait_for_surges => not has_fault and has_surge
    :wait_for_crews => not has_fault and has_crew
    :wait_for_overload(line) => is_worst_overload(grid, line)
    :stuck => not has_fault and not has_surge and not has_crew
    :finished => is_within_ratings(grid)
  }
}

spec fn is_closed(grid: Grid, line: Size) -> Bool {
  line < grid.lines.size and grid.wiring.is_closed[line]
}

spec fn has_power(grid: Grid, line: Size) -> Bool {
  line < grid.lines.size and grid.wiring.is_lit(grid.wiring.ends[line].a)
}

// Whether what it says to wait for is over. Time alone can't make any other remedy untrue.
pub fn Remedy.has_lapsed(self, grid: Grid) -> Bool {
  match self {
    :wait_for_surges => not is_surging(grid)
    :wait_for_crews => not has_crews(grid)
    :wait_for_overload(line) => grid.worst_overload() != line
    else => false
  }
}

pub fn find(grid: Grid) -> Remedy {
  claim result.is_true_of(grid)

  if grid.dark_homes() == 0 {
    return :wait_for_overload(grid.worst_overload() else return :finished)
  }

  if worst_fault(grid) is some(line) { return :cut(line) }

  settled = grid.settled()
  if is_surging(grid) and helper.suggest(settled.cooled(slack_ticks)) is not none {
    return :wait_for_surges
  }

  if most_helpful_opening(settled, is_lit: false) is some(line) { return :split(line) }
  if most_helpful_opening(grid, is_lit: true) is some(line) { return :shift(line) }
  if is_surging(grid) { return :wait_for_surges }
  if has_crews(grid) { return :wait_for_crews }

  // No single opening is enough, so break up what's dark, even out what's lit, and look again.
  if closed_lines(grid, is_lit: false).first() is some(line) { return :split(line) }
  :shift(most_helpful_opening(grid, is_lit: true, evens_out: true) else return :stuck)
}

// A substation has no homes, so it has no surge to wait for, however long it was dark.
fn is_surging(grid: Grid) -> Bool {
  for site, homes in grid.homes {
    if grid.wiring.is_lit(site) and homes.count > 0 and homes.surge > 0 { return true }
  }

  false
}

fn has_crews(grid: Grid) -> Bool { grid.lines.any(line => line.condition is :mending(_)) }

// The damaged line whose island has the most homes.
fn worst_fault(grid: Grid) -> Size? {
  claim if result is some(line) {
    line < grid.lines.size and grid.lines[line].condition is :damaged
  } else {
    every line in grid.lines { line.condition is not :damaged }
  }

  damaged = closed_lines(grid, is_lit: false).filter(line => grid.lines[line].condition is :damaged)
  damaged.max_by(line => grid.homes_on(grid.wiring.island(grid.wiring.ends[line].a)))
}

fn closed_lines(grid: Grid, is_lit: Bool = false) -> List<Size> {
  claim every line: Size {
    result.has(line) == (is_closed(grid, line) and has_power(grid, line) == is_lit)
  }

  var lines = List<Size>()
  for line, ends in grid.wiring.ends {
    if grid.wiring.is_closed[line] and grid.wiring.is_lit(ends.a) == is_lit { lines.push(line) }
  }

  lines
}

// The opening that leads to the best outlook, if any is better than leaving things as they are.
fn most_helpful_opening(grid: Grid, is_lit: Bool = false, evens_out: Bool = false) -> Size? {
  claim if result is some(line) { is_closed(grid, line) and has_power(grid, line) == is_lit }
  claim if result is some(line) and is_lit { grid.openings[line] < most_openings }

  outlook_at_once = outlook(grid, evens_out)
  var best: Size? = none, best_outlook = outlook(grid.cooled(slack_ticks), evens_out)
  for line in closed_lines(grid, is_lit: is_lit) {
    if is_lit and grid.openings[line] >= most_openings { continue }
    var trial = copy grid
    trial.open(line)
    trial_outlook = outlook(trial.cooled(slack_ticks), evens_out)

    // It has to help a quick player too, or the next suggestion could be to close it again.
    if trial_outlook < best_outlook and outlook(trial, evens_out) < outlook_at_once {
      (best, best_outlook) = (line, trial_outlook)
    }
  }

  best
}

// Less is better, and each field matters more than those after it.
type Outlook { dark_afterward: Int, easiest_percent: Int, unevenness: Int, dark_meanwhile: Int }

Outlook is Ordered

// How things would stand after the next two suggestions.
fn outlook(grid: Grid, evens_out: Bool) -> Outlook {
  var future = copy grid
  for _ in 0..2 {
    suggestion = helper.suggest(future) else break
    _ = future.close(suggestion.line)
  }

  Outlook {
    dark_afterward: future.dark_homes(),
    easiest_percent: easiest_percent(future),
    unevenness: if evens_out { unevenness(future.settled()) } else { 0 },
    dark_meanwhile: grid.dark_homes(),
  }
}

// How near any switch that would light some homes is to fitting.
fn easiest_percent(grid: Grid) -> Int {
  var easiest = Int.max_value()
  for line in 0..grid.lines.size {
    if forecast.of_closing(grid, line) is some(outcome) and outcome.homes > 0 {
      easiest = min(easiest, outcome.peak_percent())
    }
  }

  easiest
}

// Squaring makes one full line count for more than two that are half full.
fn unevenness(grid: Grid) -> Int {
  var total = 0
  for id, line in grid.lines { total += (grid.load_on(id) * 100 / line.rating).pow(2) }
  total
}
