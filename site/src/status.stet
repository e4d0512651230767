// What the player needs to know about a switch before touching it.
import ./forecast { Forecast, after_closing, is_safe }
import ./grid { Grid, Refusal, is_within_ratings }

// An `idle` switch would close, but has no power on either side.
pub type Status =
  | closed
  | idle
  | ready(Forecast)
  | too_heavy(Forecast)
  | refuses(Refusal)
  | damaged
  | mending(ticks_left: Size)

// What each status says of its line.
pub spec fn is_true_of(status: Status, grid: Grid, line: Size) -> Bool {
  if line >= grid.lines.size { return false }
  (condition, ends) = (grid.lines[line].condition, grid.wiring.ends[line])
  has_power = grid.wiring.is_lit(ends.a) or grid.wiring.is_lit(ends.b)
  match status {
    :closed => condition is :sound and grid.wiring.is_closed[line]
    :idle => grid.refusal(line) is none and not has_power
    :ready(outcome) => has_power and is_safe(grid, line) and outcome.is_true_of(grid, line)
    :too_heavy(outcome) => has_power and not is_safe(grid, line) and outcome.is_true_of(grid, line)
    :refuses(reason) =>
      condition is :sound and not grid.wiring.is_closed[line] and grid.refusal(line) == reason
    :damaged => condition is :damaged
    :mending(ticks_left) => condition == :mending(ticks_left)
  }
}

pub fn of_line(grid: Grid, line: Size) -> Status {
  require line < grid.lines.size
  claim is_true_of(result, grid, line)

  match grid.lines[line].condition {
    :damaged => return :damaged
    :mending(ticks_left) => return :mending(ticks_left)
    :sound => {}
  }

  if grid.wiring.is_closed[line] { return :closed }
  if grid.refusal(line) is some(refusal) { return :refuses(refusal) }
  ends = grid.wiring.ends[line]
  if not grid.wiring.is_lit(ends.a) and not grid.wiring.is_lit(ends.b) { return :idle }
  outcome = forecast.of_closing(grid, line) else panic("a switch with no refusal closes")
  if outcome.is_safe() { :ready(outcome) } else { :too_heavy(outcome) }
}

// Whether a switch is safe to close, and has power to pass on.
pub spec fn is_green(grid: Grid, line: Size) -> Bool {
  is_safe(grid, line)
    and (grid.wiring.is_lit(grid.wiring.ends[line].a)
      or grid.wiring.is_lit(grid.wiring.ends[line].b))
}

// A safe switch that has power is always green, and no other is.
pub proof fn green_is_safe(status: Status, grid: Grid, line: Size) {
  require is_true_of(status, grid, line)

  spec ends = grid.wiring.ends[line]
  spec has_power = grid.wiring.is_lit(ends.a) or grid.wiring.is_lit(ends.b)
  claim (status is :ready(_)) == (has_power and is_safe(grid, line))
}

// A player who only closes green switches never overloads a line, anywhere in town.
pub proof fn green_does_no_harm(status: Status, grid: Grid, line: Size) {
  require status is :ready(_) and is_true_of(status, grid, line) and is_within_ratings(grid)
  claim after_closing(grid, line) is some(after) and is_within_ratings(after)

  forecast.a_safe_switch_does_no_harm(grid, line)
}
