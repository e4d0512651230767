// What the player needs to know about a switch before touching it.
import ./forecast { Forecast }
import ./grid { Grid, Refusal }

// An `idle` switch would close, but has no power on either side.
pub type Status =
  | closed
  | idle
  | ready(Forecast)
  | too_heavy(Forecast)
  | refuses(Refusal)
  | damaged
  | mending(ticks_left: Size)

pub fn of_line(grid: Grid, line: Size) -> Status {
  match grid.lines[line].condition {
    :damaged => return :damaged
    :mending(ticks_left) => return :mending(ticks_left)
    :sound => {}
  }

  if grid.wiring.is_closed[line] { return :closed }
  if grid.refusal(line) is some(refusal) { return :refuses(refusal) }
  ends = grid.wiring.ends[line]
  if not grid.wiring.is_lit(ends.a) and not grid.wiring.is_lit(ends.b) { return :idle }
  outcome = forecast.of_closing(grid, line) else panic("a switch with no refusal closes")
  if outcome.is_safe() { :ready(outcome) } else { :too_heavy(outcome) }
}
