// The helper, which suggests the next switch.
import ./forecast { Forecast, homes_relit, is_safe }
import ./grid { Grid }

pub data Suggestion { line: Size, homes: Int, peak_percent: Int }

pub fn Suggestion.new(line: Size, outcome: Forecast) -> Suggestion {
  Suggestion { line, homes: outcome.homes, peak_percent: outcome.peak_percent() }
}

pub spec fn Suggestion.is_true_of(self, grid: Grid) -> Bool {
  is_safe(grid, @line) and @homes == homes_relit(grid, @line)
}

// Of two switches that light as many homes, the worse is the one that has just been opened, since
// that was done to feed them another way. Otherwise the better leaves more room on its lines.
fn Suggestion.beats(self, other: Suggestion, last_opened: Size?) -> Bool {
  if @homes != other.homes { return @homes > other.homes }
  last_opened == other.line or (last_opened != @line and @peak_percent < other.peak_percent)
}

// The switch that would safely relight the most homes, or none if no switch would relight any.
pub fn suggest(grid: Grid) -> Suggestion? {
  claim if result is some(best) {
    is_safe(grid, best.line) and best.homes == homes_relit(grid, best.line) and best.homes > 0
  }

  claim every line in 0..grid.lines.size {
    if is_safe(grid, line) { homes_relit(grid, line) <= (result?.homes else 0) }
  }

  // It undoes the last opening only if no other safe switch would relight as many.
  claim if result is some(best) and grid.last_opened == best.line {
    every line in 0..grid.lines.size {
      if line != best.line and is_safe(grid, line) { homes_relit(grid, line) < best.homes }
    }
  }

  best = try best_to_close(grid, List.filled_by(grid.lines.size, line => Size(line)))
  if best.homes > 0 { best } else { none }
}

// The best of these switches that's safe, even if it relights no homes.
pub fn best_to_close(grid: Grid, lines: [Size]) -> Suggestion? {
  claim is_best_of(result, lines, grid)

  var best: Suggestion? = none
  for at, line in lines {
    invariant is_best_of(best, lines[..at], grid)

    outcome = forecast.of_closing(grid, line) else continue
    if outcome.homes < (best?.homes else 0) or not outcome.is_safe() { continue }
    candidate = Suggestion(line, outcome)
    if best is not some(rival) or candidate.beats(rival, grid.last_opened) { best = candidate }
  }

  best
}

spec fn is_best_of(best: Suggestion?, lines: [Size], grid: Grid) -> Bool {
  chosen = best else return every line in lines { not is_safe(grid, line) }
  lines.has(chosen.line) and chosen.is_true_of(grid) and every line in lines {
    if is_safe(grid, line) { is_no_worse(chosen, line, grid) }
  }
}

// It relights as many homes as the other switch would, and more if it undoes the last opening.
pub spec fn is_no_worse(chosen: Suggestion, other: Size, grid: Grid) -> Bool {
  if grid.last_opened == chosen.line and other != chosen.line {
    homes_relit(grid, other) < chosen.homes
  } else {
    homes_relit(grid, other) <= chosen.homes
  }
}
