// The helper, which suggests the next switch.
import ./forecast { homes_relit, is_safe }
import ./grid { Grid }

pub data Suggestion { line: Size, homes: Int, peak_percent: Int }

// Of two switches that light as many homes, the worse is the one that has just been opened, since
// that was done to feed them another way. Otherwise the better leaves more room on its lines.
pub fn Suggestion.beats(self, other: Suggestion, last_opened: Size?) -> Bool {
  if @homes != other.homes { return @homes > other.homes }
  last_opened == other.line or (last_opened != @line and @peak_percent < other.peak_percent)
}

// The switch that would safely relight the most homes, or none if no switch would relight any.
pub fn suggest(grid: Grid) -> Suggestion? {
  claim if result is some(best) {
    is_safe(grid, best.line) and best.homes == homes_relit(grid, best.line) and best.homes > 0
  }

  claim every line in 0..grid.lines.size {
    if is_safe(grid, line) { homes_relit(grid, line) <= (result?.homes else 0) }
  }

  // It undoes the last opening only if no other safe switch would relight as many.
  claim if result is some(best) and grid.last_opened == best.line {
    every line in 0..grid.lines.size {
      if line != best.line and is_safe(grid, line) { homes_relit(grid, line) < best.homes }
    }
  }

  var best: Suggestion? = none
  for line in 0..grid.lines.size {
    invariant if best is some(found) {
      is_safe(grid, found.line) and found.homes == homes_relit(grid, found.line) and found.homes > 0
    }

    // No safe switch that has been tried beats the best so far.
    invariant every tried in 0..line {
      if is_safe(grid, tried) { homes_relit(grid, tried) <= (best?.homes else 0) }
    }

    invariant if best is some(found) and grid.last_opened == found.line {
      every tried in 0..line {
        if tried != found.line and is_safe(grid, tried) { homes_relit(grid, tried) < found.homes }
      }
    }

    outcome = forecast.of_closing(grid, line) else continue
    if outcome.homes <= 0 or not outcome.is_safe() { continue }
    candidate = Suggestion { line, homes: outcome.homes, peak_percent: outcome.peak_percent() }
    if best is not some(rival) or candidate.beats(rival, grid.last_opened) { best = candidate }
  }

  best
}
