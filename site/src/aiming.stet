// What the helper does to bring power nearer to one site, when it's aimed there.
import ./chains { leading_to, leads_to }
import ./forecast { is_safe }
import ./grid { Grid }
import ./helper { is_no_worse }
import ./steps { Step }

// An aimed helper only closes, cuts or splits, and this is what its words take for granted. A split
// opens a dark line, so that a switch that's too heavy has fewer homes to wake.
pub spec fn is_true_of(step: Step, grid: Grid) -> Bool {
  match step {
    :close(chosen) => chosen.is_true_of(grid)
    :remedy(:cut(line)) => line < grid.lines.size and grid.lines[line].condition is :damaged
    :remedy(:split(line)) => line < grid.lines.size
      and grid.lines[line].condition is :sound
      and grid.wiring.is_closed[line]
      and not grid.wiring.is_lit(grid.wiring.ends[line].a)
    :remedy(_) => false
  }
}

// It's none if nothing can be done about any switch that leads there.
pub fn next_step(grid: Grid, goal: Size) -> Step? {
  claim if result is some(step) { is_true_of(step, grid) }

  // If a safe switch leads there, it closes the one that relights most homes. It undoes the last
  // opening only if no other would relight as many.
  claim every line in 0..grid.lines.size {
    if leads_to(grid, line, goal) and is_safe(grid, line) {
      result is some(:close(chosen)) and is_no_worse(chosen, line, grid)
    }
  }

  // Failing that, if one refuses because of a fallen line, it cuts.
  claim every line in 0..grid.lines.size {
    if leads_to(grid, line, goal) and grid.refusal(line) == :energizes_fault {
      result is some(:close(_) | :remedy(:cut(_)))
    }
  }

  // Whatever it does is for a switch that leads there, and it gives up only if none can be
  // lightened.
  claim match result {
    some(:close(chosen)) => leads_to(grid, chosen.line, goal)
    some(:remedy(:cut(fallen))) => any line in 0..grid.lines.size {
      leads_to(grid, line, goal) and is_blocked_by(grid, line, fallen)
    }
    some(:remedy(:split(joined))) => any line in 0..grid.lines.size {
      leads_to(grid, line, goal) and can_lighten(grid, line, joined)
    }
    some(:remedy(_)) => false
    none => every line in 0..grid.lines.size {
      every joined in 0..grid.lines.size {
        not (leads_to(grid, line, goal) and can_lighten(grid, line, joined))
      }
    }
  }

  leading = leading_to(grid, goal)
  if helper.best_to_close(grid, leading) is some(suggestion) { return :close(suggestion) }
  if first_to_cut(grid, leading) is some(line) { return :remedy(:cut(line)) }
  :remedy(:split(try lightest_split(grid, leading)))
}

fn is_blocked_by(grid: Grid, line: Size, fallen: Size) -> Bool {
  grid.lines[fallen].condition is :damaged
    and grid.wiring.island(grid.wiring.ends[fallen].a)
      == grid.wiring.island(grid.wiring.dark_end(line))
}

fn first_to_cut(grid: Grid, leading: [Size]) -> Size? {
  claim if result is some(fallen) {
    fallen < grid.lines.size and any line in leading { is_blocked_by(grid, line, fallen) }
  } else {
    every line in leading {
      every fallen in 0..grid.lines.size { not is_blocked_by(grid, line, fallen) }
    }
  }

  for line in leading {
    for fallen in 0..grid.lines.size {
      if is_blocked_by(grid, line, fallen) { return fallen }
    }
  }

  none
}

// Whether `joined` is a closed line at the switch's dark end.
fn can_lighten(grid: Grid, line: Size, joined: Size) -> Bool {
  site = grid.wiring.dark_end(line)
  not grid.wiring.is_lit(site)
    and grid.wiring.is_closed[joined]
    and grid.wiring.ends[joined].has(site)
}

// The opening that leaves one of these switches the fewest homes to wake.
fn lightest_split(grid: Grid, too_heavy: [Size]) -> Size? {
  claim if result is some(joined) {
    joined < grid.lines.size and any line in too_heavy { can_lighten(grid, line, joined) }
  } else {
    every line in too_heavy {
      every joined in 0..grid.lines.size { not can_lighten(grid, line, joined) }
    }
  }

  var best: Size? = none, fewest = 0
  for line in too_heavy {
    for joined in 0..grid.lines.size {
      if not can_lighten(grid, line, joined) { continue }
      var trial = copy grid
      trial.open(joined)
      left = trial.homes_on(trial.wiring.island(grid.wiring.dark_end(line)))
      if best is none or left < fewest { (best, fewest) = (joined, left) }
    }
  }

  best
}
