// What becomes of a grid that's left alone for many ticks. The page calls none of this. Each
// function lets time pass on a copy, so that its claims can be about more than one tick.
import ./grid { Grid, load, trip_heat }
import ./homes { most_surge, surge_per_dark_tick }

// A neighborhood that's dark stays so, and is colder by just the time that has passed. With
// `homes.longer_dark_demands_more`, that makes the grid's own cold homes want more.
pub fn left_alone(grid: Grid, ticks: u16) -> Grid {
  claim result.homes.size == grid.homes.size
  claim every site, homes in grid.homes {
    if not grid.wiring.is_lit(site) {
      not result.wiring.is_lit(site) and result.homes[site] == homes.after_dark(ticks)
    }
  }

  claim every site, homes in grid.homes {
    if result.wiring.is_lit(site) { result.homes[site].demand() <= homes.demand() }
  }

  var later = grid
  for passed in 0..ticks {
    invariant every site, homes in grid.homes {
      if not grid.wiring.is_lit(site) {
        not later.wiring.is_lit(site)
          and later.homes[site].count == homes.count
          and later.homes[site].waited == homes.waited + passed
          and later.homes[site].surge == min(homes.surge + passed * surge_per_dark_tick, most_surge)
      }
    }

    _ = later.tick()
  }

  later
}

// Six seconds on the screen.
const longest_heating = 60

// `trips` counts all the lines that tripped in those `ticks`.
pub data Overload { ticks: Int = 0, trips: Int = 0 }

// Waits until a line is within its rating, because its surge has settled, or it has tripped, or a
// trip elsewhere has relieved it. Only one line trips in a tick, so a hot one may wait its turn.
pub fn wait_out_overload(grid: Grid, line: Size) -> Overload {
  require line < grid.lines.size
  claim terminates
  claim (result.ticks > 0) == (load(grid, line) > grid.lines[line].rating)
  claim result.ticks <= longest_heating + result.trips and result.trips <= closed_count(grid)

  var later = grid, overload = Overload {}
  while later.load_on(line) > later.lines[line].rating {
    invariant later.lines[line].heat * longest_heating
      >= min(overload.ticks, longest_heating) * trip_heat
    invariant overload.trips >= 0 and overload.ticks <= longest_heating + overload.trips
    invariant overload.trips + closed_count(later) == closed_count(grid)
    decreases longest_heating + closed_count(grid) - overload.ticks

    if later.tick() is not none { overload.trips += 1 }
    overload.ticks += 1
  }

  overload
}

spec fn closed_count(grid: Grid) -> Int { grid.wiring.is_closed.count(is_closed => is_closed) }
