// What closing a switch would do, found by trying it on a copy of the grid.
import ./grid { Grid, draw_on, is_within_ratings, load }

// What a line would carry in the first instant, when the surge is at its height.
pub data Burden { line: Size, watts: Int, rating: Size }

pub fn Burden.percent(self) -> Int { (@watts * 100).ceil_div(max(@rating, 1)) }

// `upstream` has every line between the source and the `sites` that would wake.
pub data Forecast { sites: List<Size>, homes: Int, upstream: List<Burden> }

fn all_fit(burdens: [Burden]) -> Bool { burdens.all(burden => burden.watts <= burden.rating) }

pub fn Forecast.is_safe(self) -> Bool { all_fit(@upstream) }

// How full the fullest line would be.
pub fn Forecast.peak_percent(self) -> Int { @upstream.map(burden => burden.percent()).max() else 0 }

// It's none if the switch would refuse.
pub fn after_closing(grid: Grid, line: Size) -> Grid? {
  if line >= grid.lines.size or grid.refusal(line) is not none { return none }
  var after = grid
  _ = after.close(line)
  after
}

pub spec fn wakes(before: Grid, after: Grid, site: Int) -> Bool {
  0 <= site < min(before.homes.size, after.homes.size)
    and after.wiring.is_lit(site)
    and not before.wiring.is_lit(site)
}

pub spec fn homes_relit(grid: Grid, line: Size) -> Int {
  after = after_closing(grid, line) else return 0
  range_list(0, grid.homes.size)
    .sum(site => if wakes(grid, after, site) { Int(grid.homes[site].count) } else { 0 })
}

// The switch closes, and no line on the path to any site that it wakes is then over its rating.
pub spec fn is_safe(grid: Grid, line: Size) -> Bool {
  after = after_closing(grid, line) else return false
  every id, upstream in after.lines {
    every site in 0..grid.homes.size {
      if wakes(grid, after, site) and after.wiring.places[site].route.has(id) {
        load(after, id) <= upstream.rating
      }
    }
  }
}

// The forecast names just the sites that would wake, and counts their homes.
pub spec fn Forecast.is_true_of(self, grid: Grid, line: Size) -> Bool {
  after = after_closing(grid, line) else return false
  @homes == homes_relit(grid, line)
    and every site: Size { @sites.has(site) == wakes(grid, after, site) }
}

pub fn of_closing(grid: Grid, line: Size) -> Forecast? {
  claim is_safe(grid, line) == (result is some(forecast) and forecast.is_safe())
  claim if result is some(forecast) { forecast.is_true_of(grid, line) }

  after = try after_closing(grid, line)
  sites = woken_sites(grid, after)
  var homes = 0
  for site in 0..grid.homes.size {
    if after.wiring.is_lit(site) and not grid.wiring.is_lit(site) {
      homes += grid.homes[site].count
    }
  }

  Forecast { upstream: burdens_above(after, sites), sites, homes }
}

fn woken_sites(before: Grid, after: Grid) -> List<Size> {
  require before.homes.size == after.homes.size
  claim every site in result { wakes(before, after, site) }
  claim every site in 0..before.homes.size {
    if wakes(before, after, site) { result.has(site) }
  }

  var sites = List<Size>()
  for site in 0..before.homes.size {
    if after.wiring.is_lit(site) and not before.wiring.is_lit(site) { sites.push(site) }
  }

  sites
}

fn burdens_above(grid: Grid, sites: [Size]) -> List<Burden> {
  require sites.all(site => site < grid.homes.size)
  claim all_fit(result) == every id, line in grid.lines {
    every site in sites {
      if grid.wiring.places[site].route.has(id) { load(grid, id) <= line.rating }
    }
  }

  var burdens = List<Burden>()
  for id, line in grid.lines {
    if sites.any(site => grid.wiring.places[site].route.has(id)) {
      burdens.push(Burden { line: id, watts: grid.load_on(id), rating: line.rating })
    }
  }

  burdens
}

// A safe switch overloads nothing anywhere, and not just upstream. `Grid.tick` claims that such a
// grid never trips.
pub proof fn a_safe_switch_does_no_harm(grid: Grid, line: Size) {
  require is_safe(grid, line) and is_within_ratings(grid)
  claim after_closing(grid, line) is some(after) and is_within_ratings(after)
}
