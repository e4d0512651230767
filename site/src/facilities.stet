// The three places that have generators. A facility only reads the grid and is no part of it, so it
// adds no load, and its generator has no way to power a home or a line.
import ./grid { Grid }
import ./homes { ticks_per_minute }

pub table Kind | noun: Str    | title: Str   | tank_minutes: Int {
  hospital     | "hospital"   | "Hospital"   | 60
  waterworks   | "waterworks" | "Waterworks" | 90
  care_home    | "care home"  | "Care home"  | 120
}

pub type Supply = on_grid | on_generator | without_power

// `waited_before` is how long its neighborhood had been dark when the night began. Its fuel is
// worked out from the wait since then, so there's no second clock to keep in step.
pub data Facility { key kind: Kind, site: Size, waited_before: Int }

pub fn Facility.tank_ticks(self) -> Int { @kind.tank_minutes * ticks_per_minute }

fn Facility.dark_ticks(self, grid: Grid) -> Int { grid.homes[@site].waited - @waited_before }

pub fn Facility.fuel_ticks(self, grid: Grid) -> Int { max(@tank_ticks() - @dark_ticks(grid), 0) }

pub fn Facility.ticks_without_power(self, grid: Grid) -> Int {
  max(@dark_ticks(grid) - @tank_ticks(), 0)
}

pub fn Facility.supply(self, grid: Grid) -> Supply {
  claim (result is :on_grid) == grid.wiring.is_lit(@site)

  // It's never without power while it has fuel, and no generator runs on an empty tank.
  claim if @fuel_ticks(grid) > 0 {
    result is not :without_power
  } else {
    result is not :on_generator
  }

  if grid.wiring.is_lit(@site) { return :on_grid }
  if @fuel_ticks(grid) > 0 { :on_generator } else { :without_power }
}

// ## Warnings

pub table Alarm | minutes_left: Int {
  low           | 15
  empty         | 0
}

// Whether a tank has fallen to this alarm's mark between two readings, in ticks.
pub fn Alarm.sounds(self, before: Int, after: Int) -> Bool {
  after <= @minutes_left * ticks_per_minute < before
}

// ## Where they are

// The hospital, the waterworks and the care home, for a night that begins with this grid. `names`
// has each site's.
pub fn place(grid: Grid, names: [Text]) -> List<Facility> {
  claim result.size == 3 and every at, facility in result { Int(facility.kind) == at }
  claim every facility in result { begins_dark(facility, grid) }

  hospital = place_one(:hospital, grid, names, [])
  waterworks = place_one(:waterworks, grid, names, [hospital.site])
  [hospital, waterworks, place_one(:care_home, grid, names, [hospital.site, waterworks.site])]
}

spec fn begins_dark(facility: Facility, grid: Grid) -> Bool {
  is_waiting(grid, facility.site) and facility.waited_before == grid.homes[facility.site].waited
}

// Whether a site has homes, and they're dark.
pub fn is_waiting(grid: Grid, site: Size) -> Bool {
  site < grid.homes.size and grid.homes[site].count > 0 and not grid.wiring.is_lit(site)
}

fn place_one(kind: Kind, grid: Grid, names: [Text], taken: [Size]) -> Facility {
  claim result.kind == kind and begins_dark(result, grid) and not taken.has(result.site)

  free = List
    .filled_by(grid.homes.size, site => Size(site))
    .filter(site => is_waiting(grid, site) and not taken.has(site))
  chosen = free.min_by(site => (rank(kind, grid.homes[site]), names[site][..]))
    else panic("a night begins with most of the town dark")
  Facility { kind, site: chosen, waited_before: grid.homes[chosen].waited }
}

// Each kind takes the neighborhood for which this is least.
fn rank(kind: Kind, neighborhood: homes.Homes) -> Int {
  match kind {
    :hospital => -Int(neighborhood.count)
    :waterworks => neighborhood.count
    :care_home => -neighborhood.waited
  }
}
