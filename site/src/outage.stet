// The grid as the storm leaves it.
import random { Rng }
import shading { direction }
import ./grid { Grid }
import ./helper
import ./homes { Homes, settled_watts }
import ./layout { Gauge, Layout, substation_count }
import ./town { Town }
import ./wiring { Wiring }

const fallen_lines = 7
const switches_left_closed = 14
const largest_island = 4
const substation_repair_ticks = 500

// Each kind of line is rated for this share of what the whole town draws once it has settled.
table percent_of_town(gauge: Gauge) -> Int {
  :breaker => 48
  :trunk   => 34
  :lateral => 26
}

pub fn after_storm(town: Town, edit rng: Rng) -> Grid {
  var damaged = blacked_out(town, edit rng)
  leave_islands(edit damaged, town.layout, edit rng)

  // One substation is out too. The others are back, and the first few switches have been closed.
  broken = rng.below(substation_count)
  for line, span in town.layout.spans {
    if span.ends.has(broken + 1) { damaged.take_out(line, substation_repair_ticks) }
  }

  for breaker in 0..substation_count {
    if damaged.close(breaker) is none and helper.suggest(damaged) is some(first) {
      _ = damaged.close(first.line)
    }
  }

  damaged
}

// The storm took almost two hours to cross the town, so one side has been dark for much longer.
fn blacked_out(town: Town, edit rng: Rng) -> Grid {
  counts = town.home_counts()
  wind = direction(F32(rng.float() * 6.28))
  cold_homes = List.filled_by(counts.size, site => {
    downwind = (town.layout.sites[site].at / layout.size).dot(wind)
    minutes = (185 - downwind * 110).to_int_clamped(130, 240) + rng.below(20)
    Homes { count: counts[site] }.after_dark(u16(minutes * homes.ticks_per_minute))
  })

  town_watts = counts.sum(count => Int(count)) * settled_watts
  spans = town.layout.spans
  Grid.new(
    Wiring(counts.size, spans.map(span => span.ends)),
    spans.map(span => Size(town_watts * percent_of_town(span.gauge) / 100)),
    cold_homes,
  )
}

// Most switches dropped open when the power failed. Those that didn't join a few neighborhoods
// together, and some of their lines are on the ground.
fn leave_islands(edit dark: Grid, plan: Layout, edit rng: Rng) {
  var laterals = List.filled_by(plan.spans.size, line => Size(line))
  laterals.retain(line => plan.spans[line].gauge == :lateral)
  rng.shuffle(edit laterals)

  var closed = 0
  for line in laterals {
    ends = plan.spans[line].ends
    joined = island_size(dark.wiring, ends.a) + island_size(dark.wiring, ends.b)
    if joined > largest_island or dark.close(line) is not none { continue }
    closed += 1
    if closed <= fallen_lines { dark.damage(line) }
    if closed == fallen_lines + switches_left_closed { return }
  }
}

fn island_size(wires: Wiring, site: Size) -> Int {
  wires.places.count(place => place.root == wires.island(site))
}
