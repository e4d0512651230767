// A whole town, grown from a seed. Nothing here changes during a night.
import random
import shading
import ./buildings { Building }
import ./land { Land }
import ./layout { Layout, is_substation }
import ./streets { Street }

pub const yard_radius: F32 = 27

pub data Town { layout: Layout, streets: List<Street>, buildings: List<Building> }

pub fn Town.new(seed: u32) -> Town {
  var rng = random.new(seed), land = Land()
  plan = Layout(edit rng)
  roads = streets.lay_out(plan, edit land, edit rng)
  keep_equipment_clear(plan, edit land)
  Town {
    buildings: buildings.raise(plan, roads, edit land, edit rng),
    layout: plan,
    streets: roads,
  }
}

// Nothing is built in a substation's yard, or close enough to a switch to hide it.
fn keep_equipment_clear(plan: Layout, edit land: Land) {
  for span in plan.spans { land.occupy(span.switch, 10) }
  for site, center in plan.sites {
    if not is_substation(site) { continue }
    for k in 0..8 {
      land.occupy(center.at + shading.direction(F32(k) * 0.785) * (yard_radius - 8), 16)
    }
  }
}

// How many homes each site has.
pub fn Town.home_counts(self) -> List<u16> {
  var counts = List.filled(@layout.sites.size, u16(0))
  for building in @buildings { counts[building.site] += building.homes() }
  counts
}
