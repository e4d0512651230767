// The grid lights a whole island in an instant, but the eye wants to see the power travel. This
// remembers when it's shown to reach each site, or to leave it.
import ./layout { Layout }
import ./wiring { Wiring }

// In the town's units each second.
pub const speed: F32 = 300

pub data Change { is_lit: Bool, time: F32 }

pub type Wave { pub readonly changes: List<Change> }

pub fn Wave.new(site_count: Size) -> Wave {
  Wave {
    changes: List.filled_by(site_count, site => Change {
      is_lit: site == wiring.source,
      time: -100,
    }),
  }
}

// Each site is shown lit, or about to be, just if it has power.
pub spec fn Wave.shows(self, wires: Wiring) -> Bool {
  @changes.size == wires.places.size
    and every site, change in @changes { change.is_lit == wires.is_lit(site) }
}

pub fn Wave.follow(edit self, wires: Wiring, plan: Layout, time: F32) {
  claim @shows(wires)

  @changes = List.filled_by(wires.places.size, site => {
    is_lit = wires.is_lit(site)
    if is_lit == @changes[site].is_lit { return @changes[site] }
    Change { is_lit, time: if is_lit { time + @way_to(site, wires, plan) / speed } else { time } }
  })
}

// How far it is to a site that has just been lit, from the switch that lit it.
fn Wave.way_to(self, site: Size, wires: Wiring, plan: Layout) -> F32 {
  var way: F32 = 0
  for line in wires.places[site].route {
    span = plan.spans[line]
    for end in [span.ends.a, span.ends.b] {
      if not @changes[end].is_lit { way += (plan.sites[end].at - span.switch).length() }
    }
  }

  way
}
