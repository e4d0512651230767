// The streets. Avenues run under the power lines, and side streets branch off them until each
// neighborhood is full.
import math { tau }
import random { Rng }
import shading { Vec2, direction }
import ./land { Land }
import ./layout { Layout, is_neighborhood, is_substation }
import ./wiring { source }

const piece_length: F32 = 8
pub const avenue_half_width: F32 = 3.2
const lane_half_width: F32 = 2

// Side streets keep this far from all others, which leaves room for two rows of houses.
const clearance: F32 = 25

// A short, straight piece of street. `distance` is how far `from` is by road from the middle of
// its site, which is how far the light has to travel.
pub data Street { from: Vec2, to: Vec2, half_width: F32, site: u32, distance: F32 }

pub fn Street.heading(self) -> Vec2 { (@to - @from).normalize_or_zero() }

pub fn Street.is_avenue(self) -> Bool { @half_width == avenue_half_width }

// Somewhere that a side street might begin.
data Turning { at: Vec2, heading: Vec2, site: u32, distance: F32 }

pub fn lay_out(layout: Layout, edit land: Land, edit rng: Rng) -> List<Street> {
  var streets = List<Street>()
  for span in layout.spans {
    if span.ends.has(source) { continue }
    streets.append(avenue(span.from, span.switch, u32(span.ends.a)))
    streets.append(avenue(span.to, span.switch, u32(span.ends.b)))
  }

  var turnings = turnings_at_centers(layout, edit rng)
  pave(streets, edit land, edit turnings)
  while turnings.pop_front() is some(turning) {
    if is_substation(turning.site) { continue }
    lane = grow_lane(turning, layout, land, edit rng)
    if lane.size < 4 { continue }
    pave(lane, edit land, edit turnings)
    streets.append(lane)
  }

  streets
}

fn avenue(center: Vec2, switch: Vec2, site: u32) -> List<Street> {
  length = (switch - center).length()
  count = (length / piece_length).to_int_clamped(1, 100)
  List.filled_by(count, k => Street {
    from: center.mix(switch, F32(k) / F32(count)),
    to: center.mix(switch, F32(k + 1) / F32(count)),
    half_width: avenue_half_width,
    site,
    distance: length * F32(k) / F32(count),
  })
}

fn turnings_at_centers(layout: Layout, edit rng: Rng) -> Deque<Turning> {
  var turnings = Deque<Turning>()
  for site, center in layout.sites {
    if not is_neighborhood(site) { continue }
    first = F32(rng.float() * tau)
    for k in 0..9 {
      heading = direction(first + F32(k) * tau / 9)
      turnings.push_back(Turning { at: center.at, heading, site: u32(site), distance: 0 })
    }
  }

  turnings
}

// Takes the ground under these streets, and notes where others could turn off them.
fn pave(streets: [Street], edit land: Land, edit turnings: Deque<Turning>) {
  for street in streets {
    land.occupy(street.from, street.half_width)
    land.occupy(street.from.mix(street.to, 0.5), street.half_width)
    land.occupy(street.to, street.half_width)
    left = street.heading().perpendicular()
    for heading in [left, -left] {
      distance = street.distance + piece_length
      turnings.push_back(Turning { at: street.to, heading, site: street.site, distance })
    }
  }
}

// Follows a gentle curve until it nears another street, the river or the neighborhood's edge.
fn grow_lane(turning: Turning, layout: Layout, land: Land, edit rng: Rng) -> List<Street> {
  curl = direction(F32(rng.float() - 0.5) * 0.22)
  var lane = List<Street>(), at = turning.at, heading = turning.heading
  for k in 0..12 {
    next = at + heading * piece_length
    room = min(F32(k + 1) * piece_length * 0.78 - 3.5, clearance)
    if not land.is_free(next, room)
        or not is_in_neighborhood(next + heading * 9, turning.site, layout) {
      break
    }

    distance = turning.distance + F32(k) * piece_length
    lane.push(Street {
      from: at,
      to: next,
      half_width: lane_half_width,
      site: turning.site,
      distance,
    })

    (at, heading) = (next, heading.rotate(curl))
  }

  lane
}

fn is_in_neighborhood(at: Vec2, site: Size, layout: Layout) -> Bool {
  (at - layout.sites[site].at).length() < 100
    and layout.river.distance(at) > 6
    and layout.nearest_site(at) == site
}
