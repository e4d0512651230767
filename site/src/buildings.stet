// The houses, apartments, churches and trees that stand along the streets.
import random { Rng }
import shading { Vec2, noise, smoothstep }
import ./land { Land }
import ./layout { Layout, is_neighborhood, jitter }
import ./streets { Street }

// A cottage has its eaves toward the viewer, and a gabled house has its end.
pub type Kind = cottage | gabled | apartments | church | tree

// It's seen from the south and a little above, with `floors` rows of `columns` windows. `distance`
// is by road from the middle of its site, and `seed` picks its colors.
pub data Building {
  kind: Kind,
  at: Vec2,
  columns: F32,
  floors: F32,
  site: u32 = 0,
  distance: F32 = 0,
  seed: u32,
}

pub fn Building.homes(self) -> u16 {
  match @kind {
    :cottage | :gabled => 1
    :apartments => u16(@floors.to_int_clamped(1, 9))
    :church | :tree => 0
  }
}

pub fn Building.radius(self) -> F32 { 1.4 + @columns * 1.45 + @floors * 0.35 }

// They're returned from north to south, so that nearer ones are drawn over farther ones.
pub fn raise(layout: Layout, streets: [Street], edit land: Land, edit rng: Rng) -> List<Building> {
  var buildings = List<Building>()
  for setback in [0.6, 11.0] {
    for street in streets {
      if not is_neighborhood(street.site) { continue }
      for lot in 0..6 {
        building = design(street, lot, F32(setback), edit rng)
        build_if_free(building, layout, edit land, edit buildings)
      }
    }
  }

  for _ in 0..30_000 {
    if sapling(edit rng) is some(tree) { build_if_free(tree, layout, edit land, edit buildings) }
  }

  buildings.sort_by(building => building.at.y)
  buildings
}

fn build_if_free(
  building: Building,
  layout: Layout,
  edit land: Land,
  edit buildings: List<Building>,
) {
  (at, radius) = (building.at, building.radius())
  if layout.river.distance(at) < radius + 2 or not land.is_free(at, radius) { return }
  land.occupy(at, radius)
  buildings.push(building)
}

// A building for one of the six lots beside a piece of street. They're taller toward the middle of
// town.
fn design(street: Street, lot: Int, setback: F32, edit rng: Rng) -> Building {
  downtown = F64(smoothstep(430, 90, street.from.length()))
  (kind, columns, floors): (Kind, Int, Int) = if rng.chance(0.004) {
    (:church, 4, 2)
  } else if rng.chance(0.02 + downtown * 0.75) {
    (:apartments, rng.between(3, 4), 3 + rng.below(1 + (downtown * 3.5).to_int_clamped(0, 3)))
  } else if rng.chance(0.55) {
    (:cottage, rng.between(2, 3), rng.between(1, 2))
  } else {
    (:gabled, 2, rng.between(1, 2))
  }

  var building = Building {
    kind,
    at: street.from.mix(street.to, F32(lot / 2) / 3),
    columns: F32(columns),
    floors: F32(floors),
    site: street.site,
    distance: street.distance + setback,
    seed: u32(rng.below(1_000_000)),
  }

  side: F32 = if lot % 2 == 0 { 1 } else { -1 }
  building.at += street.heading().perpendicular() * side
    * (street.half_width + setback + building.radius())
  building
}

// Trees grow in woods around the town, and here and there inside it.
fn sapling(edit rng: Rng) -> Building? {
  at = jitter(edit rng, 0.72) * layout.size
  outskirts = smoothstep(0.7, 1.15, (at / layout.size * 2).length())
  woods = smoothstep(0.4, 0.62, noise(at * 0.007) * 0.7 + noise(at * 0.03) * 0.3)
  if not rng.chance(F64(0.5 * (1 - outskirts) + woods * outskirts + 0.01)) { return none }
  size = F32(0.9 + rng.float() * 0.8) + outskirts * 1.3
  Building { kind: :tree, at, columns: size, floors: size, seed: u32(rng.below(1_000_000)) }
}
