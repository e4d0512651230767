// The buildings and the trees. Each is cut out of a quad, in units that run right and up from the
// middle of its doorstep.
import graphics { Texture }
import shading {
  Quad, Rgb, Rgba, Vec2, abs, black, floor, fract, mix, random, rgb, smoothstep, vec2,
}
import ../buildings { Building }
import ./glow { Glow }
import ./scene { Scene, lamplight }
import ./shapes

// Each window has a piece of wall this wide and this high.
const bay: F32 = 2.7

const snow = rgb(1.5, 1.45, 1.35)

fn half_width(building: Building) -> F32 { building.columns * bay / 2 + 0.6 }

fn wall_height(building: Building) -> F32 { building.floors * bay + 0.8 }

fn height(building: Building) -> F32 {
  wall_height(building) + match building.kind {
    :cottage => 4.6
    :gabled => 6.2
    :apartments => 4.0
    :church => 17.0
    :tree => building.floors * 2.6 + 2
  }
}

fn doorstep(building: Building) -> Vec2 { building.at + vec2(0, building.radius() * 0.75) }

// One of the building's own random numbers.
fn trait_of(building: Building, which: Int) -> F32 { random(Int(building.seed) *% 128 +% which) }

pub fn quad(building: Building, scene: Scene) -> Quad {
  size = vec2(half_width(building) * 2 + 2.5, height(building) + 1) + scene.pixel * 2
  Quad.rectangle(doorstep(building) - vec2(0, height(building) / 2), size, 0)
}

pub fn color_at(place: Vec2, building: Building, glow: Glow, pools: Texture, scene: Scene) -> Rgba {
  at = (place - doorstep(building)) * vec2(1, -1)
  light = scene.moonlight() + scene.cast_light(pools, doorstep(building)) * 0.25
  if building.kind == :tree { return fir(at, building, light, scene) }

  (wall, roof) = outline(at, building)
  (window, glass) = window_at(at, building, scene)
  lit_wall =
    (paint(building) * light).mix(light * 0.08 + room(window, building, glow, scene), glass)

  // The moon is in the west, so each roof is brighter on that side.
  slope = if building.kind == :cottage or building.kind == :apartments {
    0.7 + (at.y - wall_height(building)) * 0.09
  } else {
    mix(0.6, 1.15, scene.cover(at.x))
  }

  lit_roof = snow * light * slope * (0.8 + trait_of(building, 1) * 0.3)
  lit_roof.mix(lit_wall, scene.cover(wall)).with_alpha(scene.cover(min(wall, roof)))
}

// The distances to the front wall, and to the roof behind it.
fn outline(at: Vec2, building: Building) -> (F32, F32) {
  (half, eaves, top) = (half_width(building), wall_height(building), height(building))
  wall = shapes.box(at - vec2(0, eaves / 2), vec2(half, eaves / 2))
  slab = shapes.box(at - vec2(0, (eaves + top) / 2 - 0.3), vec2(half + 0.7, (top - eaves) / 2))
  match building.kind {
    :cottage => {
      chimney = shapes.box(at - vec2(half * 0.45, top - 0.7), vec2(0.55, 1.0))
      (min(wall, chimney), max(slab, abs(at.x) - half - 0.7 + (at.y - eaves) * 0.3))
    }
    :gabled => {
      gable =
        max(eaves - 1 - at.y, max(abs(at.x) - half, (at.y - eaves - 2.8 + abs(at.x) * 0.85) * 0.75))
      (min(wall, gable), max(slab, (at.y - top + abs(at.x) * 0.75) * 0.8))
    }
    :church => {
      tower = shapes.box(at - vec2(0, eaves + 2), vec2(2, 5))
      spire = max(eaves + 6.5 - at.y, abs(at.x) - (top - at.y) * 0.25)
      (min(wall, tower), min(spire, max(slab, at.y - eaves - 4)))
    }
    :apartments | :tree => (wall, max(slab, abs(at.x) - half))
  }
}

// Walls are brick, ochre or slate.
fn paint(building: Building) -> Rgb {
  pick = trait_of(building, 0)
  warm = rgb(0.5, 0.17, 0.11).mix(rgb(0.6, 0.42, 0.2), smoothstep(0.3, 0.5, pick))
  warm.mix(rgb(0.16, 0.24, 0.27), smoothstep(0.6, 0.8, pick))
}

// The number of the nearest window, and how much of the pixel is its glass.
fn window_at(at: Vec2, building: Building, scene: Scene) -> (Int, F32) {
  grid = vec2(at.x / bay + building.columns / 2, (at.y - 0.5) / bay)
  cell = grid.map(floor).max(Vec2.zero()).min(vec2(building.columns, building.floors) - 1)
  offset = ((grid - cell - 0.5) * bay).abs()
  (
    (cell.y * 4 + cell.x).to_int_clamped(0, 31),
    scene.cover(offset.x - 0.72) * scene.cover(offset.y - 0.82),
  )
}

// The light in one room. They all wake together, and later people go from room to room. In the
// dark, a few have candles.
fn room(window: Int, building: Building, glow: Glow, scene: Scene) -> Rgb {
  (luck, shade) = (trait_of(building, 2 + window), trait_of(building, 33 + window))
  distance = building.distance + luck * 45
  is_left = smoothstep(0.7, 0.72, fract(luck * 7 + scene.time * 0.012))
    * smoothstep(3, 9, glow.age(distance))
  bulb = if shade > 0.95 { rgb(0.35, 0.6, 1.0) } else { lamplight.mix(rgb(1, 0.66, 0.28), shade) }
  flame = 0.4 + (scene.time * (5 + shade * 4) + shade * 90).sin() * 0.12
  candle = if luck < 0.022 { rgb(1, 0.3, 0.04) * flame } else { black }
  bulb * (glow.brightness(distance) * (1 - is_left * 0.95) * (1.5 + shade * 1.3)) + candle
}

// The windows light the snow in front of the door.
pub fn pool_quad(building: Building, glow: Glow) -> Quad {
  is_shining = building.kind != :tree and glow.level(building.distance) > 0
  Quad.square(
    doorstep(building) + vec2(0, 1.5),
    if is_shining { building.radius() * 2.2 } else { 0 },
  )
}

pub fn pool_at(uv: Vec2, building: Building, glow: Glow) -> Rgba {
  nearness = smoothstep(0.5, 0, (uv - 0.5).length())
  lamplight.with_alpha(nearness * nearness * glow.brightness(building.distance + 20) * 0.12)
}

// A fir has three tiers, with snow on top of each.
fn fir(at: Vec2, tree: Building, light: Rgb, scene: Scene) -> Rgba {
  rise = at.y / height(tree)
  tier = fract(rise * 3)
  reach = (half_width(tree) + 1) * (1 - rise) * (1.05 - tier * 0.4)
  dusting = smoothstep(0.2, 1.0, tier - at.x * 0.16) * (0.3 + trait_of(tree, 0) * 0.4)
  color = rgb(0.07, 0.22, 0.14).mix(snow, dusting) * light
  color.with_alpha(scene.cover(max(abs(at.x) - reach, -at.y)))
}
