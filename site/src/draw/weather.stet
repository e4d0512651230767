// Falling snow, and the lightning that comes with each gust.
import graphics { Texture }
import shading { Quad, Rgba, Vec2, exp, fract, random, sin, smoothstep, vec2 }
import ../world { World }
import ./scene { Scene }

pub const flake_count = 1400

// From 0 to 1. A strike flashes once and fades, since a strobe would be hard on some eyes.
pub fn lightning(world: World) -> F32 {
  strike = world.recent.last_where(item => item.news.event == :fell) else return 0
  exp((strike.time - world.time) * 4.5)
}

// Near flakes are large, quick and few.
fn nearness(flake: u32) -> F32 { random(Int(flake) * 4).powi(4) }

// Flakes are close to the viewer, so they're placed in the window and not in the town, and they
// slide past faster than the ground does.
fn place(flake: u32, scene: Scene) -> Vec2 {
  (seed, pace) = (Int(flake) * 4, 0.02 + nearness(flake) * 0.08)
  wind = scene.time * 0.9 + sin(scene.time * 0.31) * 1.6
  flutter = sin(scene.time * 1.3 + random(seed + 3) * 60) * 0.1
  drift = vec2((wind + flutter) * scene.view.size.y / scene.view.size.x, scene.time) * pace
  slide = (scene.view.top_left + scene.view.size / 2) * (0.0008 + nearness(flake) * 0.001)
  uv = (vec2(random(seed + 1), random(seed + 2)) + drift - slide).map(fract)
  scene.view.top_left + uv * scene.view.size
}

pub fn quad(flake: u32, scene: Scene) -> Quad {
  Quad.square(place(flake, scene), scene.view.size.y * (0.0014 + nearness(flake) * 0.0026))
}

// A flake takes the color of the streets that it's falling on.
pub fn color_at(uv: Vec2, at: Vec2, pools: Texture, scene: Scene) -> Rgba {
  light = scene.moonlight() * 2.2 + scene.cast_light(pools, at) * 2
  light.with_alpha(smoothstep(0.5, 0.1, (uv - 0.5).length()))
}
