// The snow and the river.
import shading { Rgb, Vec2, noise, rgb, smoothstep, vec2 }
import ../river { River }
import ./scene { Scene }

pub fn color_at(at: Vec2, river: River, scene: Scene) -> Rgb {
  drifts = noise(at * vec2(0.011, 0.02)) * 0.65 + noise(at * vec2(0.05, 0.11)) * 0.35
  shore = river.distance(at) + (drifts - 0.5) * 7
  snow = scene.moonlight() * (0.5 + drifts * 0.34 + smoothstep(6, 0, shore) * 0.3)
  if shore > scene.pixel { return snow }
  snow.mix(water(at, shore, scene), scene.cover(shore))
}

// The current is open in the middle, and frozen along the banks.
fn water(at: Vec2, shore: F32, scene: Scene) -> Rgb {
  ripple = noise(vec2(at.x * 0.13, at.y * 0.6 - scene.time * 1.1))
    * noise(vec2(at.x * 0.2 + scene.time * 0.3, at.y * 0.35 - scene.time * 1.6))
  ice = smoothstep(-7, -4, shore) * 0.36
  scene.moonlight() * (rgb(0.06, 0.13, 0.17) + ice + smoothstep(0.35, 0.8, ripple) * 0.6)
}
