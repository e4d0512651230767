// The snow and the river.
import graphics { Texture }
import shading { Rgb, Vec2, noise, rgb, smoothstep, vec2 }
import ../river { River }
import ./scene { Scene }

pub fn color_at(at: Vec2, river: River, pools: Texture, scene: Scene) -> Rgb {
  drifts = noise(at * vec2(0.011, 0.02)) * 0.65 + noise(at * vec2(0.05, 0.11)) * 0.35
  shore = river.distance(at) + (drifts - 0.5) * 7
  light = scene.moonlight() + scene.cast_light(pools, at)
  snow = light * (0.36 + drifts * 0.34 + smoothstep(6, 0, shore) * 0.3)
  if shore > scene.pixel { return snow }
  snow.mix(water(at, shore, river, pools, scene), scene.cover(shore))
}

// The current is open in the middle, and frozen along the banks. Its ripples catch the lights of
// the nearer bank.
fn water(at: Vec2, shore: F32, river: River, pools: Texture, scene: Scene) -> Rgb {
  ripple = noise(vec2(at.x * 0.1, at.y * 0.6 - scene.time * 1.1))
    * noise(vec2(at.x * 0.16 + scene.time * 0.3, at.y * 0.35 - scene.time * 1.6))
  toward_bank = smoothstep(-9, 9, at.x - river.x_at(at.y)) * 2 - 1
  bank_light = scene.cast_light(pools, at + vec2(toward_bank * (34 + ripple * 40), 0))
  glint = smoothstep(0.25, 0.75, ripple)
  ice = smoothstep(-7, -4, shore) * 0.3
  scene.moonlight() * (rgb(0.06, 0.13, 0.17) + ice + glint * 0.6)
    + bank_light * (0.08 + glint * 2.2)
}
