// The rings that close in on the switch that the helper is pointing at.
import shading { Quad, Rgba, Vec2, abs, fract, rgb, smoothstep }
import ./scene { Scene }

// In a symbol's units. The moving ring begins at the first, and the halo ends at the second.
pub const widest_radius: F32 = 33
const halo_radius: F32 = 36

pub fn quad(switch: Vec2, scene: Scene) -> Quad {
  Quad.square(switch, halo_radius * scene.symbol_size)
}

pub fn color_at(at: Vec2, switch: Vec2, scene: Scene) -> Rgba {
  distance = (at - switch).length() / scene.symbol_size
  closing = fract(scene.time * 0.8)
  moving = smoothstep(1.8, 0, abs(distance - widest_radius + closing * 18)) * closing
  steady = smoothstep(2, 1, abs(distance - 14.5))
  halo = smoothstep(halo_radius, 8, distance).powi(2) * 0.25
  rgb(1.0, 0.95, 0.8).with_alpha(max(max(moving, steady), halo))
}
