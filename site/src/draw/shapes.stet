// Distances to simple shapes, which are negative inside them. Shaders cut things out of their quads
// by these.
import shading { Vec2, saturate }

pub fn box(at: Vec2, half_size: Vec2) -> F32 {
  outside = at.abs() - half_size
  max(outside.x, outside.y)
}

pub fn segment(at: Vec2, from: Vec2, to: Vec2) -> F32 {
  along = saturate((at - from).dot(to - from) / max((to - from).length_squared(), 0.0001))
  (at - from.mix(to, along)).length()
}
