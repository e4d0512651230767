// The streets, which keep a tint that shows how long they waited.
import shading { Quad, Rgba, Vec2, smoothstep }
import ../streets { Street }
import ./glow { Glow }
import ./scene { Scene }
import ./shapes

const pool_radius: F32 = 15

pub fn quad(street: Street, scene: Scene) -> Quad {
  Quad.stroke(street.from, street.to, street.half_width + scene.pixel)
}

// Each piece has a lamp at its middle. A dark street shows its tint faintly, so that the player can
// see who has waited longest.
pub fn color_at(at: Vec2, street: Street, glow: Glow, scene: Scene) -> Rgba {
  across = shapes.segment(at, street.from, street.to)
  distance = street.distance + (at - street.from).dot(street.heading())
  from_lamp = (at - street.from.mix(street.to, 0.5)).length()
  lamp = smoothstep(3.4, 0, from_lamp) * 0.3 + scene.cover(from_lamp - 0.7) * 2.2
  shine = if street.is_avenue() { 0.06 } else { 0.2 + lamp }
  tint = glow.tint * (0.035 + glow.brightness(distance) * shine)
  moonlit = scene.moonlight() * (if glow.is_previewed { 3.2 } else { 0.1 })
  (moonlit + tint).with_alpha(scene.cover(across - street.half_width))
}

// The street's lamps light the snow on both sides.
pub fn pool_quad(street: Street, glow: Glow) -> Quad {
  Quad.square(street.from, if glow.level(street.distance) > 0 { pool_radius } else { 0 })
}

pub fn pool_at(at: Vec2, street: Street, glow: Glow) -> Rgba {
  nearness = smoothstep(pool_radius, 0, (at - street.from).length())
  glow.tint.with_alpha(nearness * nearness * glow.brightness(street.distance) * 0.075)
}
