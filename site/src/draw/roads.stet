// The streets.
import shading { Quad, Rgba, Vec2 }
import ../streets { Street }
import ./scene { Scene }
import ./shapes

pub fn quad(street: Street, scene: Scene) -> Quad {
  Quad.stroke(street.from, street.to, street.half_width + scene.pixel)
}

pub fn color_at(at: Vec2, street: Street, scene: Scene) -> Rgba {
  edge = shapes.segment(at, street.from, street.to) - street.half_width
  (scene.moonlight() * 0.25).with_alpha(scene.cover(edge))
}
