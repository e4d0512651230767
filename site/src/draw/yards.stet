// The substations, each a fenced yard of transformers inside a gauge of its load.
import math { tau }
import shading { Quad, Rgb, Rgba, Vec2, abs, fract, rgb, round, smoothstep, vec2 }
import ../layout { substation_count }
import ../town { yard_radius }
import ../world { World }
import ./feeders { strain_color }
import ./scene { Scene }
import ./shapes

pub data Yard { at: Vec2, is_lit: Bool, strain: F32 }

pub fn yards(world: World) -> List<Yard> {
  grid = world.night.grid
  List.filled_by(substation_count, breaker => Yard {
    at: world.town.layout.sites[breaker + 1].at,
    is_lit: grid.wiring.is_lit(breaker + 1),
    strain: F32(world.loads[breaker]) / F32(grid.lines[breaker].rating),
  })
}

pub fn Yard.quad(self) -> Quad { Quad.square(@at, yard_radius + 4) }

pub fn Yard.color_at(self, place: Vec2, scene: Scene) -> Rgba {
  at = place - @at
  light = scene.moonlight()
    + rgb(0.25, 0.36, 0.45) * (if @is_lit { smoothstep(27, 0, at.length()) } else { 0 })
  gauge = scene.cover(abs(at.length() - yard_radius + 1) - 2)
  color = @transformers(at, light, scene).mix(@gauge_light(at), gauge)
  color.with_alpha(scene.cover(at.length() - yard_radius - 3))
}

// Three transformers stand in a row. Each has cooling fins, and an insulator that glows with power.
fn Yard.transformers(self, at: Vec2, light: Rgb, scene: Scene) -> Rgb {
  local = vec2(at.x - round(at.x / 12).clamp(-1, 1) * 12, at.y - 3)
  tank = scene.cover(shapes.box(local, vec2(4.4, 5.5)))
  fins = 0.7 + smoothstep(0.3, 0.6, fract(local.x / 2.2)) * 0.8
  post = scene.cover(shapes.box(local + vec2(0, 8), vec2(0.7, 3)))
  insulator = scene.cover((local + vec2(0, 12)).length() - 1.6)
  hum = if @is_lit { 3 + (scene.time * 4 + at.x * 0.2).sin() } else { 0.05 }
  light * (0.12 + tank * fins + post) + rgb(0.5, 0.8, 1.0) * (insulator * hum)
}

// The gauge fills clockwise from the top, and is full at the substation's rating.
fn Yard.gauge_light(self, at: Vec2) -> Rgb {
  turn = fract(at.x.atan2(-at.y) / F32(tau))
  if turn < @strain { strain_color(@strain) * 1.8 } else { rgb(0.06, 0.09, 0.15) }
}
