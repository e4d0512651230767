// The flash, the ring and the sparks that mark each thing that happens at a switch.
import math { tau }
import shading { Quad, Rgb, Rgba, Vec2, abs, direction, exp, random, rgb, smoothstep, vec2 }
import ../night { Event }
import ../world { World, news_seconds }
import ./scene { Scene }
import ./switches { amber, red }

pub data Flash { at: Vec2, age: F32, color: Rgb, reach: F32 }

pub data Spark { at: Vec2, tail: Vec2, color: Rgb }

// The color of an event's flash, how far it reaches, and how many sparks fly.
table look_of(event: Event) -> (Rgb, F32, Int) {
  :closed     => (rgb(0.5, 0.85, 1.0), 55, 14)
  :opened     => (rgb(0.2, 0.3, 0.6), 30, 5)
  :cut        => (amber, 40, 30)
  :refused(_) => (red, 45, 0)
  :tripped    => (rgb(0.9, 1.2, 2.4), 150, 70)
  :fell       => (rgb(1.4, 1.0, 2.4), 190, 90)
}

pub fn flashes(world: World) -> List<Flash> {
  world.recent.map(item => {
    (color, reach, _) = look_of(item.news.event)
    at = world.town.layout.spans[item.news.line].switch
    Flash { at, age: (world.time - item.time) / news_seconds, color, reach }
  })
}

pub fn Flash.quad(self) -> Quad { Quad.square(@at, @reach) }

pub fn Flash.color_at(self, at: Vec2) -> Rgba {
  distance = (at - @at).length() / @reach
  burst = exp(-distance * 7 - @age * 9) * 7
  ring = smoothstep(3.5, 0, @reach * abs(distance - (1 - exp(-@age * 4)))) * (1 - @age).powi(3)
  @color.with_alpha((burst + ring) * smoothstep(1, 0.8, distance))
}

// A spark needs no state, since its age says where it is.
pub fn sparks(world: World) -> List<Spark> {
  var all = List<Spark>()
  for item in world.recent {
    (_, reach, count) = look_of(item.news.event)
    (origin, age) = (world.town.layout.spans[item.news.line].switch, world.time - item.time)
    for k in 0..count {
      seed = item.news.line * 1000 + k * 3
      thrown = direction(random(seed) * F32(tau)) * (0.15 + random(seed + 1)) * reach * 0.6
      heat = smoothstep(0.5 + random(seed + 2), 0, age)
      all.push(Spark {
        at: origin + flight(thrown, age),
        tail: origin + flight(thrown, max(age - 0.06, 0)),
        color: rgb(1.0, 0.3 + heat * 0.5, heat * heat * 0.6) * (heat * 5),
      })
    }
  }

  all
}

// The air slows a spark, and then it falls.
pub fn flight(thrown: Vec2, age: F32) -> Vec2 {
  thrown * (1 - exp(-age * 3.5)) + vec2(0, age * age * 16)
}

pub fn Spark.quad(self, scene: Scene) -> Quad { Quad.stroke(@tail, @at, scene.symbol_size) }

pub fn Spark.color_at(self, uv: Vec2) -> Rgba {
  @color.with_alpha(uv.x * smoothstep(0.5, 0.1, abs(uv.y - 0.5)))
}
