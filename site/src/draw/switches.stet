// The switches, as badges over the finished picture. A badge's color says what a tap would do.
import math { tau }
import shading { Quad, Rgb, Rgba, Vec2, abs, direction, fract, rgb, smoothstep, vec2 }
import ../grid { mending_ticks }
import ../status { Status }
import ../world { World }
import ./scene { Scene }
import ./shapes

const ink = rgb(0.003, 0.006, 0.016)
pub const green = rgb(0.12, 0.95, 0.35)
pub const amber = rgb(1.0, 0.48, 0.03)
pub const red = rgb(1.0, 0.07, 0.05)
const slate = rgb(0.13, 0.19, 0.32)
const white = rgb(0.6, 0.8, 1.0)

pub type Icon = open_blade | closed_blade | cross | beacon

// Every way that a switch can look. Those that matter now are the largest.
pub table Mark | icon: Icon    | color: Rgb | radius: F32 {
  safe         | :open_blade   | green      | 10
  too_heavy    | :open_blade   | amber      | 10
  refusing     | :open_blade   | red * 0.5  | 7
  fallen       | :cross        | red        | 10
  crew         | :beacon       | amber      | 7
  closed       | :closed_blade | white      | 5
  idle         | :open_blade   | slate      | 5.5
}

// `along` is the direction of its line. The ring is drawn in full for `filled` of the way around.
pub data Badge { at: Vec2, along: Vec2, icon: Icon, color: Rgb, radius: F32, filled: F32 }

pub fn badges(world: World) -> List<Badge> {
  // A badge is green just if its switch is ready.
  claim result.size == world.statuses.size and every line, badge in result {
    (badge.color == green) == (world.statuses[line] is :ready(_))
  }

  List.filled_by(world.statuses.size, line => {
    span = world.town.layout.spans[line]
    mark = mark_of(world.statuses[line])
    (icon, color, radius) = (mark.icon, mark.color, mark.radius)
    along = (span.to - span.from).normalize_or_zero()
    Badge { at: span.switch, along, icon, color, radius, filled: progress(world.statuses[line]) }
  })
}

table mark_of(status: Status) -> Mark {
  :closed                    => :closed
  :ready(_)                  => :safe
  :too_heavy(_)              => :too_heavy
  :refuses(:energizes_fault) => :refusing
  :idle or :refuses(_)       => :idle
  :damaged                   => :fallen
  :mending(_)                => :crew
}

// A ring fills as a crew gets on, or as the surge ahead of a heavy switch settles.
fn progress(status: Status) -> F32 {
  match status {
    :too_heavy(outcome) => 1 - F32(outcome.peak_percent() - 100) / 60
    :mending(ticks_left) => 1 - F32(ticks_left) / F32(mending_ticks)
    else => 1
  }
}

pub fn Badge.quad(self, scene: Scene) -> Quad {
  Quad.square(@at, (@radius + 4) * scene.symbol_size)
}

pub fn Badge.color_at(self, place: Vec2, scene: Scene) -> Rgba {
  radius = @radius * scene.symbol_size
  at = (place - @at) / radius
  turn = fract(at.x.atan2(-at.y) / F32(tau))
  ring = scene.cover((abs(at.length() - 0.88) - 0.12) * radius)
    * (if turn <= @filled { 1 } else { 0.12 })
  mark = scene.cover(@icon_distance(at, scene.time) * radius)
  shadow = smoothstep(radius + 4 * scene.symbol_size, radius, at.length() * radius) * 0.6
  ink.mix(@color, max(ring, mark)).with_alpha(max(scene.cover((at.length() - 1) * radius), shadow))
}

// `at` is measured in the badge's radii. A blade lies along its line, and lifts off one contact.
fn Badge.icon_distance(self, at: Vec2, time: F32) -> F32 {
  local = vec2(at.dot(@along), at.cross(@along))
  (hinge, contact) = (vec2(-0.44, 0), vec2(0.44, 0))
  contacts = min((local - hinge).length(), (local - contact).length()) - 0.16
  match @icon {
    :open_blade => min(contacts, shapes.segment(local, hinge, vec2(0.2, 0.48)) - 0.09)
    :closed_blade => shapes.segment(local, hinge, contact) - 0.17
    :cross => shapes.segment(at.abs(), Vec2.zero(), vec2(0.32, 0.32)) - 0.11
    :beacon => (at - direction(time * 5) * 0.2).length() - 0.26
  }
}
