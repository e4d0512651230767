// The power lines, and the pulses that run outward along them.
import shading { Quad, Rgb, Rgba, Vec2, exp, fract, rgb, saturate, smoothstep, sqrt }
import ../layout { Span }
import ../wave
import ../world { World }
import ./scene { Scene }
import ./shapes

const pulse_spacing: F32 = 85
const pulse_speed: F32 = 95

// A `live` wire has power but an open switch, and a `joined` one has a closed switch but no power.
pub type State = dead | joined | live | flowing | damaged | mending

// Half of a line, between a site and the switch. Power runs from `from` to `to`, and has `reached`
// that far along it. `start` is how far `from` is from the source, which keeps the pulses in step
// from one wire to the next. `strain` is the load over the rating.
pub data Wire {
  from: Vec2,
  to: Vec2,
  state: State,
  start: F32 = 0,
  reached: F32 = 0,
  megawatts: F32 = 0,
  strain: F32 = 0,
}

pub fn wires(world: World) -> List<Wire> {
  var all = List<Wire>()
  for line, span in world.town.layout.spans {
    wiring = world.night.grid.wiring
    if wiring.is_closed[line] and wiring.is_lit(span.ends.a) {
      all.extend(flowing_wires(line, span, world))
    } else {
      all.extend([span.ends.a, span.ends.b].map(site => still_wire(line, site, world)))
    }
  }

  all
}

fn flowing_wires(line: Size, span: Span, world: World) -> List<Wire> {
  grid = world.night.grid
  lower = grid.wiring.lower_end(line)
  upper = span.ends.opposite(lower)
  watts = F32(world.loads[line])
  first = Wire {
    from: span.end_at(upper),
    to: span.switch,
    state: :flowing,
    start: grid.wiring.places[upper].route.sum(above => world.town.layout.spans[above].length()),
    reached: travelled(upper, world),
    megawatts: watts / 1_000_000,
    strain: watts / F32(grid.lines[line].rating),
  }

  second = Wire {
    ..first,
    from: span.switch,
    to: span.end_at(lower),
    start: first.start + (span.switch - first.from).length(),
    reached: travelled(lower, world) + (span.end_at(lower) - span.switch).length(),
  }

  [first, second]
}

fn still_wire(line: Size, site: Size, world: World) -> Wire {
  (grid, span) = (world.night.grid, world.town.layout.spans[line])
  state: State = match grid.lines[line].condition {
    :damaged => :damaged
    :mending(_) => :mending
    :sound if grid.wiring.is_closed[line] => :joined
    :sound => if grid.wiring.is_lit(site) { :live } else { :dead }
  }

  Wire { from: span.end_at(site), to: span.switch, state, reached: travelled(site, world) }
}

// How far the power has gone beyond a lit site. It's negative until it gets there.
fn travelled(site: Size, world: World) -> F32 {
  (world.time - world.wave.changes[site].time) * wave.speed
}

// A line is pale while it has room to spare, amber as it fills, and red once it's over its rating.
pub fn strain_color(strain: F32) -> Rgb {
  rgb(0.5, 0.8, 1.0)
    .mix(rgb(1.0, 0.5, 0.06), smoothstep(0.62, 0.92, strain))
    .mix(rgb(1.0, 0.04, 0.02), smoothstep(0.99, 1.02, strain))
}

// Wires grow more slowly than the town as the camera zooms in.
fn Wire.half_width(self, scene: Scene) -> F32 {
  (if @state is :dead | :live { 0.4 } else { 0.65 + sqrt(@megawatts) * 0.55 }) * scene.symbol_size
}

pub fn Wire.quad(self, scene: Scene) -> Quad {
  Quad.stroke(@from, @to, @half_width(scene) * 3 + scene.pixel * 2)
}

// The color is premultiplied, so that one draw can both darken the ground beside the wire and add
// the wire's light.
pub fn Wire.color_at(self, at: Vec2, scene: Scene) -> Rgba {
  across = shapes.segment(at, @from, @to)
  along = (at - @from).dot((@to - @from).normalize_or_zero())
  half_width = @half_width(scene)
  is_powered = @state is :live | :flowing and along < @reached
  pulse = if is_powered and @state == :flowing { @pulse(along, scene) } else { 0 }
  core = scene.cover(across - half_width * (1 + min(pulse, 1) * 0.8))
  light = if is_powered { @powered_light(pulse, scene) } else { @unpowered_light(along, scene) }
  (light * core).with_alpha(max(core, smoothstep(half_width * 3, half_width, across) * 0.6))
}

// Each pulse is a comet with its head outward, and the brightest is the first to arrive.
fn Wire.pulse(self, along: F32, scene: Scene) -> F32 {
  phase = fract((@start + along - scene.time * pulse_speed) / pulse_spacing)
  phase.powi(7) * smoothstep(1, 0.96, phase) + exp((along - @reached) * 0.05) * 4
}

fn Wire.powered_light(self, pulse: F32, scene: Scene) -> Rgb {
  if @state == :live { return rgb(0.2, 0.27, 0.36) }
  alarm = saturate((@strain - 1) * 50) * (2.5 + (scene.time * 18).sin() * 1.5)
  strain_color(@strain) * (0.65 + pulse * 8 + alarm)
}

fn Wire.unpowered_light(self, along: F32, scene: Scene) -> Rgb {
  dash = smoothstep(0.4, 0.5, fract(along / 9))
  match @state {
    :damaged => rgb(1.0, 0.07, 0.04) * (0.05 + dash * (0.7 + (scene.time * 3).sin() * 0.25))
    :mending => rgb(1.0, 0.55, 0.08) * (0.02 + dash * 0.22)
    :joined | :flowing => rgb(0.16, 0.27, 0.5)
    :dead | :live => rgb(0.05, 0.08, 0.15)
  }
}
