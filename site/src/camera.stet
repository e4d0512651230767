// Which part of the town the window shows.
import shading { Camera2d, Vec2, vec2 }
import extra/gestures { Motion }
import ./draw/helper_ring
import ./layout
import ./room { Area }

const most_scale: F32 = 6

// The panels are allowed for twice. These two fixed allowances, in CSS pixels, frame the town: they
// decide its scale, its middle, and whether it's shown whole. They aren't measured, or the whole
// map would shift or zoom whenever a panel's words took another line. They promise nothing either,
// so `keep_clear` then moves one switch or sign out from under the panels as they really are.

// The town is fitted above this much of the window's bottom, for the helper's panel.
const bottom_allowance: F32 = 72

// An aimed place that's this near a corner, and so near its panels, is brought toward the middle.
const corner_allowance = vec2(270, 175)

// The town's edge can be dragged this many CSS pixels into the window.
const usual_slack = vec2(120, 120)

// In a symbol's units, these hold the helper's ring at its widest, and its steady part or a place's
// sign. Zoomed far in, a small window has room for only the second.
const ring_radius = helper_ring.widest_radius
const sign_radius: F32 = 17

// This many CSS pixels are kept clear beyond them, for the panels' shadows.
const clear_margin: F32 = 8

// The part of a window that the town is fitted to and centered in.
fn stage(window: Vec2) -> Vec2 {
  vec2(window.x, max(window.y - bottom_allowance, window.y / 2))
}

// `window` is in CSS pixels, and `scale` is how many of those one of the town's units takes.
pub type Camera { pub readonly window: Vec2, pub readonly center: Vec2, pub readonly scale: F32 }

// Shows the whole town, unless the window is so narrow that its switches would be too small to tap.
pub fn Camera.new(window: Vec2) -> Camera {
  fits_height = stage(window).y / layout.size.y
  scale = if window.x < window.y { fits_height * 0.85 } else { whole_town_scale(window) }
  Camera { window, center: Vec2.zero(), scale }
}

fn whole_town_scale(window: Vec2) -> F32 {
  min(window.x / layout.size.x, stage(window).y / layout.size.y)
}

pub fn Camera.resize(edit self, window: Vec2) {
  if window == @window { return }

  // A player who has zoomed in keeps their place.
  if @scale == Camera(@window).scale {
    self = Camera(window)
  } else {
    @window = window
    @look_at(@center)
    @follow(Motion { x: 0, y: 0 })
  }
}

pub fn Camera.to_town(self, pixel: Vec2) -> Vec2 { @center + (pixel - stage(@window) / 2) / @scale }

pub fn Camera.to_window(self, at: Vec2) -> Vec2 { (at - @center) * @scale + stage(@window) / 2 }

// How many of the town's units a symbol's unit takes. Symbols grow more slowly than the town does.
pub fn Camera.symbol_size(self) -> F32 { @scale.pow(-0.65) }

pub fn Camera.rectangle(self) -> Camera2d {
  Camera2d { top_left: @to_town(Vec2.zero()), size: @window / @scale }
}

// What was under a drag or a pinch stays under it, until the town's edge stops it.
pub fn Camera.follow(edit self, motion: Motion) {
  now_at = vec2(F32(motion.x), F32(motion.y))
  held = @to_town(now_at - vec2(F32(motion.dx), F32(motion.dy)))

  // Clearing a panel may have taken the town further than a drag can, and it mustn't jump back.
  slack = usual_slack.max((@center.abs() - @reach()) * @scale)
  @scale =
    (@scale * F32(motion.scale)).clamp(min(whole_town_scale(@window), most_scale), most_scale)
  @look_at(held - (now_at - stage(@window) / 2) / @scale, slack: slack)
}

// With no place to show, it only goes back to the whole town, if that fits.
pub fn Camera.glide_toward(edit self, place: Vec2?, panels: [Area], seconds: F32) {
  from = copy @center
  if place is some(at) {
    @bring_into_view(at, panels)
  } else if @fits_whole_town() {
    @center = Vec2.zero()
  }

  @center = from.mix(@center, 1 - (-seconds * 3).exp())
}

pub fn Camera.bring_into_view(edit self, at: Vec2, panels: [Area]) {
  @look_at(@center_showing(at))
  @keep_clear(at, panels)
}

// Moves as little as it can, to have a switch or a sign in the window and clear of the panels. It
// stays put in a window that has no room.
pub fn Camera.keep_clear(edit self, at: Vec2, panels: [Area]) {
  for radius in [ring_radius, sign_radius] {
    wanted = @area_around(at, radius: radius)
    found = room.nearest_clear(wanted, @area(), panels) else continue
    @center -= vec2(F32(found.left - wanted.left), F32(found.top - wanted.top)) / @scale
    return
  }
}

pub fn Camera.area_around(self, at: Vec2, radius: F32 = ring_radius) -> Area {
  half = vec2(1, 1) * (radius * @symbol_size() * @scale + clear_margin)
  Area.covering(@to_window(at) - half, half * 2)
}

pub fn Camera.area(self) -> Area { Area.covering(Vec2.zero(), @window - 1) }

fn Camera.fits_whole_town(self) -> Bool { @scale <= whole_town_scale(@window) }

// Brings a place as near to the middle as the town's edge allows. If all of the town fits, it's
// shown whole instead, unless that would leave the place in a corner.
pub fn Camera.center_on(edit self, at: Vec2, panels: [Area]) {
  @center = Vec2.zero()
  pixel = @to_window(at)
  inset = pixel.min(@window - pixel)
  is_in_corner = inset.x < corner_allowance.x and inset.y < corner_allowance.y
  if not @fits_whole_town() or is_in_corner { @look_at(at) }
  @keep_clear(at, panels)
}

// The nearest center that puts a place in the middle half of the stage, or the town's own if all of
// it fits.
fn Camera.center_showing(self, at: Vec2) -> Vec2 {
  if @fits_whole_town() { return Vec2.zero() }
  slack = stage(@window) / @scale / 4
  @center.min(at + slack).max(at - slack)
}

// How far the center can go before the town's edge comes into the window.
fn Camera.reach(self) -> Vec2 {
  (layout.size / 2 - stage(@window) / @scale / 2).max(Vec2.zero())
}

fn Camera.look_at(edit self, at: Vec2, slack: Vec2 = usual_slack) {
  reach = @reach() + slack / @scale
  @center = at.min(reach).max(-reach)
}

test "zooming keeps the place under the pointer still" {
  var camera = Camera(vec2(1200, 800))
  before = camera.to_town(vec2(900, 300))
  camera.follow(Motion { x: 900, y: 300, scale: 3 })
  expect camera.scale == 2 and (camera.to_town(vec2(900, 300)) - before).length() < 0.01
}

test "the town can't be dragged out of sight" {
  var camera = Camera(vec2(1200, 800))
  camera.follow(Motion { x: 0, y: 0, dx: -90_000, dy: 90_000, scale: 0.01 })
  expect (camera.to_window(Vec2.zero()) - vec2(480, 484)).length() < 0.01
}

test "a phone glides to a switch that's out of sight, and a wide window doesn't need to" {
  var phone = Camera(vec2(390, 800)), wide = Camera(vec2(1200, 800))
  phone.glide_toward(vec2(700, 100), [], 5)
  wide.glide_toward(vec2(700, 100), [], 5)
  expect (phone.to_window(vec2(700, 100)).x - 292.5).abs() < 1 and wide.center == Vec2.zero()
}
