// Which part of the town the window shows.
import shading { Camera2d, Vec2, vec2 }
import extra/gestures { Motion }
import ./layout

const most_scale: F32 = 6

// The helper's panel lies over this many CSS pixels at the bottom of the window.
const panel_height: F32 = 72

// The other panels lie within this many of the window's corners.
const corner_size = vec2(270, 175)

// The part of a window that the town is fitted to and centered in.
fn stage(window: Vec2) -> Vec2 { vec2(window.x, max(window.y - panel_height, window.y / 2)) }

// `window` is in CSS pixels, and `scale` is how many of those one of the town's units takes.
pub type Camera { pub readonly window: Vec2, pub readonly center: Vec2, pub readonly scale: F32 }

// Shows the whole town, unless the window is so narrow that its switches would be too small to tap.
pub fn Camera.new(window: Vec2) -> Camera {
  fits_height = stage(window).y / layout.size.y
  scale = if window.x < window.y { fits_height * 0.85 } else { whole_town_scale(window) }
  Camera { window, center: Vec2.zero(), scale }
}

fn whole_town_scale(window: Vec2) -> F32 {
  min(window.x / layout.size.x, stage(window).y / layout.size.y)
}

pub fn Camera.resize(edit self, window: Vec2) {
  if window == @window { return }

  // A player who has zoomed in keeps their place.
  if @scale == Camera(@window).scale {
    self = Camera(window)
  } else {
    @window = window
    @follow(Motion { x: 0, y: 0 })
  }
}

pub fn Camera.to_town(self, pixel: Vec2) -> Vec2 { @center + (pixel - stage(@window) / 2) / @scale }

pub fn Camera.to_window(self, at: Vec2) -> Vec2 { (at - @center) * @scale + stage(@window) / 2 }

// How many of the town's units a symbol's unit takes. Symbols grow more slowly than the town does.
pub fn Camera.symbol_size(self) -> F32 { @scale.pow(-0.65) }

pub fn Camera.rectangle(self) -> Camera2d {
  Camera2d { top_left: @to_town(Vec2.zero()), size: @window / @scale }
}

// What was under a drag or a pinch stays under it, until the town's edge stops it.
pub fn Camera.follow(edit self, motion: Motion) {
  now_at = vec2(F32(motion.x), F32(motion.y))
  held = @to_town(now_at - vec2(F32(motion.dx), F32(motion.dy)))
  @scale =
    (@scale * F32(motion.scale)).clamp(min(whole_town_scale(@window), most_scale), most_scale)
  @look_at(held - (now_at - stage(@window) / 2) / @scale)
}

pub fn Camera.glide_toward(edit self, at: Vec2, seconds: F32) {
  @look_at(@center.mix(@center_showing(at), 1 - (-seconds * 3).exp()))
}

pub fn Camera.bring_into_view(edit self, at: Vec2) { @look_at(@center_showing(at)) }

// Brings a place as near to the middle as the town's edge allows. If all of the town fits, it's
// shown whole instead, unless that would leave the place in a corner.
pub fn Camera.center_on(edit self, at: Vec2) {
  @center = Vec2.zero()
  pixel = @to_window(at)
  inset = pixel.min(@window - pixel)
  is_in_corner = inset.x < corner_size.x and inset.y < corner_size.y
  if @scale > whole_town_scale(@window) or is_in_corner { @look_at(at) }
}

// The nearest center that puts a place in the middle half of the stage, or the town's own if all of
// it fits.
fn Camera.center_showing(self, at: Vec2) -> Vec2 {
  if @scale <= whole_town_scale(@window) { return Vec2.zero() }
  slack = stage(@window) / @scale / 4
  @center.min(at + slack).max(at - slack)
}

fn Camera.look_at(edit self, at: Vec2) {
  reach = (layout.size / 2 - stage(@window) / @scale / 2).max(Vec2.zero()) + 120 / @scale
  @center = at.min(reach).max(-reach)
}

test "zooming keeps the place under the pointer still" {
  var camera = Camera(vec2(1200, 800))
  before = camera.to_town(vec2(900, 300))
  camera.follow(Motion { x: 900, y: 300, scale: 3 })
  expect camera.scale == 2 and (camera.to_town(vec2(900, 300)) - before).length() < 0.01
}

test "the town can't be dragged out of sight" {
  var camera = Camera(vec2(1200, 800))
  camera.follow(Motion { x: 0, y: 0, dx: -90_000, dy: 90_000, scale: 0.01 })
  expect (camera.to_window(Vec2.zero()) - vec2(480, 484)).length() < 0.01
}

test "a phone glides to a switch that's out of sight, and a wide window doesn't need to" {
  var phone = Camera(vec2(390, 800)), wide = Camera(vec2(1200, 800))
  phone.glide_toward(vec2(700, 100), 5)
  wide.glide_toward(vec2(700, 100), 5)
  expect (phone.to_window(vec2(700, 100)).x - 292.5).abs() < 1 and wide.center == Vec2.zero()
}
