import random
import ./layout { Layout }

type Side = Int where 320 <= it <= 4000

// The helper's panel and its margin take the last 72 pixels, and a badge needs a few more.
test "any switch can be brought into sight, above the helper's panel" (
  seed: u32,
  width: Side,
  height: Side,
  zoom: u8,
  drag: i8,
) {
  var rng = random.new(seed), camera = Camera(vec2(F32(width), F32(height)))
  if zoom > 0 {
    camera.follow(Motion { x: 0, y: 0, dy: F64(drag), scale: F64(zoom) / 32 })
  }

  for span in Layout(edit rng).spans {
    camera.bring_into_view(span.switch, [])
    pixel = camera.to_window(span.switch)
    expect 0 < pixel.x < F32(width) and 0 < pixel.y < F32(height - 80)
  }
}

test "a window that shows the whole town moves only for a place that's under a corner's panel" {
  var camera = Camera(vec2(900, 572))
  camera.center_on(vec2(-580, -340), [])
  expect camera.to_window(vec2(-580, -340)) == vec2(280, 200)
  camera.center_on(vec2(-200, -340), [])
  expect camera.center == Vec2.zero()
}

// The panels of a phone that's held sideways, at their largest.
const sideways_panels: List<Area> = [
  Area { left: 20, top: 16, width: 190, height: 160 },
  Area { left: 549, top: 14, width: 76, height: 27 },
  Area { left: 12, top: 165, width: 617, height: 180 },
]

test "at any zoom, a glide comes to rest with its switch in the clear, and a drag doesn't jump" (
  seed: u32,
  zoom: u8,
) {
  var rng = random.new(seed), camera = Camera(vec2(640, 360))
  camera.follow(Motion { x: 0, y: 0, scale: F64(zoom) / 12 })
  spans = Layout(edit rng).spans
  for _ in 0..4 {
    switch = spans[rng.below(spans.size)].switch
    for _ in 0..25 { camera.glide_toward(switch, sideways_panels, 0.2) }
    pixel = camera.to_window(switch)
    radius = 17 * camera.symbol_size() * camera.scale
    expect radius < pixel.x < 640 - radius and radius < pixel.y < 165 - radius
    expect pixel.x - radius > 210 and (pixel.x + radius < 549 or pixel.y - radius > 41)

    for _ in 0..10 { camera.glide_toward(switch, sideways_panels, 0.2) }
    camera.follow(Motion { x: 300, y: 100 })
    expect (camera.to_window(switch) - pixel).length() < 2
  }
}

test "a wide window that moved for the helper's switch goes back once the helper names none" {
  var camera = Camera(vec2(640, 360))
  camera.bring_into_view(vec2(0, 340), sideways_panels)
  expect camera.center.y > 300
  camera.glide_toward(none, sideways_panels, 5)
  expect camera.center.length() < 0.01
}
