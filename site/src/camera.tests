import random
import ./layout { Layout }

type Side = Int where 320 <= it <= 4000

// The helper's panel and its margin take the last 72 pixels, and a badge needs a few more.
test "any switch can be brought into sight, above the helper's panel" (
  seed: u32,
  width: Side,
  height: Side,
  zoom: u8,
  drag: i8,
) {
  var rng = random.new(seed), camera = Camera(vec2(F32(width), F32(height)))
  if zoom > 0 {
    camera.follow(Motion { x: 0, y: 0, dy: F64(drag), scale: F64(zoom) / 32 })
  }

  for span in Layout(edit rng).spans {
    camera.bring_into_view(span.switch)
    pixel = camera.to_window(span.switch)
    expect 0 < pixel.x < F32(width) and 0 < pixel.y < F32(height - 80)
  }
}

test "a window that shows the whole town moves only for a place that's under a corner's panel" {
  var camera = Camera(vec2(900, 572))
  camera.center_on(vec2(-580, -340))
  expect camera.to_window(vec2(-580, -340)) == vec2(280, 200)
  camera.center_on(vec2(-200, -340))
  expect camera.center == Vec2.zero()
}
