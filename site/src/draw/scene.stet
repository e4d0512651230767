// What every shader knows about the frame that it's drawing.
import graphics { Texture }
import shading { Camera2d, Rgb, Vec2, rgb, saturate }

pub const lamplight = rgb(1.0, 0.44, 0.1)
const moon = rgb(0.042, 0.066, 0.135)

// `pixel` is the width of one of the screen's pixels, in the town's units. Wires and
// switches are drawn at `symbol_size`, which keeps them legible however far the camera is.
pub data Scene { view: Camera2d, time: F32, pixel: F32, symbol_size: F32, lightning: F32 }

// How much of a pixel is inside a shape, given the distance from its edge.
pub fn Scene.cover(self, distance: F32) -> F32 { saturate(0.5 - distance / @pixel) }

pub fn Scene.moonlight(self) -> Rgb { moon * (1 + @lightning * 3) }

// `pools` is a picture of the light that lamps and windows cast on the ground.
pub fn Scene.cast_light(self, pools: Texture, at: Vec2) -> Rgb {
  pools.sample((at - @view.top_left) / @view.size).rgb()
}
