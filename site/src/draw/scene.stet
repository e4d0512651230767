// What every shader knows about the frame that it's drawing.
import shading { Rgb, rgb, saturate }

const moon = rgb(0.034, 0.054, 0.115)

// `pixel` is the width of one of the screen's pixels, in the town's units.
pub data Scene { time: F32, pixel: F32 }

// How much of a pixel is inside a shape, given the distance from its edge.
pub fn Scene.cover(self, distance: F32) -> F32 { saturate(0.5 - distance / @pixel) }

pub fn Scene.moonlight(self) -> Rgb { moon }
