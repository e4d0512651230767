// What the page's tests share: a small window on one known town, and ways to look at places in it.
import shading { Vec2, vec2 }
import test_tabs { BrowserTab, TestColor, css, open_blank_tab, wait }
import ./camera { Camera }

pub const seed = 1
const width = 900
const height = 500

// The GPU is drawn in software, which is slow, so it draws only when a test wants to look.
pub fn open_town() -> BrowserTab {
  tab = open_blank_tab()
  tab.add_gpu()
  tab.resize(width, height)
  tab.set_frame_rate(5)
  tab.visit("/?town={seed}")
  tab.set_gpu_drawing(false)
  tab
}

pub fn draw_frame(tab: BrowserTab) {
  tab.set_gpu_drawing(true)
  wait(200ms)
  tab.set_gpu_drawing(false)
}

fn pixel_of(at: Vec2) -> (F64, F64) {
  pixel = Camera(vec2(width, height)).to_window(at)
  (F64(pixel.x), F64(pixel.y))
}

pub fn color_of(tab: BrowserTab, at: Vec2) -> TestColor {
  (x, y) = pixel_of(at)
  tab.color_at(css("canvas"), x, y)
}

pub fn brightness(color: TestColor) -> Int { color.r + color.g + color.b }
