// What the page's tests share: a small window on one known town, and ways to look at places in it.
import shading { Vec2, vec2 }
import test_tabs { BoundingBox, BrowserTab, TestColor, css, open_blank_tab, wait }
import ./camera { Camera }
import ./town { Town }
import ./words

pub const seed = 1
const width = 900
const height = 572

// The GPU is drawn in software, which is slow, so it draws only when a test wants to look.
pub fn open_town(
  address: Str = "/?town={seed}",
  window: (Int, Int) = (width, height),
) -> BrowserTab {
  tab = open_blank_tab()
  tab.add_gpu()
  tab.resize(window.0, window.1)
  tab.set_frame_rate(5)
  tab.visit(address)
  tab.set_gpu_drawing(false)
  tab
}

pub fn draw_frame(tab: BrowserTab) {
  tab.set_gpu_drawing(true)
  wait(200ms)
  tab.set_gpu_drawing(false)
}

pub fn line_named(name: Str) -> Size {
  plan = Town(seed).layout
  List.filled_by(plan.spans.size, line => words.line_name(plan, line)).find(name)
    else panic("the town has that line")
}

pub fn camera() -> Camera { Camera(vec2(width, height)) }

fn pixel_of(at: Vec2) -> (F64, F64) {
  pixel = camera().to_window(at)
  (F64(pixel.x), F64(pixel.y))
}

pub fn color_of(tab: BrowserTab, at: Vec2) -> TestColor {
  (x, y) = pixel_of(at)
  tab.color_at(css("canvas"), x, y)
}

pub fn brightness(color: TestColor) -> Int { color.r + color.g + color.b }

fn mean_color(tab: BrowserTab, places: [Vec2]) -> TestColor {
  colors = places[..min(places.size, 12)].map(at => color_of(tab, at))
  TestColor {
    r: colors.sum(color => color.r) / colors.size,
    g: colors.sum(color => color.g) / colors.size,
    b: colors.sum(color => color.b) / colors.size,
  }
}

// A window is smaller than a pixel here, so these two average over some of a site's buildings, and
// over some of its street lamps.
pub fn window_color(tab: BrowserTab, town: Town, site: Size) -> TestColor {
  homes = town.buildings.filter(building => building.site == site and building.floors > 1)
  mean_color(tab, homes.map(building => building.at + vec2(0, 1)))
}

pub fn lamp_color(tab: BrowserTab, town: Town, site: Size) -> TestColor {
  lanes = town.streets.filter(street => street.site == site and not street.is_avenue())
  mean_color(tab, lanes.map(lane => lane.from.mix(lane.to, 0.5)))
}

// The position in the list of the place that's brightest.
pub fn brightest(tab: BrowserTab, places: [Vec2]) -> Int {
  levels = places.map(at => brightness(color_of(tab, at)))
  levels.find(levels.max() else 0) else panic("there's at least one place")
}

pub fn point_at(tab: BrowserTab, at: Vec2) {
  (x, y) = pixel_of(at)
  tab.point_at(css("canvas"), x, y)
}

pub fn tap(tab: BrowserTab, at: Vec2) {
  point_at(tab, at)
  tab.pointer_down()
  tab.pointer_up()
}

// The color of the ring on one of the large badges.
pub fn badge_color(tab: BrowserTab, switch: Vec2) -> TestColor {
  places = List.filled_by(5, k => switch + vec2(3, -11.5 - F32(k)))
  color_of(tab, places[brightest(tab, places)])
}

pub fn is_inside(box: BoundingBox, outer: BoundingBox) -> Bool {
  outer.x <= box.x
    and box.x + box.width <= outer.x + outer.width
    and outer.y <= box.y
    and box.y + box.height <= outer.y + outer.height
}

pub fn is_in_window(tab: BrowserTab, box: BoundingBox) -> Bool {
  is_inside(box, tab.bounding_box(css("canvas")))
}
