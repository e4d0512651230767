// What the page's tests share: a small window on one known town, and ways to look at places in it.
import shading { Vec2, vec2 }
import test_tabs { BoundingBox, BrowserTab, TestColor, css, open_blank_tab, wait }
import ./camera { Camera }
import ./known_town { seed }
import ./town { Town }
import ./words
import ./world { World }

const width = 900
const height = 572

// What the title's panel says in that town: as the night begins, after the helper's first move, and
// at the end.
pub const at_first: List<Text> = ["896 of 5,602 homes lit"]
pub const after_one_move: List<Text> = ["1,092 of 5,602 homes lit"]
pub const all_lit: List<Text> = ["5,602 of 5,602 homes lit"]

// The GPU is drawn in software, which is slow, so it draws only when a test wants to look.
pub fn open_town(
  address: Str = "/?town={seed}",
  window: (Int, Int) = (width, height),
  is_phone: Bool = false,
) -> BrowserTab {
  tab = open_blank_tab()
  tab.add_gpu()
  if is_phone { tab.add_touch_screen() }
  tab.resize(window.0, window.1)
  tab.set_frame_rate(5)
  tab.visit(address)
  tab.set_gpu_drawing(false)
  tab
}

pub fn draw_frame(tab: BrowserTab) {
  tab.set_gpu_drawing(true)
  wait(200ms)
  tab.set_gpu_drawing(false)
}

pub fn homes_lit(tab: BrowserTab) -> Text { tab.texts(css(".count strong")).join("") }

pub fn aimed_at(tab: BrowserTab) -> List<Text> { tab.texts(css(".facility[aria-pressed=true] b")) }

// The number in the address, which has to be the one beside the title.
pub fn town_number(tab: BrowserTab) -> Text {
  number = tab.address().strip_prefix("/?town=") else "missing"
  expect tab.texts(css(".town")) == ["Town {number}"]
  number
}

pub fn shows_question(tab: BrowserTab) -> Bool { tab.is_visible("Keep playing") }

pub fn camera() -> Camera { Camera(vec2(width, height)) }

pub fn color_of(tab: BrowserTab, at: Vec2) -> TestColor {
  pixel = camera().to_window(at)
  tab.color_at(css("canvas"), F64(pixel.x), F64(pixel.y))
}

pub fn brightness(color: TestColor) -> Int { color.r + color.g + color.b }

fn mean_color(tab: BrowserTab, places: [Vec2]) -> TestColor {
  colors = places[..min(places.size, 12)].map(at => color_of(tab, at))
  TestColor {
    r: colors.sum(color => color.r) / colors.size,
    g: colors.sum(color => color.g) / colors.size,
    b: colors.sum(color => color.b) / colors.size,
  }
}

// A window is smaller than a pixel here, so these two average over some of a site's buildings, and
// over some of its street lamps.
pub fn window_color(tab: BrowserTab, town: Town, site: Size) -> TestColor {
  homes = town.buildings.filter(building => building.site == site and building.floors > 1)
  mean_color(tab, homes.map(building => building.at + vec2(0, 1)))
}

pub fn lamp_color(tab: BrowserTab, town: Town, site: Size) -> TestColor {
  lanes = town.streets.filter(street => street.site == site and not street.is_avenue())
  mean_color(tab, lanes.map(lane => lane.from.mix(lane.to, 0.5)))
}

// The position in the list of the place that's brightest.
pub fn brightest(tab: BrowserTab, places: [Vec2]) -> Int {
  levels = places.map(at => brightness(color_of(tab, at)))
  levels.find(levels.max() else 0) else panic("there's at least one place")
}

// Clicks wherever the mouse is, whatever is there.
pub fn click_here(tab: BrowserTab) {
  tab.pointer_down()
  tab.pointer_up()
}

pub fn point_at_pixel(tab: BrowserTab, pixel: Vec2) {
  tab.point_at(css("canvas"), F64(pixel.x), F64(pixel.y))
}

pub fn click_map(tab: BrowserTab, pixel: Vec2) {
  point_at_pixel(tab, pixel)
  click_here(tab)
}

// The step fails if anything but the map would take the finger.
pub fn touch_map(tab: BrowserTab, pixel: Vec2) {
  tab.finger_down(css("canvas"), F64(pixel.x), F64(pixel.y))
  tab.finger_up()
}

// These two use the mouse on a place in the town, while the map is where `camera` has it.
pub fn point_at(tab: BrowserTab, at: Vec2) { point_at_pixel(tab, camera().to_window(at)) }

pub fn tap(tab: BrowserTab, at: Vec2) { click_map(tab, camera().to_window(at)) }

// Drags the map out and back, so that it stays where `camera` has it, and doesn't follow the
// helper.
pub fn hold_view(tab: BrowserTab) {
  point_at(tab, vec2(0, 0))
  tab.pointer_down()
  for x in [F32(60), 0] { point_at(tab, vec2(x, 0)) }
  tab.pointer_up()
}

// The color of the ring on one of the large badges.
pub fn badge_color(tab: BrowserTab, switch: Vec2) -> TestColor {
  places = List.filled_by(5, k => switch + vec2(3, -11.5 - F32(k)))
  color_of(tab, places[brightest(tab, places)])
}

pub fn is_inside(box: BoundingBox, outer: BoundingBox) -> Bool {
  outer.x <= box.x
    and box.x + box.width <= outer.x + outer.width
    and outer.y <= box.y
    and box.y + box.height <= outer.y + outer.height
}

pub fn is_in_window(tab: BrowserTab, box: BoundingBox) -> Bool {
  is_inside(box, tab.bounding_box(css("canvas")))
}

pub fn middle(box: BoundingBox) -> Vec2 {
  vec2(F32(box.x + box.width / 2), F32(box.y + box.height / 2))
}

// The box around a switch's ring at its widest, wherever the map has gone. Two of the places' signs
// show where that is. `twin` is the same town as the page's.
pub fn ring_of(tab: BrowserTab, twin: World, line: Size) -> BoundingBox {
  signs = tab.bounding_boxes(css(".map-sign")).map(middle)
  sites = twin.night.facilities.map(facility => twin.town.layout.sites[facility.site].at)
  scale = (signs[1] - signs[0]).length() / (sites[1] - sites[0]).length()
  radius = 33 * scale.pow(0.35)
  corner = signs[0] + (twin.town.layout.spans[line].switch - sites[0]) * scale - radius
  BoundingBox {
    x: F64(corner.x),
    y: F64(corner.y),
    width: F64(radius * 2),
    height: F64(radius * 2),
  }
}

// The ring of the switch that the helper names, which has to be the one that its twin does.
pub fn helpers_ring(tab: BrowserTab, twin: World) -> BoundingBox {
  expect tab.texts(css(".hint")) == [words.helper_says(twin.night, twin.town.layout).text]
  ring_of(tab, twin, twin.night.advice.line() else panic("the helper names a switch"))
}

// Lets the same time pass for the page and its twin.
pub fn wait_with(edit twin: World, seconds: Int) {
  wait(1s * seconds)
  for _ in 0..seconds * 5 { _ = twin.advance(0.2) }
}

// The tests' own list. If it were the page's, a panel that's left out of that would go unnoticed.
const panels = [".progress", ".toolbar", ".legend", ".facilities", ".helper"]

// The step fails if one is missing. The result takes the place of the helper's panel, and its
// class.
pub fn panel_boxes(tab: BrowserTab) -> List<BoundingBox> {
  panels.map(name => tab.bounding_box(css(name)))
}

// Whether it's wholly in the window, with no panel or notice over any of it.
pub fn is_in_the_clear(tab: BrowserTab, box: BoundingBox) -> Bool {
  covers = tab.bounding_boxes(css("{panels.join(", ")}, .toast"))
  is_in_window(tab, box) and not covers.any(cover => cover.overlaps(box))
}

// Things that show someone is there, and aren't moves.
pub type Touch = drag | scroll | tap_on_snow | unused_key | read_help | new_town

pub fn touch(tab: BrowserTab, how: Touch) {
  match how {
    :drag => {
      point_at(tab, vec2(0, 0))
      tab.pointer_down()
      point_at(tab, vec2(100, 40))
      tab.pointer_up()
    }
    :scroll => tab.scroll_by(css("canvas"), 0, -100)
    :tap_on_snow => tap(tab, vec2(-850, -200))
    :unused_key => tab.press("x")
    :read_help => {
      tab.click("How to play")
      tab.click("Back to the town")
    }
    :new_town => tab.click("New town")
  }
}
