// What the page points to can be seen, and a tap on it reaches it.
import shading { Vec2, vec2 }
import test_tabs { BrowserTab, css, wait }
import ./facilities { Kind }
import ./known_town { follow_advice }
import ./viewer {
  aimed_at, helpers_ring, homes_lit, is_in_the_clear, middle, open_town, panel_boxes, touch_map,
  wait_with,
}
import ./world { World }

with test_tabs

test "on a small phone held sideways, the helper's first switch can be seen and tapped" {
  set_time_limit(8m)
  tab = open_town(address: "/?town=2", window: (640, 360))
  wait(2s)
  ring = helpers_ring(tab, World(2))
  expect tab.has_text(css(".hint"), "Coopers Yard") and is_in_the_clear(tab, ring)
  touch_map(tab, middle(ring))
  expect homes_lit(tab) == "855" and tab.count(css(".facility[aria-pressed=true]")) == 0
}

test "on a phone held sideways, the view follows the helper out from under the list" {
  set_time_limit(8m)
  tab = open_town(window: (667, 375))
  var twin = World(1)
  for _ in 0..3 {
    tab.tap("Close it")
    follow_advice(edit twin)
    wait_with(edit twin, 1)
  }

  ring = helpers_ring(tab, twin)
  expect homes_lit(tab) == "1,415" and tab.has_text(css(".hint"), "Drovers Way")
  expect is_in_the_clear(tab, ring)
  touch_map(tab, middle(ring))
  expect homes_lit(tab) == "1,545"
}

test "on a small phone held sideways, aiming brings a sign out from under the list" {
  set_time_limit(8m)
  tab = open_town(address: "/?town=8", window: (640, 360))
  wait(1s)
  tab.tap(css(".facility[data-kind=waterworks]", showing: "Birch End"))
  wait(1s)
  expect is_in_the_clear(tab, tab.bounding_box(css(".map-sign [data-kind=waterworks]")))
}

test "on a phone, tapping a place brings its sign into view, where it stays clear of the panels" {
  set_time_limit(8m)
  tab = open_town()
  tab.resize(390, 800)
  wait(2s)
  expect tab.bounding_box(css(".map-sign [data-kind=hospital]")).x < -50
  for kind in Kind.all {
    entry = css(".facility[data-kind={kind.name}]")
    expect not tab.overflows_horizontally(entry) and tab.bounding_box(entry).height >= 44
    tab.click(entry)
    wait(2s)
    expect aimed_at(tab) == [kind.title]

    sign = tab.bounding_box(css(".map-sign [data-kind={kind.name}]"))
    expect 0 < sign.x < 390 - sign.width and 0 < sign.y < 800 - sign.height
    expect not panel_boxes(tab).any(panel => panel.overlaps(sign))
  }
}

const windows: List<(Int, Int)> = [
  (360, 640),
  (640, 360),
  (667, 375),
  (844, 390),
  (768, 1024),
  (1280, 720),
]

// test/tours.mjs does the same for the signs and the arrows' choice.
test "the helper's ring ends up in the clear, move after move, as warnings come and go" {
  set_time_limit(8m)
  town = each(0..windows.size)
  tab = open_town(address: "/?town={town}", window: windows[town])
  var twin = World(u32(town))
  tab.press("x")
  wait_with(edit twin, 21)
  var notices = 0
  while twin.night.advice.line() is not none and twin.time < 36 {
    wait_with(edit twin, 2)
    expect is_in_the_clear(tab, helpers_ring(tab, twin))
    notices += tab.count(css(".toast"))
    tab.press("d")
    follow_advice(edit twin)
  }

  expect notices > 0
}

// ## What the view follows

fn open_phone() -> BrowserTab { open_town(window: (390, 800), is_phone: true) }

fn signs_at(tab: BrowserTab) -> List<Vec2> { tab.bounding_boxes(css(".map-sign")).map(middle) }

// How many pixels the map has moved since the places' signs were there.
fn moved_from(tab: BrowserTab, before: [Vec2]) -> F32 {
  now = signs_at(tab)
  List.filled_by(before.size, at => (now[at] - before[at]).length()).max()
    else panic("there are three signs")
}

test "a tap on a switch stops the view following the helper, until its button is tapped" {
  set_time_limit(8m)
  tab = open_phone()
  wait(3s)
  touch_map(tab, vec2(292, 331))
  before = signs_at(tab)
  expect homes_lit(tab) == "1,092" and tab.has_text(css(".hint"), "Oak Hollow")
  wait(3s)
  expect moved_from(tab, before) == 0

  tab.tap("Close it")
  expect homes_lit(tab) == "1,235" and tab.has_text(css(".hint"), "Cherry Walk")
  wait(3s)
  expect moved_from(tab, before) > 50
}

test "the view stays on an aimed place while the helper works, and follows it once the aim ends" {
  set_time_limit(8m)
  tab = open_phone()
  tab.press("a")
  tab.press("3")
  wait(400ms)
  before = signs_at(tab)
  expect is_in_the_clear(tab, tab.bounding_box(css(".map-sign [data-kind=care_home]")))
  wait(3600ms)
  expect homes_lit(tab) == "1,110" and moved_from(tab, before) == 0

  tab.press("3")
  expect tab.count(css(".facility[aria-pressed=true]")) == 0
  wait(3s)
  expect moved_from(tab, before) > 50
}

test "a switch that the arrows chose stays in the clear when the phone is turned" {
  set_time_limit(8m)
  tab = open_phone()
  wait(3s)
  tab.press("up")
  tab.resize(800, 390)
  wait(1s)
  expect tab.texts(css(".switch-card b")) == ["Close to light 196 homes"]
  expect is_in_the_clear(tab, tab.bounding_box(css(".chosen")))
}

test "the keys zoom in and out around the chosen switch" {
  set_time_limit(8m)
  tab = open_town(window: (1280, 720))
  wait(400ms)
  tab.press("up")
  (before, chosen) = (signs_at(tab), middle(tab.bounding_box(css(".chosen"))))
  tab.press("=")
  wait(400ms)
  zoomed = signs_at(tab)
  expect ((zoomed[1] - zoomed[0]) - (before[1] - before[0]) * 1.5).length() < 0.1
  expect (middle(tab.bounding_box(css(".chosen"))) - chosen).length() < 0.1

  tab.press("-")
  wait(400ms)
  expect moved_from(tab, before) < 0.1
}
