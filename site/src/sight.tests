// What the page points to can be seen, and a tap on it reaches it.
import test_tabs { BrowserTab, css, wait }
import ./viewer {
  follow_advice, helpers_ring, is_in_the_clear, middle, open_town, touch_map, wait_with,
}
import ./world { World }

with test_tabs

fn homes_lit(tab: BrowserTab) -> Text { tab.texts(css(".count strong")).join("") }

test "on a small phone held sideways, the helper's first switch can be seen and tapped" {
  set_time_limit(8m)
  tab = open_town(address: "/?town=2", window: (640, 360))
  wait(2s)
  ring = helpers_ring(tab, World(2))
  expect tab.has_text(css(".hint"), "Coopers Yard") and is_in_the_clear(tab, ring)
  touch_map(tab, middle(ring))
  expect homes_lit(tab) == "855" and tab.count(css(".facility[aria-pressed=true]")) == 0
}

test "on a phone held sideways, the view follows the helper out from under the list" {
  set_time_limit(8m)
  tab = open_town(window: (667, 375))
  var twin = World(1)
  for _ in 0..3 {
    tab.tap("Close it")
    follow_advice(edit twin)
    wait_with(edit twin, 1)
  }

  ring = helpers_ring(tab, twin)
  expect homes_lit(tab) == "1,415" and tab.has_text(css(".hint"), "Drovers Way")
  expect is_in_the_clear(tab, ring)
  touch_map(tab, middle(ring))
  expect homes_lit(tab) == "1,545"
}

test "on a small phone held sideways, aiming brings a sign out from under the list" {
  set_time_limit(8m)
  tab = open_town(address: "/?town=8", window: (640, 360))
  wait(1s)
  tab.tap(css(".facility[data-kind=waterworks]", showing: "Birch End"))
  wait(1s)
  expect is_in_the_clear(tab, tab.bounding_box(css(".map-sign [data-kind=waterworks]")))
}

const windows: List<(Int, Int)> = [
  (360, 640),
  (640, 360),
  (667, 375),
  (844, 390),
  (768, 1024),
  (1280, 720),
]

// test/windows_and_fonts.mjs does the same for the signs and the arrows' choice.
test "the helper's ring ends up in the clear, move after move" {
  set_time_limit(8m)
  town = each(0..windows.size)
  tab = open_town(address: "/?town={town}", window: windows[town])
  var twin = World(u32(town))
  while twin.night.advice is :close(_) and twin.time < 16 {
    wait_with(edit twin, 2)
    expect is_in_the_clear(tab, helpers_ring(tab, twin))
    tab.press("d")
    follow_advice(edit twin)
  }
}
