// What the page points to can be seen, and a tap on it reaches it.
import test_tabs { BrowserTab, css, wait }
import ./facilities { Kind }
import ./viewer {
  follow_advice, helpers_ring, is_in_the_clear, middle, open_town, touch_map, wait_with,
}
import ./world { World }

with test_tabs

fn homes_lit(tab: BrowserTab) -> Text { tab.texts(css(".count strong")).join("") }

test "on a small phone held sideways, the helper's first switch can be seen and tapped" {
  set_time_limit(8m)
  tab = open_town(address: "/?town=2", window: (640, 360))
  wait(2s)
  ring = helpers_ring(tab, World(2))
  expect tab.has_text(css(".hint"), "Coopers Yard") and is_in_the_clear(tab, ring)
  touch_map(tab, middle(ring))
  expect homes_lit(tab) == "855" and tab.count(css(".facility[aria-pressed=true]")) == 0
}

test "on a phone held sideways, the view follows the helper out from under the list" {
  set_time_limit(8m)
  tab = open_town(window: (667, 375))
  var twin = World(1)
  for _ in 0..3 {
    tab.tap("Close it")
    follow_advice(edit twin)
    wait_with(edit twin, 1)
  }

  ring = helpers_ring(tab, twin)
  expect homes_lit(tab) == "1,415" and tab.has_text(css(".hint"), "Drovers Way")
  expect is_in_the_clear(tab, ring)
  touch_map(tab, middle(ring))
  expect homes_lit(tab) == "1,545"
}

test "on a small phone held sideways, aiming brings a sign out from under the list" {
  set_time_limit(8m)
  tab = open_town(address: "/?town=8", window: (640, 360))
  wait(1s)
  tab.tap(css(".facility[data-kind=waterworks]", showing: "Birch End"))
  wait(1s)
  expect is_in_the_clear(tab, tab.bounding_box(css(".map-sign [data-kind=waterworks]")))
}

const windows: List<(Int, Int)> = [
  (360, 640),
  (640, 360),
  (667, 375),
  (844, 390),
  (768, 1024),
  (1280, 720),
]

test "whatever the page brings into view ends up in the clear" {
  set_time_limit(8m)
  town = each(0..windows.size)
  (width, height) = windows[town]
  tab = open_town(address: "/?town={town}", window: (width, height))
  var twin = World(u32(town)), hidden = List<Text>()
  while twin.night.advice is :close(_) and twin.time < 16 {
    wait_with(edit twin, 2)
    if not is_in_the_clear(tab, helpers_ring(tab, twin)) { hidden.push("a ring") }
    tab.press("d")
    follow_advice(edit twin)
  }

  // A new night has all three places to aim at. Aiming can make the helper's panel taller.
  tab.reload()
  for kind in Kind.all {
    tab.press("{Int(kind) + 1}")
    wait(400ms)
    sign = tab.bounding_box(css(".map-sign [data-kind={kind.name}]"))
    if not is_in_the_clear(tab, sign) { hidden.push("the {kind.noun}") }
  }

  // This goes round the town's edge, through all four corners.
  for (key, presses) in [("left", 8), ("up", 6), ("right", 14), ("down", 8), ("left", 14)] {
    for _ in 0..presses {
      tab.press(key)
      if not is_in_the_clear(tab, tab.bounding_box(css(".chosen"))) { hidden.push("a choice") }
    }
  }

  tab.resize(height, width)
  wait(400ms)
  if not is_in_the_clear(tab, tab.bounding_box(css(".chosen"))) { hidden.push("a turned choice") }
  expect hidden == []
}
