// Which notices the page shows, and when. Times are since the night began.
import test_tabs { BrowserTab, css, wait }
import ./viewer { middle, ring_of }
import ./world { World }

with test_tabs

const hospital_low = "The hospital is down to 15 minutes of fuel."
const hospital_empty = "The hospital has run out of fuel."
const waterworks_low = "The waterworks is down to 15 minutes of fuel."
const waterworks_empty = "The waterworks has run out of fuel."
const care_home_low = "The care home is down to 15 minutes of fuel."
const gust = "A gust has brought down the line from Alder Row to Holly Mount."
const refusal = "The switch won’t close. A crew is working on this line."

fn open_town() -> BrowserTab { viewer.open_town(window: (1280, 720)) }

// The oldest is first.
fn showing(tab: BrowserTab) -> List<Text> { tab.texts(css(".toast > span")).reversed() }

fn point_at_snow(tab: BrowserTab) { tab.point_at(css("canvas"), 20, 300) }

// A crew is on it as the night begins, so it refuses.
fn click_railyard_breaker(tab: BrowserTab) {
  twin = World(viewer.seed)
  breaker = twin.statuses.find_where(status => status is :mending(_)) else panic("it's in repair")
  pixel = middle(ring_of(tab, twin, breaker))
  tab.point_at(css("canvas"), F64(pixel.x), F64(pixel.y))
  tab.pointer_down()
  tab.pointer_up()
}

test "a mouse that's left where it dismissed a notice holds back no warning" {
  set_time_limit(8m)
  tab = open_town()
  tab.press("escape")
  wait(23s)
  expect showing(tab) == [hospital_low]
  tab.click(css(".toast-dismiss"))
  expect showing(tab) == []

  wait(16s)
  expect showing(tab).has(waterworks_low)
  wait(7s)
  expect showing(tab).has(waterworks_empty)
  wait(4s)
  point_at_snow(tab)
  wait(4s)
  expect showing(tab) == [care_home_low]
}

test "a mouse that rests near the top of the window holds back no warning" {
  set_time_limit(8m)
  tab = open_town()
  tab.point_at(css("canvas"), 640, 30)
  wait(31s)
  expect showing(tab) == [hospital_empty, gust]
  wait(8s)
  expect showing(tab).has(waterworks_low)
}

test "a focus that's left on a notice holds back no warning" {
  set_time_limit(8m)
  tab = open_town()
  tab.press("escape")
  wait(31s)
  tab.focus(css(".toast:first-child .toast-dismiss"))
  wait(8s)
  expect showing(tab).has(waterworks_low)
  wait(7s)
  expect showing(tab).has(waterworks_empty)

  // The keys still work, though the notice that had the focus has gone.
  tab.press("a")
  expect tab.is_checked("Let the helper work")
}

test "a notice that's waiting cuts no other's time short" {
  set_time_limit(8m)
  tab = open_town()
  tab.press("escape")
  wait(31s)
  click_railyard_breaker(tab)
  wait(2900ms)
  expect showing(tab) == [hospital_empty, gust]
  wait(1300ms)
  expect showing(tab) == [refusal]
}
