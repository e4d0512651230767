// Which notices the page shows, when and where. Times are since the night began.
import random
import shading { vec2 }
import test_tabs { BrowserTab, becomes_true, css, wait }
import ./grid { Refusal }
import ./known_town
import ./viewer {
  at_first, click_here, click_map, helpers_ring, homes_lit, is_in_the_clear, is_in_window, middle,
  open_town, point_at_pixel, ring_of, tap, touch_map,
}
import ./world { World }

with test_tabs

const handover = "The helper has set to work. Tap any switch to take over."
const hospital_low = "The hospital is down to 15 minutes of fuel."
const hospital_empty = "The hospital has run out of fuel."
const waterworks_low = "The waterworks is down to 15 minutes of fuel."
const waterworks_empty = "The waterworks has run out of fuel."
const care_home_low = "The care home is down to 15 minutes of fuel."
const gust = "A gust has brought down the line from Alder Row to Holly Mount."
const crew_refusal = "The switch won’t close. A crew is working on this line."
const fault_refusal = "The switch won’t close. It would energize a damaged line. Cut that first."

fn open_laptop() -> BrowserTab { open_town(window: (1280, 720)) }

// The oldest is first.
fn showing(tab: BrowserTab) -> List<Text> { tab.texts(css(".toast > span")).reversed() }

fn point_at_snow(tab: BrowserTab) { tab.point_at(css("canvas"), 20, 300) }

// A crew is on it as the night begins, so it refuses.
fn click_railyard_breaker(tab: BrowserTab) {
  twin = World(known_town.seed)
  breaker = twin.statuses.find_where(status => status is :mending(_)) else panic("it's in repair")
  click_map(tab, middle(ring_of(tab, twin, breaker)))
}

// In town 2, it's just east of Millrace substation.
fn refusing_switch(twin: World) -> Size {
  plan = twin.town.layout
  millrace =
    plan.sites.first_where(site => site.name == "Millrace substation") else panic("it's there")
  line = plan.switch_near(millrace.at + vec2(74, 0), 40) else panic("a line leads east")
  expect twin.statuses[line] == :refuses(:energizes_fault)
  line
}

// ## What there are notices of

test "there's one warning when a tank falls to 15 minutes, and one when it's empty" {
  set_time_limit(8m)
  tab = open_town()
  tab.press("a")
  hospital = css(".facility[data-kind=hospital] .state")
  wait(22s)
  for (warning, state) in [
    (hospital_low, "On generator 15 min of fuel"),
    (hospital_empty, "Without power"),
  ] {
    expect tab.count(css(".toast", showing: "fuel")) == 0 and not tab.has_text(hospital, state)
    expect becomes_true(2s, () => tab.has_text(hospital, state))
    expect tab.has_text(css(".toast"), warning)
    wait(3s)
    expect tab.count(css(".toast", showing: "fuel")) == 1
    wait(4s)
  }
}

test "a switch that refuses says why, and lights nobody" {
  set_time_limit(8m)
  (tab, twin) = (open_town(), World(known_town.seed))
  wait(400ms)
  for (reason, text) in [
    (Refusal.makes_loop, "form a loop"),
    (Refusal.energizes_fault, "energize a damaged line"),
  ] {
    line = twin.statuses.find(:refuses(reason)) else panic("this town has one")
    tap(tab, twin.town.layout.spans[line].switch)
    expect tab.has_text(css(".toast"), text)
  }

  expect tab.texts(css(".count")) == at_first
}

test "a refusal's notice replaces no warning, and both wait while the help is open" {
  set_time_limit(8m)
  (tab, twin) = (open_town(address: "/?town=2"), World(2))
  tab.press("x")
  wait(23s)
  for _ in 0..3 {
    touch_map(tab, middle(ring_of(tab, twin, refusing_switch(twin))))
  }

  expect tab.texts(css(".toast > span")) == [fault_refusal, hospital_low]

  tab.press("?")
  wait(6s)
  expect tab.count(css(".toast")) == 0
  tab.press("escape")
  expect tab.texts(css(".toast > span")) == [fault_refusal, hospital_low]

  tab.click(css(".toast:first-child .toast-dismiss"))
  expect tab.texts(css(".toast > span")) == [hospital_low]
  point_at_snow(tab)
  wait(4400ms)
  expect tab.count(css(".toast")) == 0
}

test "a gust that takes the helper's switch has a notice, but the helper's new choice has none" {
  set_time_limit(8m)
  tab = open_town(address: "/?town=5")
  tab.press("escape")
  expect tab.has_text(css(".hint"), "Hatters Row")
  expect becomes_true(40s, () => not tab.has_text(css(".hint"), "Hatters Row"))
  expect tab.has_text(css(".hint"), "Vine Street")

  var seen = Set<Text>()
  for _ in 0..8 {
    wait(1s)
    for text in showing(tab) { _ = seen.add(text) }
  }

  expect seen.count(text => text.starts_with("A gust")) == 1
  expect seen.all(text => text.starts_with("A gust") or text.contains("fuel"))
}

// ## Taking turns

test "a mouse that's left where it dismissed a notice holds back no warning" {
  set_time_limit(8m)
  tab = open_laptop()
  tab.press("escape")
  wait(23s)
  expect showing(tab) == [hospital_low]
  tab.click(css(".toast-dismiss"))
  expect showing(tab) == []

  wait(16s)
  expect showing(tab).has(waterworks_low)
  wait(7s)
  expect showing(tab).has(waterworks_empty)
  wait(4s)
  point_at_snow(tab)
  wait(4s)
  expect showing(tab) == [care_home_low]
}

test "a mouse that rests near the top of the window holds back no warning" {
  set_time_limit(8m)
  tab = open_laptop()
  tab.point_at(css("canvas"), 640, 30)
  wait(31s)
  expect showing(tab) == [hospital_empty, gust]
  wait(8s)
  expect showing(tab).has(waterworks_low)
}

test "a focus that's left on a notice holds back no warning" {
  set_time_limit(8m)
  tab = open_laptop()
  tab.press("escape")
  wait(31s)
  tab.focus(css(".toast:first-child .toast-dismiss"))
  wait(8s)
  expect showing(tab).has(waterworks_low)
  wait(7s)
  expect showing(tab).has(waterworks_empty)

  // The keys still work, though the notice that had the focus has gone.
  tab.press("a")
  expect tab.is_checked("Let the helper work")
}

test "a notice that's waiting cuts no other's time short" {
  set_time_limit(8m)
  tab = open_laptop()
  tab.press("escape")
  wait(31s)
  click_railyard_breaker(tab)
  wait(2900ms)
  expect showing(tab) == [hospital_empty, gust]
  wait(1300ms)
  expect showing(tab) == [crew_refusal]
}

test "dismissing a notice lets the next one in at once, with its whole time" {
  set_time_limit(8m)
  tab = open_laptop()
  tab.press("escape")
  wait(31s)
  click_railyard_breaker(tab)
  tab.click(css(".toast:first-child .toast-dismiss"))
  expect showing(tab) == [hospital_empty, crew_refusal]
  wait(3500ms)
  expect showing(tab) == [crew_refusal]
  wait(1s)
  expect showing(tab) == []
}

type Fidget = mouse_on_words | mouse_on_button | focus_on_button | mouse_on_snow

// None of these counts as a touch, or dismisses anything.
fn fidget(tab: BrowserTab, how: Fidget, notice: Str) {
  button = css(".toast:{notice} .toast-dismiss")
  match how {
    :mouse_on_words => tab.hover(css(".toast:{notice} > span"))
    :mouse_on_button => tab.hover(button)
    :focus_on_button => tab.focus(button)
    :mouse_on_snow => point_at_snow(tab)
  }
}

// The milliseconds between which each notice shows, if the only move is a refused one at 29
// seconds. The gust comes just after 30, and waits for the refusal to have had its time.
const turns: List<(Int, Text, Int)> = [
  (12_000, handover, 17_000),
  (22_500, hospital_low, 26_500),
  (29_000, crew_refusal, 33_000),
  (30_000, hospital_empty, 34_000),
  (33_000, gust, 37_000),
  (37_500, waterworks_low, 41_500),
]

test "each notice comes and goes at its own time, wherever the mouse and the focus wander" {
  set_time_limit(8m)
  var dice = random.new(each(1, 2, 3))
  tab = open_laptop()
  for start in 0..42_000 by 500 {
    if start == 29_000 { click_railyard_breaker(tab) }
    wait(300ms)
    due = turns.filter(((from, _, to)) => from < start + 300 < to).map(turn => turn.1)
    expect showing(tab) == due
    if not due.is_empty() and dice.below(2) == 0 {
      how = Fidget.all[dice.below(Fidget.all.size)]
      fidget(tab, how, if dice.below(2) == 0 { "first-child" } else { "last-child" })
    }

    wait(200ms)
  }
}

// ## A new night

const gust_after_a_move = "A gust has brought down the line from Wren Park to Alder Row."

// Makes one move, and lets the hospital run dry.
fn open_lost_night() -> BrowserTab {
  tab = open_laptop()
  tab.press("d")
  wait(31s)
  expect showing(tab) == [hospital_empty, gust_after_a_move]
  tab
}

test "a night that's started over has no notice until its own first warning" {
  set_time_limit(8m)
  tab = open_lost_night()
  tab.press("r")
  wait(5s)
  tab.click("Start over")
  expect homes_lit(tab) == "896" and showing(tab) == []
  for _ in 0..22 {
    wait(1s)
    expect showing(tab) == []
  }

  wait(1s)
  expect showing(tab) == [hospital_low]
}

test "a new town begins with no notice, however long the question was open" {
  set_time_limit(8m)
  tab = open_lost_night()
  tab.press("n")
  wait(20s)
  tab.click("Leave this town")
  expect tab.texts(css(".town")) != ["Town 1"] and showing(tab) == []
}

test "the helper's notice doesn't outlast its night" {
  set_time_limit(8m)
  tab = open_laptop()
  wait(12500ms)
  expect showing(tab) == [handover]
  tab.press("r")
  expect tab.count(css("dialog")) == 0 and not tab.is_checked("Let the helper work")
  expect showing(tab) == []
}

test "notices come back if the night goes on after the question" {
  set_time_limit(8m)
  tab = open_lost_night()
  tab.press("r")
  wait(5s)
  tab.click("Keep playing")
  expect homes_lit(tab) == "768" and showing(tab) == [hospital_empty, gust_after_a_move]
  wait(3900ms)
  expect showing(tab) == [hospital_empty, gust_after_a_move]
  wait(200ms)
  expect showing(tab) == []
}

// The result's buttons and the encore begin a night by the same function, whose claim covers them.
test "whichever key or button begins a night, no notice that was showing or waiting turns up in it" {
  set_time_limit(8m)
  (way, has_moved) = (each("r", "n", "New town"), each(false, true))
  tab = open_laptop()
  tab.press("escape")
  wait(31s)

  // That's a move, so the page will ask, and its notice has to wait behind the other two.
  if has_moved { click_railyard_breaker(tab) }
  expect showing(tab) == [hospital_empty, gust]
  if way.size == 1 { tab.press(way) } else { tab.click(way) }
  if has_moved {
    tab.click(if way == "r" { "Start over" } else { "Leave this town" })
  }

  for _ in 0..5 {
    expect showing(tab) == []
    wait(1s)
  }
}

// ## A hidden tab

test "notices wait while the tab is hidden, as the night does, whether they were showing or not" {
  set_time_limit(8m)
  tab = open_laptop()
  tab.press("escape")
  wait(29s)
  click_railyard_breaker(tab)
  wait(2s)
  expect showing(tab) == [crew_refusal, hospital_empty]

  tab.hide()
  wait(20s)
  tab.show()
  wait(3900ms)
  expect showing(tab) == [crew_refusal, hospital_empty]
  wait(200ms)
  expect showing(tab) == [gust]
}

// ## Their room

test "on an upright phone, a warning neither hides the helper's switch nor moves it" {
  set_time_limit(8m)
  tab = open_town(address: "/?town=2", window: (390, 664))
  touch_map(tab, vec2(300, 70))
  wait(22s)
  before = helpers_ring(tab, World(2))
  expect tab.count(css(".toast")) == 0

  wait(1s)
  ring = helpers_ring(tab, World(2))
  expect tab.is_visible(hospital_low) and homes_lit(tab) == "675"
  expect is_in_the_clear(tab, ring) and (middle(ring) - middle(before)).length() < 0.1
  touch_map(tab, middle(ring))
  expect homes_lit(tab) == "855"
}

test "the notice that says to tap any switch leaves the helper's to be tapped" {
  set_time_limit(8m)
  tab = open_town(address: "/?town=2", window: (390, 664))
  wait(12600ms)
  ring = helpers_ring(tab, World(2))
  expect tab.has_text(css(".toast"), "Tap any switch to take over") and is_in_the_clear(tab, ring)
  touch_map(tab, middle(ring))
  expect homes_lit(tab) == "855" and not tab.is_checked("Let the helper work")
}

test "a run of refused clicks leaves its notice in the window, and off the list and the helper" {
  set_time_limit(8m)
  (tab, twin) = (open_town(address: "/?town=2", window: (1280, 720)), World(2))
  wait(400ms)
  switch = middle(ring_of(tab, twin, refusing_switch(twin)))
  point_at_pixel(tab, switch)
  for _ in 0..16 {
    click_here(tab)
    wait(187ms)
  }

  expect tab.is_visible(fault_refusal) and homes_lit(tab) == "675"
  buttons = tab.bounding_boxes(css(".facilities, .helper, .toolbar"))
  for notice in tab.bounding_boxes(css(".toast")) {
    expect is_in_window(tab, notice) and not buttons.any(button => button.overlaps(notice))
  }
}
