// The preview of a switch, as the page shows it. test/previews.mjs tries where every one goes.
import shading { vec2 }
import test_tabs { BrowserTab, css, wait }
import ./known_town { line_named }
import ./viewer {
  click_here, color_of, draw_frame, homes_lit, is_in_the_clear, middle, open_town, point_at,
  point_at_pixel, ring_of, touch_map,
}
import ./world { World }

with test_tabs

fn card_says(tab: BrowserTab) -> List<Text> { tab.texts(css(".switch-card b, .switch-card p")) }

test "resting on a switch tells what it would do, and traces the path in green" {
  set_time_limit(8m)
  (tab, twin) = (open_town(), World(known_town.seed))
  line = twin.night.advice.line() else panic("a night begins with a suggestion")
  span = twin.town.layout.spans[line]
  wait(400ms)
  point_at(tab, span.switch)
  expect tab.texts(css(".switch-card b")) == ["Close to light 196 homes"]
  draw_frame(tab)
  band = color_of(tab, span.switch.mix(span.to, 0.75))
  expect band.g > band.r + 60 and band.g > band.b + 30

  point_at(tab, vec2(-850, 0))
  expect tab.count(css(".switch-card")) == 0
}

test "a preview explains a fallen line and a dark switch, and follows a click on that switch" {
  set_time_limit(8m)
  tab = open_town(window: (1280, 720))
  wait(400ms)
  point_at_pixel(tab, vec2(323, 279))
  expect card_says(tab) == ["Cut this line", "It’s down, and nothing joined to it can be lit."]
  point_at_pixel(tab, vec2(824, 371))
  expect card_says(tab) == ["No power yet", "Close it now, and both sides will wake together."]

  click_here(tab)
  point_at_pixel(tab, vec2(825, 371))
  expect card_says(tab) == ["Open", "These streets will wake together unless you do."]
  expect homes_lit(tab) == "896"
}

test "a switch that has refused a finger shows why until the next touch, and outlasts its notice" {
  set_time_limit(8m)
  tab = open_town(window: (1280, 720), is_phone: true)
  wait(400ms)
  touch_map(tab, vec2(355, 233))
  expect tab.count(css(".toast")) == 1

  wait(6s)
  expect tab.count(css(".toast")) == 0
  expect card_says(tab) == ["It won’t close", "It would energize a damaged line. Cut that first."]
  touch_map(tab, vec2(20, 300))
  expect card_says(tab) == []
}

test "the preview of a switch just below the title can be read" {
  set_time_limit(8m)
  (tab, twin) = (open_town(address: "/?town=2", window: (1280, 720)), World(2))
  wait(400ms)
  line = line_named("the line from Lantern Hill to Juniper", town: 2)
  switch = middle(ring_of(tab, twin, line))
  point_at_pixel(tab, switch)
  expect card_says(tab) == ["Open", "These streets will wake together unless you do."]
  card = tab.bounding_box(css(".switch-card"))
  expect is_in_the_clear(tab, card) and not card.overlaps(tab.bounding_box(css(".chosen")))
}

test "a tap on a preview that lies over the list only puts it away" {
  set_time_limit(8m)
  tab = open_town(address: "/?town=2", window: (640, 360), is_phone: true)
  wait(2s)
  tab.press("up")
  expect tab.bounding_box(css(".switch-card")).overlaps(tab.bounding_box(css(".facilities")))
  tab.tap(css(".switch-card"))
  expect tab.count(css(".switch-card, .facility[aria-pressed=true]")) == 0
    and homes_lit(tab) == "675"
}
