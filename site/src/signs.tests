import random
import shading { vec2 }
import test_tabs { BrowserTab, becomes_true, css, wait }
import extra/gestures { Motion }
import ./known_town
import ./town { Town }
import ./viewer { aimed_at, draw_frame, open_town, point_at, tap, window_color }

with test_tabs

fn states(tab: BrowserTab) -> List<Text> { tab.texts(css(".facility .state")) }

test "the list gives each place's neighborhood, its state, and its fuel or time without power" {
  set_time_limit(8m)
  tab = open_town()
  expect tab.texts(css(".facility .where"))
    == ["Hospital Fennel Court", "Waterworks School Lane", "Care home Glebe Road"]
  expect states(tab) == [
    "On generator 60 min of fuel",
    "On generator 90 min of fuel",
    "On generator 120 min of fuel",
  ]

  tab.press("a")
  wait(40s)
  expect states(tab)
    == ["Without power for 20 min", "On generator 10 min of fuel", "On the grid 53 min of fuel"]
}

fn on_map(kind: Kind) -> Text { css(".map-sign [data-kind={kind.name}]") }

test "each place's sign stands in its neighborhood, and shows where its power comes from" {
  set_time_limit(8m)
  (tab, plan) = (open_town(), Town(known_town.seed).layout)
  tab.press("a")
  viewer.hold_view(tab)
  wait(40s)
  for (kind, name, supply) in [
    (Kind.hospital, "Fennel Court", "without_power"),
    (Kind.waterworks, "School Lane", "on_generator"),
    (Kind.care_home, "Glebe Road", "on_grid"),
  ] {
    site = plan.sites.first_where(other => other.name == name) else panic("it's in town")
    (box, pixel) = (tab.bounding_box(on_map(kind)), viewer.camera().to_window(site.at))
    expect (vec2(F32(box.x + box.width / 2), F32(box.y + box.height / 2)) - pixel).length() < 1
    expect 20 < box.width < 26 and tab.attribute(on_map(kind), "data-supply") == supply
  }
}

type Side = Int where 320 <= it <= 4000

test "a sign hides no switch, in any window and at any zoom" (
  seed: u32,
  width: Side,
  height: Side,
  zoom: u8,
) {
  var rng = random.new(seed), lens = Camera(vec2(F32(width), F32(height)))
  lens.follow(Motion { x: 0, y: 0, scale: F64(zoom) / 32 })
  plan = Layout(edit rng)
  radius = (Mark.all.map(mark => mark.radius).max() else 0) * lens.symbol_size() * lens.scale
  for site, center in plan.sites {
    if not layout.is_neighborhood(site) { continue }
    side = side_at(site, plan, lens)
    expect side > 4
    for span in plan.spans {
      offset = (lens.to_window(span.switch) - lens.to_window(center.at)).abs()
      expect (offset - side / 2).max(vec2(0, 0)).length() > radius
    }
  }
}

test "a key aims at one place alone, and again ends the aim, with the helper still at work" {
  set_time_limit(8m)
  tab = open_town()
  tab.press("a")
  for (key, title) in [("1", "Hospital"), ("3", "Care home"), ("2", "Waterworks")] {
    tab.press(key)
    expect aimed_at(tab) == [title]
    expect tab.has_text(css(".hint"), "Aiming for the {title.lower_ascii()}.")
  }

  tab.press("2")
  expect aimed_at(tab) == [] and tab.is_checked("Let the helper work")
  expect tab.texts(css(".hint"))
    == ["The switch into Weavers Court would safely relight 196 homes."]
}

test "an aim ends when the place is lit, and is a move, so N asks and the result compares" {
  set_time_limit(8m)
  tab = open_town()
  tab.press("a")
  tab.press("1")
  wait(6s)
  tab.press("1")
  expect aimed_at(tab) == [] and states(tab)[0] == "On the grid 49 min of fuel"
  expect tab.texts(css(".count")) == ["1,456 of 5,602 homes lit"]

  tab.press("n")
  tab.click("Keep playing")
  wait(114s)
  expect tab.has_text(
    css(".finale"),
    "The helper alone left the hospital without power for 2 h 27 min",
  )
}

test "opening a place's switch restarts its generator, which lights no window and rests in the help" {
  set_time_limit(8m)
  (tab, town) = (open_town(address: "/?town=12"), Town(12))
  plan = town.layout
  market_end = plan.sites.find_where(site => site.name == "Market End") else panic("it's in town")
  feed = plan.spans.first_where(
    span => span.ends.has(market_end)
      and plan.sites[span.ends.opposite(market_end)].name == "Clover Bank"
  ) else panic("they're neighbors")
  tab.press("a")
  tab.press("1")
  expect becomes_true(2s, () => aimed_at(tab) == [])
  tab.press("a")
  wait(10s)
  expect states(tab)[0] == "On the grid 58 min of fuel"

  point_at(tab, feed.switch)
  expect tab.texts(css(".switch-card b")) == ["Open to drop 149 homes and the hospital"]
  tap(tab, feed.switch)
  point_at(tab, vec2(-850, 0))
  wait(9800ms)
  draw_frame(tab)
  expect states(tab)[0] == "On generator 38 min of fuel"
  expect tab.attribute(on_map(:hospital), "data-supply") == "on_generator"
  expect window_color(tab, town, market_end).r < 60

  tab.press("?")
  wait(10s)
  tab.click("Back to the town")
  expect states(tab)[0] == "On generator 38 min of fuel"
}
