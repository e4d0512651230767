import random
import shading { vec2 }
import test_tabs { BrowserTab, css, wait }
import extra/gestures { Motion }
import ./town { Town }
import ./viewer { open_town }

with test_tabs

fn states(tab: BrowserTab) -> List<Text> { tab.texts(css(".facility .state")) }

test "the list gives each place's neighborhood, its state, and its fuel or time without power" {
  set_time_limit(8m)
  tab = open_town()
  expect tab.texts(css(".facility .where"))
    == ["Hospital Fennel Court", "Waterworks School Lane", "Care home Glebe Road"]
  expect states(tab) == [
    "On generator 60 min of fuel",
    "On generator 90 min of fuel",
    "On generator 120 min of fuel",
  ]

  tab.press("a")
  wait(40s)
  expect states(tab)
    == ["Without power for 20 min", "On generator 10 min of fuel", "On the grid 53 min of fuel"]
}

test "the list covers no panel and no switch" {
  set_time_limit(8m)
  (tab, plan) = (open_town(), Town(viewer.seed).layout)
  for (width, height) in [(1366, 650), (1200, 800), (900, 572), (844, 390), (390, 800)] {
    tab.resize(width, height)
    wait(400ms)
    (list, lens) = (tab.bounding_box(css(".facilities")), Camera(vec2(F32(width), F32(height))))
    for name in [".progress", ".toolbar", ".legend", ".helper"] {
      expect not tab.bounding_box(css(name)).overlaps(list)
    }

    for span in plan.spans {
      pixel = lens.to_window(span.switch)
      expect F64(pixel.x) + 8 < list.x or F64(pixel.y) + 8 < list.y
    }
  }
}

fn on_map(kind: Kind) -> Text { css(".map-sign [data-kind={kind.name}]") }

test "each place's sign stands in its neighborhood, and shows where its power comes from" {
  set_time_limit(8m)
  (tab, plan) = (open_town(), Town(viewer.seed).layout)
  tab.press("a")
  wait(40s)
  for (kind, name, supply) in [
    (Kind.hospital, "Fennel Court", "without_power"),
    (Kind.waterworks, "School Lane", "on_generator"),
    (Kind.care_home, "Glebe Road", "on_grid"),
  ] {
    site = plan.sites.first_where(other => other.name == name) else panic("it's in town")
    (box, pixel) = (tab.bounding_box(on_map(kind)), viewer.camera().to_window(site.at))
    expect (vec2(F32(box.x + box.width / 2), F32(box.y + box.height / 2)) - pixel).length() < 1
    expect 20 < box.width < 26 and tab.attribute(on_map(kind), "data-supply") == supply
  }
}

type Side = Int where 320 <= it <= 4000

test "a sign hides no switch, in any window and at any zoom" (
  seed: u32,
  width: Side,
  height: Side,
  zoom: u8,
) {
  var rng = random.new(seed), lens = Camera(vec2(F32(width), F32(height)))
  lens.follow(Motion { x: 0, y: 0, scale: F64(zoom) / 32 })
  plan = Layout(edit rng)
  radius = (Mark.all.map(mark => mark.radius).max() else 0) * lens.symbol_size() * lens.scale
  for site, center in plan.sites {
    if not layout.is_neighborhood(site) { continue }
    side = side_at(site, plan, lens)
    expect side > 4
    for span in plan.spans {
      offset = (lens.to_window(span.switch) - lens.to_window(center.at)).abs()
      expect (offset - side / 2).max(vec2(0, 0)).length() > radius
    }
  }
}
