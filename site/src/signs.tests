import shading { vec2 }
import test_tabs { BrowserTab, css, wait }
import ./camera { Camera }
import ./town { Town }
import ./viewer { open_town }

with test_tabs

fn states(tab: BrowserTab) -> List<Text> { tab.texts(css(".facility .state")) }

test "the list gives each place's neighborhood, its state, and its fuel or time without power" {
  set_time_limit(8m)
  tab = open_town()
  expect tab.texts(css(".facility .where"))
    == ["Hospital Fennel Court", "Waterworks School Lane", "Care home Glebe Road"]
  expect states(tab) == [
    "On generator 60 min of fuel",
    "On generator 90 min of fuel",
    "On generator 120 min of fuel",
  ]

  tab.press("a")
  wait(40s)
  expect states(tab)
    == ["Without power for 20 min", "On generator 10 min of fuel", "On the grid 53 min of fuel"]
}

test "the list covers no panel and no switch" {
  set_time_limit(8m)
  (tab, plan) = (open_town(), Town(viewer.seed).layout)
  for (width, height) in [(1366, 650), (1200, 800), (900, 572), (844, 390), (390, 800)] {
    tab.resize(width, height)
    wait(400ms)
    (list, lens) = (tab.bounding_box(css(".facilities")), Camera(vec2(F32(width), F32(height))))
    for name in [".progress", ".toolbar", ".legend", ".helper"] {
      expect not tab.bounding_box(css(name)).overlaps(list)
    }

    for span in plan.spans {
      pixel = lens.to_window(span.switch)
      expect F64(pixel.x) + 8 < list.x or F64(pixel.y) + 8 < list.y
    }
  }
}
