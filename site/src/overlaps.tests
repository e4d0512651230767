// The panels cover neither one another nor the switches. test/windows_and_fonts.mjs tries many more
// windows, with large fonts and the longest words.
import shading { vec2 }
import test_tabs { BrowserTab, css, wait }
import ./camera { Camera }
import ./facilities { Kind }
import ./known_town
import ./town { Town }
import ./viewer { aimed_at, is_in_window, open_town, panel_boxes }

with test_tabs

const windows: List<(Int, Int)> = [(1366, 650), (1200, 800), (900, 572), (844, 390), (390, 800)]

fn expect_panels_apart(tab: BrowserTab) {
  boxes = panel_boxes(tab)
  for at, box in boxes {
    expect is_in_window(tab, box) and not boxes[..at].any(other => other.overlaps(box))
  }
}

test "the panels fit each window, and don't cover one another" {
  set_time_limit(8m)
  tab = open_town()
  for (width, height) in windows {
    tab.resize(width, height)
    wait(400ms)
    expect tab.is_visible("Town 1")
    expect_panels_apart(tab)
  }
}

test "the panels stay apart on a phone, whichever place the helper is aimed at" {
  set_time_limit(8m)
  tab = open_town()
  tab.resize(390, 800)
  wait(2s)
  for kind in Kind.all {
    tab.click(css(".facility[data-kind={kind.name}]"))
    wait(2s)
    expect aimed_at(tab) == [kind.title]
    expect_panels_apart(tab)
  }
}

test "the result is taller than the helper's panel, and still covers no other" {
  set_time_limit(8m)
  tab = open_town()

  // An aim is a move, so the result has the comparison too.
  tab.press("a")
  tab.press("1")
  wait(120s)
  expect tab.has_text(css(".finale"), "The helper alone left the hospital without power")
  for (width, height) in [(900, 572), (844, 390), (768, 1024), (390, 800)] {
    tab.resize(width, height)
    expect_panels_apart(tab)
  }
}

test "the list covers no switch" {
  set_time_limit(8m)
  (tab, plan) = (open_town(), Town(known_town.seed).layout)
  for (width, height) in windows {
    tab.resize(width, height)
    wait(400ms)
    (list, lens) = (tab.bounding_box(css(".facilities")), Camera(vec2(F32(width), F32(height))))
    for span in plan.spans {
      pixel = lens.to_window(span.switch)
      expect F64(pixel.x) + 8 < list.x or F64(pixel.y) + 8 < list.y
    }
  }
}

test "the helper's panel covers no switch on a laptop, or on a phone that's on its side" {
  set_time_limit(8m)
  (tab, plan) = (open_town(), Town(known_town.seed).layout)
  for (width, height) in [(1366, 650), (844, 390)] {
    tab.resize(width, height)
    wait(400ms)
    (panel, lens) = (tab.bounding_box(css(".helper")), Camera(vec2(F32(width), F32(height))))
    for span in plan.spans { expect F64(lens.to_window(span.switch).y) + 8 < panel.y }
  }
}
