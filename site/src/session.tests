// How the player's moves and the helper's work bear on each other.
import test_tabs { css, wait }
import ./known_town { drovers_way, fennel_court, line_named }
import ./town { Town }
import ./viewer {
  Touch, after_one_move, at_first, click_here, helpers_ring, homes_lit, middle, open_town, point_at,
  point_at_pixel, touch,
}
import ./world { World }

with test_tabs

test "a move of the player's stops the helper, and the night can be started over" {
  set_time_limit(8m)
  tab = open_town()
  tab.press("a")
  expect tab.is_checked("Let the helper work")
  tab.press("d")
  wait(15s)
  expect tab.texts(css(".count")) == after_one_move
  tab.press("r")
  tab.click("Start over")
  expect tab.texts(css(".count")) == at_first
}

test "looking around doesn't change the helper's mind, and setting it to work does at once" {
  set_time_limit(8m)
  tab = open_town()
  for _ in 0..3 { tab.press("d") }
  wait(5s)
  expect tab.texts(css(".hint")) == [drovers_way]

  wait(7s)
  point_at(
    tab,
    Town(known_town.seed).layout.spans[
      line_named("the line from Fennel Court to Cherry Walk")
    ].switch,
  )
  expect tab.texts(css(".switch-card b")) == ["Close to light 337 homes and the hospital"]
  for how in [Touch.drag, :scroll, :read_help] { touch(tab, how) }
  for key in ["up", "left", "+"] { tab.press(key) }
  expect tab.texts(css(".hint")) == [drovers_way]

  tab.press("a")
  expect tab.texts(css(".hint")) == [fennel_court]
  wait(1600ms)
  expect tab.texts(css(".count")) == ["1,752 of 5,602 homes lit"]
}

test "the first moves in README.md go as it says, for a quick player and a slow one" {
  set_time_limit(8m)
  pause = each(400ms, 5s)
  (tab, twin) = (open_town(window: (1280, 720)), World(known_town.seed))
  wait(pause)
  expect tab.texts(css(".count")) == at_first
  expect tab.texts(css(".hint"))
    == ["The switch into Weavers Court would safely relight 196 homes."]

  point_at_pixel(tab, middle(helpers_ring(tab, twin)))
  expect tab.texts(css(".switch-card b")) == ["Close to light 196 homes"]
  click_here(tab)
  wait(pause)
  expect homes_lit(tab) == "1,092" and tab.has_text(css(".hint"), "Oak Hollow")

  tab.click("Close it")
  wait(pause)
  expect homes_lit(tab) == "1,235"

  tab.press("2")
  expect tab.texts(css(".hint"))
    == ["Aiming for the waterworks. Cut the line from Nightingale to School Lane. It’s down."]
  for _ in 0..2 {
    wait(pause)
    tab.press("d")
  }

  expect homes_lit(tab) == "1,311"
  expect tab.has_text(css(".facility[data-kind=waterworks]"), "On the grid")
}
