import shading { vec2 }
import test_tabs { becomes_true, css, wait }
import ./draw/fireworks
import ./known_town
import ./town { Town }
import ./viewer {
  Touch, all_lit, at_first, brightness, color_of, draw_frame, open_town, point_at, touch,
}

with test_tabs

test "left alone, the helper lights the whole town and goes on to another" {
  set_time_limit(8m)
  tab = open_town()
  wait(11s)
  expect tab.texts(css(".count")) == at_first and not tab.is_checked("Let the helper work")
  wait(4s)
  expect tab.texts(css(".count")) != at_first and tab.is_checked("Let the helper work")

  expect becomes_true(200s, () => tab.is_visible("Every light is on"))
  expect tab.texts(css(".count")) == all_lit
  expect tab.has_text(css(".finale"), "and nothing tripped")

  // It set to work twelve seconds late here, so it does worse than its best of 4 h 12 min.
  expect tab.texts(css(".finale p")) == [
    "The helper lit the town. The average home waited 4 h 35 min, and nothing tripped.",
    "The hospital was without power for 2 h 30 min and the waterworks for 1 h 04 min, but the care home kept going.",
  ]

  // The first rocket has burst, and its stars are brighter than the settled town.
  wait(2200ms)
  draw_frame(tab)
  stars = fireworks.stars(2.4, Town(known_town.seed).layout.river)
  expect stars[..20].count(star => brightness(color_of(tab, star.at.mix(star.tail, 0.3))) > 550)
    > 12
  wait(24s)
  expect not tab.is_visible("Every light is on") and not tab.has_text(css(".count"), "5,602")
}

test "after a touch of any kind, the helper waits to be asked" {
  set_time_limit(8m)
  tab = open_town()
  var ignored = List<Touch>()
  for how in Touch.all {
    tab.reload()
    wait(1s)
    touch(tab, how)
    wait(13s)
    if tab.is_checked("Let the helper work") { ignored.push(how) }
  }

  expect ignored == []
}

test "only moving the mouse isn't a touch" {
  set_time_limit(8m)
  tab = open_town()
  for step in 0..13 {
    point_at(tab, vec2(F32(step) * 40, 0))
    wait(1s)
  }

  expect tab.is_checked("Let the helper work")
}

test "the helper doesn't go on to another town while the help is open" {
  set_time_limit(8m)
  tab = open_town()
  tab.press("a")
  expect becomes_true(200s, () => tab.is_visible("Every light is on"))
  tab.press("?")
  wait(30s)
  expect tab.texts(css(".count")) == all_lit

  tab.click("Back to the town")
  expect becomes_true(26s, () => tab.texts(css(".count")) != all_lit)
}

test "a night that the player had a hand in stays, even if the helper finished it" {
  set_time_limit(8m)
  tab = open_town()
  tab.press("d")
  tab.press("a")
  expect becomes_true(200s, () => tab.is_visible("Every light is on"))
  wait(30s)
  expect tab.texts(css(".count")) == all_lit
  expect tab.has_text(css(".finale p"), "The helper alone made it 4 h 12 min.")
}
