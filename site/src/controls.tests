import shading { vec2 }
import test_tabs { BrowserTab, becomes_true, css, wait }
import ./draw/fireworks
import ./known_town { drovers_way, fennel_court, line_named }
import ./town { Town }
import ./viewer {
  after_one_move, all_lit, at_first, brightness, color_of, draw_frame, open_town, point_at, tap,
  window_color,
}

with test_tabs

test "left alone, the helper lights the whole town and goes on to another" {
  set_time_limit(8m)
  tab = open_town()
  wait(11s)
  expect tab.texts(css(".count")) == at_first and not tab.is_checked("Let the helper work")
  wait(4s)
  expect tab.texts(css(".count")) != at_first and tab.is_checked("Let the helper work")

  expect becomes_true(200s, () => tab.is_visible("Every light is on"))
  expect tab.texts(css(".count")) == all_lit
  expect tab.has_text(css(".finale"), "and nothing tripped")

  // It set to work twelve seconds late here, so it does worse than its best of 4 h 12 min.
  expect tab.texts(css(".finale p")) == [
    "The helper lit the town. The average home waited 4 h 35 min, and nothing tripped.",
    "The hospital was without power for 2 h 30 min and the waterworks for 1 h 04 min, but the care home kept going.",
  ]

  // The first rocket has burst, and its stars are brighter than the settled town.
  wait(2200ms)
  draw_frame(tab)
  stars = fireworks.stars(2.4, Town(known_town.seed).layout.river)
  expect stars[..20].count(star => brightness(color_of(tab, star.at.mix(star.tail, 0.3))) > 550)
    > 12
  wait(24s)
  expect not tab.is_visible("Every light is on") and not tab.has_text(css(".count"), "5,602")
}

type Touch = drag | scroll | tap_on_snow | unused_key | read_help | new_town

fn touch(tab: BrowserTab, how: Touch) {
  match how {
    :drag => {
      point_at(tab, vec2(0, 0))
      tab.pointer_down()
      point_at(tab, vec2(100, 40))
      tab.pointer_up()
    }
    :scroll => tab.scroll_by(css("canvas"), 0, -100)
    :tap_on_snow => tap(tab, vec2(-850, -200))
    :unused_key => tab.press("x")
    :read_help => {
      tab.click("How to play")
      tab.click("Back to the town")
    }
    :new_town => tab.click("New town")
  }
}

test "after a touch of any kind, the helper waits to be asked" {
  set_time_limit(8m)
  tab = open_town()
  var ignored = List<Touch>()
  for how in Touch.all {
    tab.reload()
    wait(1s)
    touch(tab, how)
    wait(13s)
    if tab.is_checked("Let the helper work") { ignored.push(how) }
  }

  expect ignored == []
}

test "a move of the player's stops the helper, and the night can be started over" {
  set_time_limit(8m)
  tab = open_town()
  tab.press("a")
  expect tab.is_checked("Let the helper work")
  tab.press("d")
  wait(15s)
  expect tab.texts(css(".count")) == after_one_move
  tab.press("r")
  tab.click("Start over")
  expect tab.texts(css(".count")) == at_first
}

test "the keyboard alone can choose a switch, read its card, throw it and zoom in on it" {
  set_time_limit(8m)
  tab = open_town()
  wait(400ms)

  // The first press starts at the helper's switch.
  tab.press("up")
  expect tab.texts(css(".switch-card b")) == ["Close to light 196 homes"]
  tab.press("down")
  expect tab.texts(css(".switch-card b")) == ["Open to drop 355 homes"]
  tab.press("s")
  expect tab.texts(css(".count")) == ["541 of 5,602 homes lit"]
  expect tab.texts(css(".switch-card b")) == ["Close to light 355 homes"]

  // Zoomed in, the camera keeps up with the arrows as they cross the town.
  label = css(".substation", text: "Railyard in repair")
  at_first_x = tab.bounding_box(label).x
  for _ in 0..3 { tab.press("+") }
  expect tab.bounding_box(label).x < at_first_x - 1000
  for _ in 0..25 {
    tab.press("left")
    card = tab.bounding_box(css(".switch-card"))
    expect card.y > 0 and card.y + card.height < 572
  }

  expect tab.texts(css(".switch-card b")) == ["A crew is here"]
  expect 0 < tab.bounding_box(label).x < 450
  tab.press("escape")
  expect tab.count(css(".switch-card")) == 0
}

test "holding a key does no more than pressing it, unless it's one that takes a step" {
  set_time_limit(8m)
  tab = open_town()
  var repeated = List<Text>()
  for command in commands() {
    // With no move to lose, N and R act at once, so a repeat of either would show.
    if command.id is :new_town { tab.reload() }
    key = command.keys.replace("plus", "+")
    tab.key_down(key)
    wait(1s)
    before = (tab.screen(), tab.is_checked("Let the helper work"))
    tab.key_repeat(key)
    tab.key_up(key)
    if (tab.screen(), tab.is_checked("Let the helper work")) != before { repeated.push(key) }
  }

  steps = ["up", "down", "left", "right", "+", "-"]
  expect repeated.filter(held => not steps.has(held)) == ["d"]
}

test "the helper doesn't go on to another town while the help is open" {
  set_time_limit(8m)
  tab = open_town()
  tab.press("a")
  expect becomes_true(200s, () => tab.is_visible("Every light is on"))
  tab.press("?")
  wait(30s)
  expect tab.texts(css(".count")) == all_lit

  tab.click("Back to the town")
  expect becomes_true(26s, () => tab.texts(css(".count")) != all_lit)
}

test "a night that the player had a hand in stays, even if the helper finished it" {
  set_time_limit(8m)
  tab = open_town()
  tab.press("d")
  tab.press("a")
  expect becomes_true(200s, () => tab.is_visible("Every light is on"))
  wait(30s)
  expect tab.texts(css(".count")) == all_lit
  expect tab.has_text(css(".finale p"), "The helper alone made it 4 h 12 min.")
}

test "the night goes on where it was after the GPU is lost" {
  set_time_limit(8m)
  tab = open_town()
  tab.press("d")
  viewer.hold_view(tab)
  tab.lose_gpu()
  wait(12s)
  draw_frame(tab)
  expect tab.texts(css(".count")) == after_one_move
  town = Town(known_town.seed)
  relit =
    town.layout.sites.find_where(site => site.name == "Weavers Court") else panic("it's in town")
  expect window_color(tab, town, relit).r > 130
}

test "looking around doesn't change the helper's mind, and setting it to work does at once" {
  set_time_limit(8m)
  tab = open_town()
  for _ in 0..3 { tab.press("d") }
  wait(5s)
  expect tab.texts(css(".hint")) == [drovers_way]

  wait(7s)
  point_at(
    tab,
    Town(known_town.seed).layout.spans[
      line_named("the line from Fennel Court to Cherry Walk")
    ].switch,
  )
  expect tab.texts(css(".switch-card b")) == ["Close to light 337 homes and the hospital"]
  for how in [Touch.drag, :scroll, :read_help] { touch(tab, how) }
  for key in ["up", "left", "+"] { tab.press(key) }
  expect tab.texts(css(".hint")) == [drovers_way]

  tab.press("a")
  expect tab.texts(css(".hint")) == [fennel_court]
  wait(1600ms)
  expect tab.texts(css(".count")) == ["1,752 of 5,602 homes lit"]
}
