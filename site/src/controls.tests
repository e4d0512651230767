import shading { vec2 }
import test_tabs { BrowserTab, becomes_true, css, wait }
import ./draw/fireworks
import ./known_town { drovers_way, fennel_court, line_named }
import ./town { Town }
import ./viewer {
  after_one_move, all_lit, at_first, brightness, color_of, draw_frame, open_town, point_at, tap,
  window_color,
}

with test_tabs

test "left alone, the helper lights the whole town and goes on to another" {
  set_time_limit(8m)
  tab = open_town()
  wait(11s)
  expect tab.texts(css(".count")) == at_first and not tab.is_checked("Let the helper work")
  wait(4s)
  expect tab.texts(css(".count")) != at_first and tab.is_checked("Let the helper work")

  expect becomes_true(200s, () => tab.is_visible("Every light is on"))
  expect tab.texts(css(".count")) == all_lit
  expect tab.has_text(css(".finale"), "and nothing tripped")

  // It set to work twelve seconds late here, so it does worse than its best of 4 h 12 min.
  expect tab.texts(css(".finale p")) == [
    "The helper lit the town. The average home waited 4 h 35 min, and nothing tripped.",
    "The hospital was without power for 2 h 30 min and the waterworks for 1 h 04 min, but the care home kept going.",
  ]

  // The first rocket has burst, and its stars are brighter than the settled town.
  wait(2200ms)
  draw_frame(tab)
  stars = fireworks.stars(2.4, Town(known_town.seed).layout.river)
  expect stars[..20].count(star => brightness(color_of(tab, star.at.mix(star.tail, 0.3))) > 550)
    > 12
  wait(24s)
  expect not tab.is_visible("Every light is on") and not tab.has_text(css(".count"), "5,602")
}

type Touch = drag | scroll | tap_on_snow | unused_key | read_help | new_town

fn touch(tab: BrowserTab, how: Touch) {
  match how {
    :drag => {
      point_at(tab, vec2(0, 0))
      tab.pointer_down()
      point_at(tab, vec2(100, 40))
      tab.pointer_up()
    }
    :scroll => tab.scroll_by(css("canvas"), 0, -100)
    :tap_on_snow => tap(tab, vec2(-850, -200))
    :unused_key => tab.press("x")
    :read_help => {
      tab.click("How to play")
      tab.click("Back to the town")
    }
    :new_town => tab.click("New town")
  }
}

test "after a touch of any kind, the helper waits to be asked" {
  set_time_limit(8m)
  tab = open_town()
  var ignored = List<Touch>()
  for how in Touch.all {
    tab.reload()
    wait(1s)
    touch(tab, how)
    wait(13s)
    if tab.is_checked("Let the helper work") { ignored.push(how) }
  }

  expect ignored == []
}

test "a move of the player's stops the helper, and the night can be started over" {
  set_time_limit(8m)
  tab = open_town()
  tab.press("a")
  expect tab.is_checked("Let the helper work")
  tab.press("d")
  wait(15s)
  expect tab.texts(css(".count")) == after_one_move
  tab.press("r")
  tab.click("Start over")
  expect tab.texts(css(".count")) == at_first
}

test "the keyboard alone can choose a switch, read its card, throw it and zoom in on it" {
  set_time_limit(8m)
  tab = open_town()
  wait(400ms)

  // The first press starts at the helper's switch.
  tab.press("up")
  expect tab.texts(css(".switch-card b")) == ["Close to light 196 homes"]
  tab.press("down")
  expect tab.texts(css(".switch-card b")) == ["Open to drop 355 homes"]
  tab.press("s")
  expect tab.texts(css(".count")) == ["541 of 5,602 homes lit"]
  expect tab.texts(css(".switch-card b")) == ["Close to light 355 homes"]

  // Zoomed in, the camera keeps up with the arrows as they cross the town.
  label = css(".substation", text: "Railyard in repair")
  at_first_x = tab.bounding_box(label).x
  for _ in 0..3 { tab.press("+") }
  expect tab.bounding_box(label).x < at_first_x - 1000
  for _ in 0..25 {
    tab.press("left")
    card = tab.bounding_box(css(".switch-card"))
    expect card.y > 0 and card.y + card.height < 572
  }

  expect tab.texts(css(".switch-card b")) == ["A crew is here"]
  expect 0 < tab.bounding_box(label).x < 450
  tab.press("escape")
  expect tab.count(css(".switch-card")) == 0
}

test "holding a key does no more than pressing it, unless it's one that takes a step" {
  set_time_limit(8m)
  tab = open_town()
  var repeated = List<Text>()
  for command in commands() {
    // With no move to lose, N and R act at once, so a repeat of either would show.
    if command.id is :new_town { tab.reload() }
    key = command.keys.replace("plus", "+")
    tab.key_down(key)
    wait(1s)
    before = (tab.screen(), tab.is_checked("Let the helper work"))
    tab.key_repeat(key)
    tab.key_up(key)
    if (tab.screen(), tab.is_checked("Let the helper work")) != before { repeated.push(key) }
  }

  steps = ["up", "down", "left", "right", "+", "-"]
  expect repeated.filter(held => not steps.has(held)) == ["d"]
}

test "the night stands still while the help is open" {
  set_time_limit(8m)
  tab = open_town()
  tab.click("How to play")
  before = tab.texts(css(".wait"))
  wait(5s)
  expect tab.is_visible("Bring the lights back") and tab.texts(css(".wait")) == before
  tab.click("Back to the town")
  wait(5s)
  expect tab.texts(css(".wait")) != before
}

test "the helper doesn't go on to another town while the help is open" {
  set_time_limit(8m)
  tab = open_town()
  tab.press("a")
  expect becomes_true(200s, () => tab.is_visible("Every light is on"))
  tab.press("?")
  wait(30s)
  expect tab.texts(css(".count")) == all_lit

  tab.click("Back to the town")
  expect becomes_true(26s, () => tab.texts(css(".count")) != all_lit)
}

test "a night that the player had a hand in stays, even if the helper finished it" {
  set_time_limit(8m)
  tab = open_town()
  tab.press("d")
  tab.press("a")
  expect becomes_true(200s, () => tab.is_visible("Every light is on"))
  wait(30s)
  expect tab.texts(css(".count")) == all_lit
  expect tab.has_text(css(".finale p"), "The helper alone made it 4 h 12 min.")
}

test "the night goes on where it was after the GPU is lost" {
  set_time_limit(8m)
  tab = open_town()
  tab.press("d")
  viewer.hold_view(tab)
  tab.lose_gpu()
  wait(12s)
  draw_frame(tab)
  expect tab.texts(css(".count")) == after_one_move
  town = Town(known_town.seed)
  relit =
    town.layout.sites.find_where(site => site.name == "Weavers Court") else panic("it's in town")
  expect window_color(tab, town, relit).r > 130
}

// The color and the inner sign of the key's entry that has this phrase.
fn key_entry(tab: BrowserTab, phrase: Str) -> (Text?, Text?) {
  at = tab.texts(css(".key li")).find_where(text => text.contains(phrase)) else return (none, none)
  badge = css(".key li:nth-child({at + 1}) svg")
  (tab.attribute(badge, "stroke"), tab.attribute(badge, "data-sign"))
}

test "on a phone, the help's key shows all seven marks as the map does" {
  set_time_limit(8m)
  tab = open_town()
  tab.resize(390, 800)
  tab.click("How to play")
  expect tab.count(css(".key li")) == 7
  help = tab.bounding_box(css(".help"))
  expect help.x >= 0 and help.x + help.width <= 390 and help.y >= 0 and help.y + help.height <= 800
  for entry in tab.bounding_boxes(css(".key li")) {
    expect entry.x + entry.width <= help.x + help.width
    expect entry.y >= help.y and entry.y + entry.height <= help.y + help.height
  }

  expect key_entry(tab, "A line is down") == ("rgb(255 75 63)", "cross")
  expect key_entry(tab, "won’t close") == ("rgb(188 53 44)", "open_blade")
  expect key_entry(tab, "overload") == ("rgb(255 184 48)", "open_blade")
  expect key_entry(tab, "A crew is") == ("rgb(255 184 48)", "beacon")
}

test "the key has one entry for each mark that the map can draw, with its color and its sign" {
  set_time_limit(8m)
  tab = open_town()
  tab.click("How to play")
  on_map = Mark.all.map(mark => {
    color = mark.color.to_srgb() * 255
    ("rgb({color.r.round()} {color.g.round()} {color.b.round()})", mark.icon.name)
  })

  entries = tab.texts(css(".key li"))
  expect entries.size == on_map.size
  for entry in entries {
    (color, sign) = key_entry(tab, entry)
    expect on_map.count(look => look.0 == color and look.1 == sign) == 1
    expect entries.count(other => key_entry(tab, other) == (color, sign)) == 1
  }
}

test "the help explains the places, their keys and their signs, on a phone too" {
  set_time_limit(8m)
  tab = open_town()
  tab.resize(390, 800)
  tab.click("How to play")
  expect tab.has_text(css(".help"), "press 1, 2 or 3, to aim the helper")
  expect not tab.overflows_horizontally(css(".help"))
  expect tab.texts(css(".sign-key li")) == [
    "1. Hospital, 60 min of fuel",
    "2. Waterworks, 90 min of fuel",
    "3. Care home, 120 min of fuel",
    "On the grid",
    "On generator",
    "Without power",
  ]
}

test "looking around doesn't change the helper's mind, and setting it to work does at once" {
  set_time_limit(8m)
  tab = open_town()
  for _ in 0..3 { tab.press("d") }
  wait(5s)
  expect tab.texts(css(".hint")) == [drovers_way]

  wait(7s)
  point_at(
    tab,
    Town(known_town.seed).layout.spans[
      line_named("the line from Fennel Court to Cherry Walk")
    ].switch,
  )
  expect tab.texts(css(".switch-card b")) == ["Close to light 337 homes and the hospital"]
  for how in [Touch.drag, :scroll, :read_help] { touch(tab, how) }
  for key in ["up", "left", "+"] { tab.press(key) }
  expect tab.texts(css(".hint")) == [drovers_way]

  tab.press("a")
  expect tab.texts(css(".hint")) == [fennel_court]
  wait(1600ms)
  expect tab.texts(css(".count")) == ["1,752 of 5,602 homes lit"]
}

test "the help says that the helper stays with its switch, and still fits a phone" {
  set_time_limit(8m)
  tab = open_town()
  tab.resize(390, 800)
  tab.click("How to play")
  expect tab.has_text(css(".help"), "stays with the switch that it suggests until your next move")
  button = tab.bounding_box(css(".help > button"))
  expect not tab.bounding_boxes(css(".help p")).any(paragraph => paragraph.overlaps(button))
}

test "the help's way back stays in sight and covers no words, and every key can be scrolled to" {
  set_time_limit(8m)
  tab = open_town(window: (1280, 800))
  tab.click("How to play")

  // Words show only within the element that scrolls them.
  scroller = css(":has(> dl.shortcuts)")
  var seen = Set<Int>()
  for _ in 0..4 {
    (button, shown) = (tab.bounding_box("Back to the town"), tab.bounding_box(scroller))
    expect viewer.is_in_window(tab, button) and not shown.overlaps(button)
    for at, key in tab.bounding_boxes(css(".help dd")) {
      if viewer.is_inside(key, shown) { _ = seen.add(at) }
    }

    tab.scroll_by(scroller, 0, 100)
  }

  expect seen.size == commands().size
}
