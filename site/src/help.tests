import test_tabs { BrowserTab, css, wait }
import ./controls { commands }
import ./viewer { is_in_window, is_inside, open_town }

with test_tabs

test "the night stands still while the help is open" {
  set_time_limit(8m)
  tab = open_town()
  tab.click("How to play")
  before = tab.texts(css(".wait"))
  wait(5s)
  expect tab.is_visible("Bring the lights back") and tab.texts(css(".wait")) == before
  tab.click("Back to the town")
  wait(5s)
  expect tab.texts(css(".wait")) != before
}

// The color and the inner sign of the key's entry that has this phrase.
fn key_entry(tab: BrowserTab, phrase: Str) -> (Text?, Text?) {
  at = tab.texts(css(".key li")).find_where(text => text.contains(phrase)) else return (none, none)
  badge = css(".key li:nth-child({at + 1}) svg")
  (tab.attribute(badge, "stroke"), tab.attribute(badge, "data-sign"))
}

test "on a phone, the help's key shows all seven marks as the map does" {
  set_time_limit(8m)
  tab = open_town()
  tab.resize(390, 800)
  tab.click("How to play")
  expect tab.count(css(".key li")) == 7
  help = tab.bounding_box(css(".help"))
  expect help.x >= 0 and help.x + help.width <= 390 and help.y >= 0 and help.y + help.height <= 800
  for entry in tab.bounding_boxes(css(".key li")) {
    expect entry.x + entry.width <= help.x + help.width
    expect entry.y >= help.y and entry.y + entry.height <= help.y + help.height
  }

  expect key_entry(tab, "A line is down") == ("rgb(255 75 63)", "cross")
  expect key_entry(tab, "won’t close") == ("rgb(188 53 44)", "open_blade")
  expect key_entry(tab, "overload") == ("rgb(255 184 48)", "open_blade")
  expect key_entry(tab, "A crew is") == ("rgb(255 184 48)", "beacon")
}

test "the key has one entry for each mark that the map can draw, with its color and its sign" {
  set_time_limit(8m)
  tab = open_town()
  tab.click("How to play")
  on_map = Mark.all.map(mark => {
    color = mark.color.to_srgb() * 255
    ("rgb({color.r.round()} {color.g.round()} {color.b.round()})", mark.icon.name)
  })

  entries = tab.texts(css(".key li"))
  expect entries.size == on_map.size
  for entry in entries {
    (color, sign) = key_entry(tab, entry)
    expect on_map.count(look => look.0 == color and look.1 == sign) == 1
    expect entries.count(other => key_entry(tab, other) == (color, sign)) == 1
  }
}

test "the help explains the places, their keys and their signs, on a phone too" {
  set_time_limit(8m)
  tab = open_town()
  tab.resize(390, 800)
  tab.click("How to play")
  expect tab.has_text(css(".help"), "press 1, 2 or 3, to aim the helper")
  expect not tab.overflows_horizontally(css(".help"))
  expect tab.texts(css(".sign-key li")) == [
    "1. Hospital, 60 min of fuel",
    "2. Waterworks, 90 min of fuel",
    "3. Care home, 120 min of fuel",
    "On the grid",
    "On generator",
    "Without power",
  ]
}

test "the help says that the helper stays with its switch, and still fits a phone" {
  set_time_limit(8m)
  tab = open_town()
  tab.resize(390, 800)
  tab.click("How to play")
  expect tab.has_text(css(".help"), "stays with the switch that it suggests until your next move")
  button = tab.bounding_box(css(".help > button"))
  expect not tab.bounding_boxes(css(".help p")).any(paragraph => paragraph.overlaps(button))
}

test "the help's way back stays in sight and covers no words, and every key can be scrolled to" {
  set_time_limit(8m)
  tab = open_town(window: (1280, 800))
  tab.click("How to play")

  // Words show only within the element that scrolls them.
  scroller = css(":has(> dl.shortcuts)")
  var seen = Set<Int>()
  for _ in 0..4 {
    (button, shown) = (tab.bounding_box("Back to the town"), tab.bounding_box(scroller))
    expect is_in_window(tab, button) and not shown.overlaps(button)
    for at, key in tab.bounding_boxes(css(".help dd")) {
      if is_inside(key, shown) { _ = seen.add(at) }
    }

    tab.scroll_by(scroller, 0, 100)
  }

  expect seen.size == commands().size
}
