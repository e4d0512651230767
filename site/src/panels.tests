import test_tabs { BrowserTab, becomes_true, css, wait }
import ./known_town { line_named }
import ./town { Town }
import ./viewer { after_one_move, all_lit, at_first, click_here, open_town, point_at, tap }
import ./world { World }

with test_tabs

test "the helper's button relights as many homes as it promised" {
  set_time_limit(8m)
  tab = open_town()
  expect tab.texts(css(".count")) == at_first
  expect tab.texts(css(".hint"))
    == ["The switch into Weavers Court would safely relight 196 homes."]
  tab.click("Close it")
  expect tab.texts(css(".count")) == after_one_move
}

test "each substation's label gives its load, which falls as the surge settles" {
  set_time_limit(8m)
  tab = open_town()
  wait(8s)
  expect tab.texts(css(".substation"))
    == ["Railyard in repair", "Weir 24%", "Gasworks 13%", "Foundry 24%"]
  expect tab.texts(css(".wait")) == ["Average wait 3 h 26 min"]
}

test "the helper's button cuts the line that it names, and then the advice moves on" {
  set_time_limit(8m)
  tab = open_town()
  var twin = World(known_town.seed)
  while twin.night.advice.step is :close(suggestion) {
    tab.click("Close it")
    _ = twin.operate(copy suggestion.line)
  }

  :remedy(:cut(line)) =
    copy twin.night.advice.step else panic("with no room left, a fault comes next")
  expect tab.texts(css(".hint")) == ["Cut the line from Fairground to Saddlers Row. It’s down."]
  tab.click("Cut it")
  expect not tab.has_text(css(".hint"), "Fairground to Saddlers Row")
  point_at(tab, twin.town.layout.spans[line].switch)
  expect tab.texts(css(".switch-card b")) == ["A crew is here"]
}

test "a player who keeps pressing the helper's button still gets to see their result" {
  set_time_limit(8m)
  tab = open_town()
  tab.point_at(css(".helper button"), 40, 4)
  tab.press("a")
  wait(95s)
  while not tab.is_visible("Every light is on") {
    click_here(tab)
    wait(400ms)
  }

  click_here(tab)
  expect tab.texts(css(".count")) == all_lit
}

// This holds wherever the layout puts them, and for a key as well as a pointer.
test "the result's buttons wait two seconds, and then do as they say" {
  set_time_limit(8m)
  tab = open_town()
  for button in ["Play it again", "Next town"] {
    tab.press("a")
    expect becomes_true(200s, () => tab.is_visible("Every light is on"))
    wait(1s)
    expect tab.is_disabled("Play it again") and tab.is_disabled("Next town")

    wait(1400ms)
    tab.click(button)
    expect not tab.is_visible("Every light is on")
    expect (tab.texts(css(".count")) == at_first) == (button == "Play it again")
  }
}

// The helper works from the first tick, and then the player taps the named switch.
fn tap_after_helper(tab: BrowserTab, time: Duration, name: Str) {
  tab.press("a")
  wait(time)
  tap(tab, Town(known_town.seed).layout.spans[line_named(name)].switch)
  expect tab.texts(css(".count")) == all_lit
}

test "with every home lit and a line about to trip, the helper names it, and there's no result" {
  set_time_limit(8m)
  tab = open_town()
  always(
    () => tab.count(css(".finale")) == 0,
    () => {
      tap_after_helper(tab, 90s, "the line from Fennel Court to Cherry Walk")
      expect tab.texts(css(".hint"))
        == ["Every home has power, but the line from Cherry Walk to Oak Hollow is overloaded."]
      expect tab.is_disabled("Wait")

      wait(1600ms)
      expect tab.texts(css(".count")) == ["4,496 of 5,602 homes lit"]
      expect not tab.has_text(css(".hint"), "Every home has power")
    },
  )
}

test "the result appears once the last overload has eased, and stays" {
  set_time_limit(8m)
  tab = open_town()
  tap_after_helper(tab, 94s, "the line from Rookery to Fennel Court")
  wait(1s)
  expect tab.count(css(".finale")) == 0 and tab.has_text(css(".hint"), "is overloaded")

  for pause in [600ms, 1m] {
    wait(pause)
    expect tab.has_text(css(".finale"), "The average home waited 4 h 11 min, and nothing tripped.")
  }
}

test "someone who only watches is told that the helper lit the town, with no comparison" {
  set_time_limit(8m)
  tab = open_town(address: "/?town=12")
  expect becomes_true(200s, () => tab.is_visible("Every light is on"))
  expect tab.texts(css(".finale p")) == [
    "The helper lit the town. The average home waited 4 h 31 min, and nothing tripped.",
    "The waterworks was without power for 2 min and the care home for 25 min, but the hospital kept going.",
  ]
}
