import test_tabs { BrowserTab, css, wait }
import ./viewer {
  after_one_move, at_first, click_here, click_map, middle, open_town, ring_of, shows_question,
  touch_map, town_number,
}
import ./world { World }

with test_tabs

// The second click lands where the first did, whatever is there by then.
fn click_twice(tab: BrowserTab, target: Str, x: F64, y: F64) {
  tab.point_at(target, x, y)
  for pause in [150ms, 1s] {
    click_here(tab)
    wait(pause)
  }
}

test "a double click on a dialog's button only closes the dialog" {
  set_time_limit(8m)
  tab = open_town(window: (1366, 650))
  tab.click("How to play")
  wait(400ms)
  button = tab.bounding_box("Back to the town")
  expect button.overlaps(tab.bounding_box(css(".helper button")))
  click_twice(tab, "Back to the town", button.width - 6, button.height / 2)
  expect tab.count(css("dialog")) == 0 and tab.texts(css(".count")) == at_first

  tab.click("Close it")
  expect tab.texts(css(".count")) == after_one_move

  // Closing a dark switch lights nobody, but its preview changes.
  tab.press("n")
  wait(400ms)
  keep = tab.bounding_box("Keep playing")
  tab.press("escape")
  var switches_behind = 0
  for x in [4, keep.width / 3, keep.width * 2 / 3, keep.width - 4] {
    for y in [4, keep.height - 4] {
      tab.point_at(css("canvas"), keep.x + x, keep.y + y)
      before = tab.texts(css(".switch-card b"))
      switches_behind += before.size
      tab.press("n")
      click_twice(tab, "Keep playing", x, y)
      tab.point_at(css("canvas"), keep.x + x + 0.1, keep.y + y)
      expect tab.texts(css(".switch-card b")) == before
        and tab.texts(css(".count")) == after_one_move
    }
  }

  expect switches_behind > 0
}

type Target = switch | helpers_button | place | checkbox

// All that a press on one of those can change.
fn state_of(tab: BrowserTab) -> (List<Text>, Int, Bool) {
  aims = tab.count(css(".facility[aria-pressed=true]"))
  (tab.texts(css(".count")), aims, tab.is_checked("Let the helper work"))
}

fn hit(tab: BrowserTab, target: Str, by_finger: Bool) {
  if by_finger { tab.tap(target) } else { tab.click(target) }
}

fn hit_target(tab: BrowserTab, target: Target, by_finger: Bool) {
  match target {
    :switch => {
      twin = World(u32(town_number(tab).to_int() else panic("it's a number")))
      breaker = twin.loads.find_where(watts => watts > 0) else panic("a substation is lit")
      pixel = middle(ring_of(tab, twin, breaker))
      if by_finger { touch_map(tab, pixel) } else { click_map(tab, pixel) }
    }
    :helpers_button => hit(tab, css(".helper button"), by_finger)
    :place => hit(tab, css(".facility[data-kind=hospital]"), by_finger)
    :checkbox => hit(tab, css(".auto"), by_finger)
  }
}

const dialog_buttons: List<(Text, Text)> = [
  ("?", "Back to the town"),
  ("n", "Keep playing"),
  ("r", "Start over"),
  ("n", "Leave this town"),
]

test "for half a second after any dialog's button, no click or tap does anything, and then it does" {
  set_time_limit(32m)
  by_finger = each(false, true)
  tab = open_town()
  for (key, button) in dialog_buttons {
    for target in Target.all {
      tab.press("d")
      tab.press(key)
      hit(tab, button, by_finger)
      before = state_of(tab)
      wait(450ms)
      hit_target(tab, target, by_finger)
      expect state_of(tab) == before

      wait(100ms)
      hit_target(tab, target, by_finger)
      expect state_of(tab) != before

      // In a fresh night, the helper's button always lights some homes.
      tab.press("r")
      if shows_question(tab) { tab.press_in("Start over", "enter") }
    }
  }
}

test "keys work at once after a dialog's button, and so does a click if a key closed the dialog" {
  set_time_limit(8m)
  tab = open_town()
  tab.press("?")
  tab.click("Back to the town")
  tab.press("d")
  expect tab.texts(css(".count")) == after_one_move
  tab.press_in("Close it", "enter")
  expect tab.texts(css(".count")) == ["1,235 of 5,602 homes lit"]

  wait(600ms)
  tab.press("n")
  tab.press("enter")
  tab.click("Close it")
  expect tab.texts(css(".count")) == ["1,415 of 5,602 homes lit"]
}

test "a double click beside the help only closes it" {
  set_time_limit(8m)
  tab = open_town(window: (1366, 650))
  tab.point_at(css(".facility[data-kind=hospital]"), 100, 10)
  tab.press("?")
  for _ in 0..2 {
    click_here(tab)
    wait(150ms)
  }

  expect tab.count(css("dialog")) == 0 and state_of(tab) == (at_first, 0, false)
}
