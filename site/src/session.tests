import test_tabs { BrowserTab, becomes_true, css, wait }
import ./viewer { after_one_move, at_first, click_here, click_map, open_town, touch_map }

with test_tabs

fn shows_question(tab: BrowserTab) -> Bool { tab.is_visible("Keep playing") }

test "N asks before it drops a move, and the night stands still until Escape keeps it" {
  set_time_limit(8m)
  tab = open_town()
  tab.press("d")
  tab.press("n")
  expect shows_question(tab)

  before = tab.texts(css(".wait"))
  wait(5s)
  for key in ["d", "up", "s", "a", "1", "n", "r", "?"] { tab.press(key) }
  expect tab.texts(css(".wait")) == before and tab.texts(css(".count")) == after_one_move

  tab.press("escape")
  expect tab.count(css("dialog")) == 0 and not tab.is_checked("Let the helper work")
  expect not tab.has_text(css(".hint"), "Aiming for")
  wait(5s)
  expect tab.texts(css(".wait")) != before and tab.texts(css(".count")) == after_one_move

  tab.press("r")
  tab.click("Start over")
  expect tab.texts(css(".count")) == at_first
  tab.press("n")
  expect not shows_question(tab) and not tab.has_text(css(".count"), "5,602")
}

test "each way to drop a night asks, and Enter keeps it with the helper still at work" {
  set_time_limit(8m)
  tab = open_town()
  tab.press("d")
  tab.press("a")
  for way in ["n", "r", "New town"] {
    if way.size == 1 { tab.press(way) } else { tab.click(way) }
    expect shows_question(tab) and tab.is_focused("Keep playing")
    tab.press("enter")
    expect not shows_question(tab) and tab.is_checked("Let the helper work")
    expect tab.texts(css(".count")) == after_one_move
  }

  tab.click("New town")
  tab.click("Leave this town")
  expect not tab.has_text(css(".count"), "5,602")
}

test "the browser asks before a reload just when there's a move to lose" {
  set_time_limit(8m)
  tab = open_town()
  tab.press("a")
  wait(5s)
  tab.reload()
  expect tab.browser_messages() == []

  tab.press("d")
  tab.reload()
  expect tab.browser_messages() == ["Leave site?"] and tab.texts(css(".count")) == at_first
}

test "nothing asks once the night is won" {
  set_time_limit(32m)
  tab = open_town()
  for way in ["reload", "Play it again", "Next town"] {
    tab.press("d")
    tab.press("a")
    expect becomes_true(200s, () => tab.is_visible("Every light is on"))
    wait(3s)
    if way == "reload" { tab.reload() } else { tab.click(way) }
    expect not shows_question(tab) and tab.browser_messages() == []
    expect not tab.is_visible("Every light is on")
  }
}

test "keys make no moves during the question, wherever the focus has gone" {
  set_time_limit(8m)
  tab = open_town()
  tab.point_at(css("canvas"), 20, 300)
  tab.press("d")
  tab.press("r")
  click_here(tab)
  for _ in 0..4 {
    tab.press("d")
    expect shows_question(tab) and tab.texts(css(".count")) == after_one_move
    tab.press("tab")
  }
}

// The number in the address, which has to be the one beside the title.
fn town_number(tab: BrowserTab) -> Text {
  number = tab.address().strip_prefix("/?town=") else "missing"
  expect tab.texts(css(".town")) == ["Town {number}"]
  number
}

test "a working helper goes on to a new town, but not into a night that's started over" {
  set_time_limit(8m)
  tab = open_town(window: (1280, 720))
  tab.press("a")
  wait(1s)
  tab.press("n")
  town = tab.texts(css(".town"))
  expect town != ["Town 1"] and not shows_question(tab) and tab.is_checked("Let the helper work")

  tab.press("r")
  expect tab.texts(css(".town")) == town and not tab.is_checked("Let the helper work")
}

test "a town that N leads to can be found again by its address" {
  set_time_limit(8m)
  for address in ["/", "/?town=abc"] {
    tab = open_town(address: "/?town=7")
    tab.visit(address)
    first = town_number(tab)
    tab.press("n")
    (second, homes) = (town_number(tab), tab.texts(css(".count")))
    expect second != first

    tab.reload()
    expect town_number(tab) == second and tab.texts(css(".count")) == homes

    // Neither town added an entry to the history.
    tab.back()
    expect town_number(tab) == "7"
    tab.close()
  }
}

// Besides agreeing with the page, the address has to give the very town that's being played.
fn expect_address_gives_town(tab: BrowserTab) {
  seed = town_number(tab).to_int() else panic("it's a number")
  total = World(u32(seed)).night.grid.homes.sum(site => Int(site.count))
  expect tab.has_text(css(".count"), " of {total.with_commas()} homes")
}

test "whatever address is opened, it then names the town that's being played" {
  set_time_limit(8m)
  tab = open_town()
  for asked in ["", "0", "007", "-1", "1.5", "4294967297", "99999999999999999999", "3&town=4"] {
    tab.visit("/?town={asked}")
    expect_address_gives_town(tab)
  }
}

test "however a town is reached, the address names it" {
  set_time_limit(32m)
  tab = open_town()

  // A fragment adds an entry to the history, so Back brings town 1's address to the same page.
  tab.visit("/?town=1#top")
  for step in ["n", "back", "New town", "d", "n", "Keep playing", "n", "Leave this town", "r"] {
    if step == "back" {
      tab.back()
    } else if step.size == 1 {
      tab.press(step)
    } else {
      tab.click(step)
    }

    expect_address_gives_town(tab)
  }

  for is_asked_for in [true, false] {
    tab.visit("/?town=1")
    tab.press("a")
    expect becomes_true(200s, () => tab.is_visible("Every light is on"))
    wait(3s)
    if is_asked_for { tab.click("Next town") } else { wait(25s) }
    expect town_number(tab) != "1"
    expect_address_gives_town(tab)
  }
}

// The second click lands where the first did, whatever is there by then.
fn click_twice(tab: BrowserTab, target: Str, x: F64, y: F64) {
  tab.point_at(target, x, y)
  for pause in [150ms, 1s] {
    click_here(tab)
    wait(pause)
  }
}

test "a double click on a dialog's button only closes the dialog" {
  set_time_limit(8m)
  tab = open_town(window: (1366, 650))
  tab.click("How to play")
  wait(400ms)
  button = tab.bounding_box("Back to the town")
  expect button.overlaps(tab.bounding_box(css(".helper button")))
  click_twice(tab, "Back to the town", button.width - 6, button.height / 2)
  expect tab.count(css("dialog")) == 0 and tab.texts(css(".count")) == at_first

  tab.click("Close it")
  expect tab.texts(css(".count")) == after_one_move

  // Closing a dark switch lights nobody, but its preview changes.
  tab.press("n")
  wait(400ms)
  keep = tab.bounding_box("Keep playing")
  tab.press("escape")
  var switches_behind = 0
  for x in [4, keep.width / 3, keep.width * 2 / 3, keep.width - 4] {
    for y in [4, keep.height - 4] {
      tab.point_at(css("canvas"), keep.x + x, keep.y + y)
      before = tab.texts(css(".switch-card b"))
      switches_behind += before.size
      tab.press("n")
      click_twice(tab, "Keep playing", x, y)
      tab.point_at(css("canvas"), keep.x + x + 0.1, keep.y + y)
      expect tab.texts(css(".switch-card b")) == before
        and tab.texts(css(".count")) == after_one_move
    }
  }

  expect switches_behind > 0
}

type Target = switch | helpers_button | place | checkbox

// All that a press on one of those can change.
fn state_of(tab: BrowserTab) -> (List<Text>, Int, Bool) {
  aims = tab.count(css(".facility[aria-pressed=true]"))
  (tab.texts(css(".count")), aims, tab.is_checked("Let the helper work"))
}

fn hit(tab: BrowserTab, target: Str, by_finger: Bool) {
  if by_finger { tab.tap(target) } else { tab.click(target) }
}

fn hit_target(tab: BrowserTab, target: Target, by_finger: Bool) {
  match target {
    :switch => {
      twin = World(u32(town_number(tab).to_int() else panic("it's a number")))
      breaker = twin.loads.find_where(watts => watts > 0) else panic("a substation is lit")
      pixel = viewer.middle(viewer.ring_of(tab, twin, breaker))
      if by_finger { touch_map(tab, pixel) } else { click_map(tab, pixel) }
    }
    :helpers_button => hit(tab, css(".helper button"), by_finger)
    :place => hit(tab, css(".facility[data-kind=hospital]"), by_finger)
    :checkbox => hit(tab, css(".auto"), by_finger)
  }
}

const dialog_buttons: List<(Text, Text)> = [
  ("?", "Back to the town"),
  ("n", "Keep playing"),
  ("r", "Start over"),
  ("n", "Leave this town"),
]

test "for half a second after any dialog's button, no click or tap does anything, and then it does" {
  set_time_limit(32m)
  by_finger = each(false, true)
  tab = open_town()
  for (key, button) in dialog_buttons {
    for target in Target.all {
      tab.press("d")
      tab.press(key)
      hit(tab, button, by_finger)
      before = state_of(tab)
      wait(450ms)
      hit_target(tab, target, by_finger)
      expect state_of(tab) == before

      wait(100ms)
      hit_target(tab, target, by_finger)
      expect state_of(tab) != before

      // In a fresh night, the helper's button always lights some homes.
      tab.press("r")
      if shows_question(tab) { tab.press_in("Start over", "enter") }
    }
  }
}

test "keys work at once after a dialog's button, and so does a click if a key closed the dialog" {
  set_time_limit(8m)
  tab = open_town()
  tab.press("?")
  tab.click("Back to the town")
  tab.press("d")
  expect tab.texts(css(".count")) == after_one_move
  tab.press_in("Close it", "enter")
  expect tab.texts(css(".count")) == ["1,235 of 5,602 homes lit"]

  wait(600ms)
  tab.press("n")
  tab.press("enter")
  tab.click("Close it")
  expect tab.texts(css(".count")) == ["1,415 of 5,602 homes lit"]
}

test "a double click beside the help only closes it" {
  set_time_limit(8m)
  tab = open_town(window: (1366, 650))
  tab.point_at(css(".facility[data-kind=hospital]"), 100, 10)
  tab.press("?")
  for _ in 0..2 {
    click_here(tab)
    wait(150ms)
  }

  expect tab.count(css("dialog")) == 0 and state_of(tab) == (at_first, 0, false)
}
