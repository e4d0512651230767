import test_tabs { becomes_true, css, wait }
import ./viewer { after_one_move, at_first, click_here, open_town, shows_question }

with test_tabs

test "N asks before it drops a move, and the night stands still until Escape keeps it" {
  set_time_limit(8m)
  tab = open_town()
  tab.press("d")
  tab.press("n")
  expect shows_question(tab)

  before = tab.texts(css(".wait"))
  wait(5s)
  for key in ["d", "up", "s", "a", "1", "n", "r", "?"] { tab.press(key) }
  expect tab.texts(css(".wait")) == before and tab.texts(css(".count")) == after_one_move

  tab.press("escape")
  expect tab.count(css("dialog")) == 0 and not tab.is_checked("Let the helper work")
  expect not tab.has_text(css(".hint"), "Aiming for")
  wait(5s)
  expect tab.texts(css(".wait")) != before and tab.texts(css(".count")) == after_one_move

  tab.press("r")
  tab.click("Start over")
  expect tab.texts(css(".count")) == at_first
  tab.press("n")
  expect not shows_question(tab) and not tab.has_text(css(".count"), "5,602")
}

test "each way to drop a night asks, and Enter keeps it with the helper still at work" {
  set_time_limit(8m)
  tab = open_town()
  tab.press("d")
  tab.press("a")
  for way in ["n", "r", "New town"] {
    if way.size == 1 { tab.press(way) } else { tab.click(way) }
    expect shows_question(tab) and tab.is_focused("Keep playing")
    tab.press("enter")
    expect not shows_question(tab) and tab.is_checked("Let the helper work")
    expect tab.texts(css(".count")) == after_one_move
  }

  tab.click("New town")
  tab.click("Leave this town")
  expect not tab.has_text(css(".count"), "5,602")
}

test "the browser asks before a reload just when there's a move to lose" {
  set_time_limit(8m)
  tab = open_town()
  tab.press("a")
  wait(5s)
  tab.reload()
  expect tab.browser_messages() == []

  tab.press("d")
  tab.reload()
  expect tab.browser_messages() == ["Leave site?"] and tab.texts(css(".count")) == at_first
}

test "nothing asks once the night is won" {
  set_time_limit(32m)
  tab = open_town()
  for way in ["reload", "Play it again", "Next town"] {
    tab.press("d")
    tab.press("a")
    expect becomes_true(200s, () => tab.is_visible("Every light is on"))
    wait(3s)
    if way == "reload" { tab.reload() } else { tab.click(way) }
    expect not shows_question(tab) and tab.browser_messages() == []
    expect not tab.is_visible("Every light is on")
  }
}

test "keys make no moves during the question, wherever the focus has gone" {
  set_time_limit(8m)
  tab = open_town()
  tab.point_at(css("canvas"), 20, 300)
  tab.press("d")
  tab.press("r")
  click_here(tab)
  for _ in 0..4 {
    tab.press("d")
    expect shows_question(tab) and tab.texts(css(".count")) == after_one_move
    tab.press("tab")
  }
}

test "a working helper goes on to a new town, but not into a night that's started over" {
  set_time_limit(8m)
  tab = open_town(window: (1280, 720))
  tab.press("a")
  wait(1s)
  tab.press("n")
  town = tab.texts(css(".town"))
  expect town != ["Town 1"] and not shows_question(tab) and tab.is_checked("Let the helper work")

  tab.press("r")
  expect tab.texts(css(".town")) == town and not tab.is_checked("Let the helper work")
}
