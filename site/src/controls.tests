import test_tabs { css, wait }
import ./viewer { open_town }

with test_tabs

test "the keyboard alone can choose a switch, read its card, throw it and zoom in on it" {
  set_time_limit(8m)
  tab = open_town()
  wait(400ms)

  // The first press starts at the helper's switch.
  tab.press("up")
  expect tab.texts(css(".switch-card b")) == ["Close to light 196 homes"]
  tab.press("down")
  expect tab.texts(css(".switch-card b")) == ["Open to drop 355 homes"]
  tab.press("s")
  expect tab.texts(css(".count")) == ["541 of 5,602 homes lit"]
  expect tab.texts(css(".switch-card b")) == ["Close to light 355 homes"]

  // Zoomed in, the camera keeps up with the arrows as they cross the town.
  label = css(".substation", text: "Railyard in repair")
  at_first_x = tab.bounding_box(label).x
  for _ in 0..3 { tab.press("+") }
  expect tab.bounding_box(label).x < at_first_x - 1000
  for _ in 0..25 {
    tab.press("left")
    card = tab.bounding_box(css(".switch-card"))
    expect card.y > 0 and card.y + card.height < 572
  }

  expect tab.texts(css(".switch-card b")) == ["A crew is here"]
  expect 0 < tab.bounding_box(label).x < 450
  tab.press("escape")
  expect tab.count(css(".switch-card")) == 0
}

test "holding a key does no more than pressing it, unless it's one that takes a step" {
  set_time_limit(8m)
  tab = open_town()
  var repeated = List<Text>()
  for command in commands() {
    // With no move to lose, N and R act at once, so a repeat of either would show.
    if command.id is :new_town { tab.reload() }
    key = command.keys.replace("plus", "+")
    tab.key_down(key)
    wait(1s)
    before = (tab.screen(), tab.is_checked("Let the helper work"))
    tab.key_repeat(key)
    tab.key_up(key)
    if (tab.screen(), tab.is_checked("Let the helper work")) != before { repeated.push(key) }
  }

  steps = ["up", "down", "left", "right", "+", "-"]
  expect repeated.filter(held => not steps.has(held)) == ["d"]
}
