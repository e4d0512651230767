import test_tabs { css, wait }
import ./grid
import ./viewer { open_town, tap }
import ./world { World }

with test_tabs

test "the helper's button relights as many homes as it promised" {
  set_time_limit(2m)
  tab = open_town()
  expect tab.texts(css(".count")) == ["896 of 5,602 homes lit"]
  expect tab.texts(css(".hint"))
    == ["The switch into Weavers Court would safely relight 196 homes."]
  tab.click("Close it")
  expect tab.texts(css(".count")) == ["1,092 of 5,602 homes lit"]
}

test "each substation's label gives its load, which falls as the surge settles" {
  set_time_limit(2m)
  tab = open_town()
  wait(8s)
  expect tab.texts(css(".substation"))
    == ["Railyard in repair", "Weir 24%", "Gasworks 13%", "Foundry 24%"]
  expect tab.texts(css(".wait")) == ["Average wait 3 h 26 min"]
}

test "a switch that refuses says why, and lights nobody" {
  set_time_limit(2m)
  (tab, twin) = (open_town(), World(viewer.seed))
  wait(400ms)
  for (reason, text) in [
    (grid.Refusal.makes_loop, "form a loop"),
    (grid.Refusal.energizes_fault, "energize a damaged line"),
  ] {
    line = twin.statuses.find(:refuses(reason)) else panic("this town has one")
    tap(tab, twin.town.layout.spans[line].switch)
    expect tab.has_text(css(".toast"), text)
  }

  expect tab.texts(css(".count")) == ["896 of 5,602 homes lit"]
}
