import test_tabs { BrowserTab, becomes_true, css, wait }
import ./viewer { open_town, town_number }
import ./world { World }

with test_tabs

test "a town that N leads to can be found again by its address" {
  set_time_limit(8m)
  for address in ["/", "/?town=abc"] {
    tab = open_town(address: "/?town=7")
    tab.visit(address)
    first = town_number(tab)
    tab.press("n")
    (second, homes) = (town_number(tab), tab.texts(css(".count")))
    expect second != first

    tab.reload()
    expect town_number(tab) == second and tab.texts(css(".count")) == homes

    // Neither town added an entry to the history.
    tab.back()
    expect town_number(tab) == "7"
    tab.close()
  }
}

// Besides agreeing with the page, the address has to give the very town that's being played.
fn expect_address_gives_town(tab: BrowserTab) {
  seed = town_number(tab).to_int() else panic("it's a number")
  total = World(u32(seed)).night.grid.homes.sum(site => Int(site.count))
  expect tab.has_text(css(".count"), " of {total.with_commas()} homes")
}

test "whatever address is opened, it then names the town that's being played" {
  set_time_limit(8m)
  tab = open_town()
  for asked in ["", "0", "007", "-1", "1.5", "4294967297", "99999999999999999999", "3&town=4"] {
    tab.visit("/?town={asked}")
    expect_address_gives_town(tab)
  }
}

test "however a town is reached, the address names it" {
  set_time_limit(32m)
  tab = open_town()

  // A fragment adds an entry to the history, so Back brings town 1's address to the same page.
  tab.visit("/?town=1#top")
  for step in ["n", "back", "New town", "d", "n", "Keep playing", "n", "Leave this town", "r"] {
    if step == "back" {
      tab.back()
    } else if step.size == 1 {
      tab.press(step)
    } else {
      tab.click(step)
    }

    expect_address_gives_town(tab)
  }

  for is_asked_for in [true, false] {
    tab.visit("/?town=1")
    tab.press("a")
    expect becomes_true(200s, () => tab.is_visible("Every light is on"))
    wait(3s)
    if is_asked_for { tab.click("Next town") } else { wait(25s) }
    expect town_number(tab) != "1"
    expect_address_gives_town(tab)
  }
}
