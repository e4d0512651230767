// The GPU, and what it draws.
import shading { Vec2, direction, vec2 }
import test_tabs { BrowserTab, becomes_true, css, open_tab, wait }
import ./draw/scene { Scene }
import ./draw/weather
import ./known_town { drovers_way, fennel_court, follow_advice, line_named }
import ./town { Town }
import ./viewer {
  after_one_move, badge_color, brightest, brightness, camera, color_of, draw_frame, hold_view,
  lamp_color, open_town, tap, window_color,
}
import ./world { World }

with test_tabs

test "a browser with no GPU is told what's missing" {
  expect open_tab("/").has_text(css("main"), "needs WebGPU")
}

test "the river is darker than the snow on its bank" {
  set_time_limit(8m)
  tab = open_town()
  draw_frame(tab)
  water = vec2(World(known_town.seed).town.layout.river.x_at(-470), -470)
  expect brightness(color_of(tab, water)) < brightness(color_of(tab, water + vec2(36, 0))) - 20
}

test "lit neighborhoods have golden windows, and lamps tinted by their wait" {
  set_time_limit(8m)
  (tab, twin) = (open_town(), World(known_town.seed))
  wait(4s)
  draw_frame(tab)

  grid = twin.night.grid
  sites =
    List.filled_by(grid.homes.size, site => Size(site)).filter(site => grid.homes[site].count > 0)
  lit = sites.filter(site => grid.wiring.is_lit(site)).sorted_by(site => grid.homes[site].waited)
  for site in lit {
    windows = window_color(tab, twin.town, site)
    expect windows.r > 130 and windows.r > windows.b + 15
  }

  for site in sites.filter(other => not grid.wiring.is_lit(other))[..6] {
    expect window_color(tab, twin.town, site).r < 60
  }

  // A short wait is green, and a longer one is blue.
  soonest = lamp_color(tab, twin.town, lit[0])
  latest = lamp_color(tab, twin.town, lit[lit.size - 1])
  expect soonest.g > soonest.r + 30 and latest.b > latest.r + 20
  expect soonest.g - soonest.b > latest.g - latest.b + 15
}

test "a substation's gauge shows its load, and pulses run outward along its line" {
  set_time_limit(8m)
  (tab, twin) = (open_town(), World(known_town.seed))
  wait(2s)
  draw_frame(tab)
  for breaker in 0..4 {
    center = twin.town.layout.sites[breaker + 1].at
    (just_past_top, just_before_top) = (center + vec2(4, -25.7), center + vec2(-4, -25.7))
    expect (brightness(color_of(tab, just_past_top)) > 450) == (twin.loads[breaker] > 0)
    expect brightness(color_of(tab, just_before_top)) < 350
  }

  // A pulse moves 19 units between these two frames.
  span = twin.town.layout.spans[twin.loads.find_where(watts => watts > 0) else panic("one is lit")]
  inward = (span.to - span.from).normalize_or_zero()
  places = List.filled_by(34, k => span.switch - inward * (100 - F32(k) * 2.5))
  before = brightest(tab, places)
  draw_frame(tab)
  expect 5 <= (brightest(tab, places) - before).floor_mod(34) <= 10
}

test "tapping a green switch lights its neighborhood, and tapping a red cross cuts the line" {
  set_time_limit(8m)
  (tab, twin) = (open_town(), World(known_town.seed))
  ready = twin.night.advice.line() else panic("a night begins with a suggestion")
  :ready(outcome) = twin.statuses[ready] else panic("a suggested switch is ready")
  fallen = twin.statuses.find(:damaged) else panic("a night begins with faults")
  (switch, fault) = (twin.town.layout.spans[ready].switch, twin.town.layout.spans[fallen].switch)
  wait(1s)
  draw_frame(tab)
  (ring, cross) = (badge_color(tab, switch), color_of(tab, fault))
  expect ring.g > ring.r + 80 and cross.r > cross.g + 100
  expect window_color(tab, twin.town, outcome.sites[0]).r < 60

  tap(tab, switch)
  tap(tab, fault)
  draw_frame(tab)
  flash = color_of(tab, fault + vec2(0, 20))
  expect flash.r > flash.b + 20

  wait(4s)
  draw_frame(tab)
  expect window_color(tab, twin.town, outcome.sites[0]).r > 130
  beacon = color_of(tab, fault)
  expect beacon.r > beacon.b and beacon.g > cross.g + 20
}

test "lightning brightens the snow when a gust brings a line down" {
  set_time_limit(8m)
  tab = open_town()
  tab.press("a")
  fields = List.filled_by(6, k => vec2(-860 + F32(k) * 20, 330))
  wait(20s)
  draw_frame(tab)
  calm = fields.sum(at => brightness(color_of(tab, at)))

  expect becomes_true(20s, () => tab.has_text(css("main"), "A gust has brought down"))
  draw_frame(tab)
  expect fields.sum(at => brightness(color_of(tab, at))) > calm * 5 / 4
}

test "snowflakes are drawn over the fields" {
  set_time_limit(8m)
  tab = open_town()

  // The help holds the clock at 0, so the test knows where each flake is.
  tab.press("?")
  wait(400ms)
  draw_frame(tab)
  scene = Scene { view: camera().rectangle(), time: 0, pixel: 2, symbol_size: 1, lightning: 0 }

  quads = List.filled_by(weather.flake_count, flake => weather.quad(u32(flake), scene))
  flakes = quads.filter(quad => quad.across.x > 3 and 420 < quad.center.y.abs() < 490)
  expect flakes.size > 10
  on_flakes = flakes.sum(quad => brightness(color_of(tab, quad.center)))
  beside = flakes.sum(quad => brightness(color_of(tab, quad.center + vec2(0, 8))))
  expect on_flakes > beside * 3 / 2
}

fn has_ring(tab: BrowserTab, switch: Vec2) -> Bool {
  ring = List.filled_by(8, k => color_of(tab, switch + direction(F32(k) * 0.785) * 22.7))
  ring.all(color => brightness(color) > 480)
}

test "the helper's switch has a pale ring around it, and other green switches don't" {
  set_time_limit(8m)
  (tab, twin) = (open_town(), World(known_town.seed))
  wait(400ms)
  draw_frame(tab)
  for line, state in twin.statuses {
    if state is not :ready(_) { continue }
    expect has_ring(tab, twin.town.layout.spans[line].switch) == (twin.night.advice.line() == line)
  }
}

test "the ring, the words and the button stay with one switch, though a larger one turns green" {
  set_time_limit(8m)
  tab = open_town()
  var twin = World(known_town.seed)
  for _ in 0..3 {
    tab.press("d")
    follow_advice(edit twin)
  }

  spans = twin.town.layout.spans
  suggested = spans[twin.night.advice.line() else panic("it names Drovers Way")].switch
  larger = spans[line_named("the line from Fennel Court to Cherry Walk")].switch
  hold_view(tab)
  wait(12s)
  draw_frame(tab)
  expect tab.texts(css(".hint")) == [drovers_way]
  expect has_ring(tab, suggested) and not has_ring(tab, larger)
  badge = badge_color(tab, larger)
  expect badge.g > badge.r + 80

  // A switch flashes as it closes, which would pass for a ring.
  tab.click("Close it")
  hold_view(tab)
  wait(1600ms)
  draw_frame(tab)
  expect tab.texts(css(".count")) == ["1,545 of 5,602 homes lit"]
  expect tab.texts(css(".hint")) == [fennel_court]
  expect has_ring(tab, larger) and not has_ring(tab, suggested)
}

test "a switch turns from green to amber once the surges ahead of it leave no room" {
  set_time_limit(8m)
  tab = open_town()
  var twin = World(known_town.seed)
  statuses_before = copy twin.statuses

  var turned: Size? = none
  while turned is none {
    line = twin.night.advice.line() else panic("the helper has something to do")
    tab.click("Close it")
    _ = twin.operate(line)
    for other, state in twin.statuses {
      if state is :too_heavy(_) and statuses_before[other] is :ready(_) { turned = other }
    }
  }

  hold_view(tab)
  draw_frame(tab)
  ring = badge_color(tab, twin.town.layout.spans[turned else panic("the loop found one")].switch)
  expect ring.r > ring.g + 40 and ring.g > ring.b + 40
}

test "an overloaded line turns red and trips, and its homes go dark again" {
  set_time_limit(8m)
  tab = open_town()
  var twin = World(known_town.seed)
  wait(400ms)

  // Taps take no time, so the surges pile up until the last one is too much.
  var overloaded: Size? = none
  while overloaded is none {
    line = twin.statuses.find_where(
      state => state is :too_heavy(outcome) and outcome.peak_percent() > 112
    )
      else twin.night.advice.line()
      else panic("the helper has something to do")
    if twin.statuses[line] is :too_heavy(outcome) {
      overloaded = outcome.upstream.max_by(burden => burden.percent())?.line
    }

    tap(tab, twin.town.layout.spans[line].switch)
    _ = twin.operate(line)
  }

  span = twin.town.layout.spans[overloaded else panic("the loop found one")]
  draw_frame(tab)
  wire = color_of(tab, span.switch.mix(span.to, 0.35))
  expect wire.r > wire.g + 50

  lit_before = tab.texts(css(".count"))
  expect becomes_true(4s, () => tab.has_text(css("main"), "An overload tripped"))
  expect tab.texts(css(".count")) != lit_before
}

test "the night goes on where it was after the GPU is lost" {
  set_time_limit(8m)
  tab = open_town()
  tab.press("d")
  hold_view(tab)
  tab.lose_gpu()
  wait(12s)
  draw_frame(tab)
  expect tab.texts(css(".count")) == after_one_move
  town = Town(known_town.seed)
  relit =
    town.layout.sites.find_where(site => site.name == "Weavers Court") else panic("it's in town")
  expect window_color(tab, town, relit).r > 130
}
