import ./known_town { drovers_way, fennel_court, follow_advice, line_named }
import ./words

test "what's shown follows a tap at once, and then the surge as it settles" {
  var world = World(1)
  line = world.night.advice.line() else panic("a night begins with a suggestion")
  :ready(outcome) = copy world.statuses[line] else panic("a suggested switch is ready")
  expect world.loads[line] == 0

  _ = world.operate(line)
  expect world.statuses[line] == :closed
  expect outcome.sites.all(site => world.wave.changes[site].is_lit)
  for burden in outcome.upstream { expect world.loads[burden.line] == burden.watts }

  _ = world.advance(0.15)
  for burden in outcome.upstream { expect 0 < world.loads[burden.line] < burden.watts }
}

test "a second is ten ticks, at any frame rate" {
  frames = each(4, 30, 144)
  var world = World(1)
  _ = world.advance(0.05)
  for _ in 0..3 * frames { _ = world.advance(1 / F32(frames)) }
  expect world.night.ticks == 30 and world.rival.night.ticks == 30
}

fn play_out(edit world: World) {
  world.set_piloted(true)
  while not world.night.is_won() {
    expect world.time < 300
    _ = world.advance(0.1)
  }
}

test "a player who leaves it all to the helper ties with it, and isn't compared with it" {
  set_time_limit(2m)
  var world = World(1)
  play_out(edit world)
  expect world.rival.night.is_won() and world.rival.night.average_wait() == 4 * 60 + 12
  expect words.verdict(world.night, world.rival_night())
    == "The helper lit the town. The average home waited 4 h 12 min, and nothing tripped."
}

test "the helper's score doesn't depend on what the player does" {
  set_time_limit(2m)
  var world = World(1)
  for line, is_closed in copy world.night.grid.wiring.is_closed {
    if not is_closed { _ = world.operate(line) }
  }

  _ = world.advance(10)
  play_out(edit world)
  expect words.verdict(world.night, world.rival_night())
    == "The average home waited 5 h 08 min, and 1 line tripped. The helper alone made it 4 h 12 min."
}

test "a player who beats the helper is told how many homes it has left" {
  set_time_limit(2m)
  var world = World(1)
  while not world.night.is_won() {
    expect world.time < 300

    // This player spots a larger switch than the one that the helper is staying with.
    best = if world.night.advice.step is :close(_) {
      advice.advise(world.night.grid)
    } else {
      world.night.advice
    }

    if best.line() is some(line) { _ = world.operate(copy line) }
    _ = world.advance(0.1)
  }

  expect words.verdict(world.night, world.rival_night())
    == "The average home waited 3 h 37 min, and nothing tripped. The helper alone would still have 1,509 homes in the dark."
}

test "the result gives each place's time without power, and no comparison for a watcher" {
  set_time_limit(2m)
  var world = World(1)
  play_out(edit world)
  expect world.night.ticks == 1032
  expect words.facilities_verdict(world.night, world.rival_night())
    == "The hospital was without power for 2 h 27 min and the waterworks for 33 min, but the care home kept going."
}

test "the result has words for all three kept going, all three lost, and a rival that isn't done" {
  fresh = World(1).night
  var idle = copy fresh
  for _ in 0..301 { _ = idle.tick(:helper) }
  expect words.facilities_verdict(fresh, idle)
    == "All three places kept going. So far, the helper alone has left the hospital without power for 1 min, but kept the waterworks and the care home going."

  for _ in 0..300 { _ = idle.tick(:helper) }
  expect words.facilities_verdict(idle, fresh)
    == "The hospital was without power for 1 h 01 min, the waterworks for 31 min and the care home for 1 min. So far, the helper alone has kept all three going."
}

fn at_work(seed: u32, presses: [Kind]) -> World {
  var world = World(seed)
  world.set_piloted(true)
  for kind in presses { world.toggle_aim(kind) }
  world
}

// Returns what happened to which line on the way.
fn run_to(edit world: World, tick: Int) -> List<Text> {
  var happened = List<News>()
  while world.night.ticks < tick { world.tick(edit happened) }
  happened.map(news => {
    verb = match news.event {
      :closed => "closed"
      :opened => "opened"
      :cut => "cut"
      :refused(_) | :tripped | :fell => "lost"
    }

    "{verb} {words.line_name(world.town.layout, news.line)}"
  })
}

fn listed(world: World, kind: Kind) -> Text {
  (facility, grid) = (world.night.facility(kind), world.night.grid)
  "{words.state(facility.supply(grid))} {words.reading(facility, grid)}"
}

fn said(world: World) -> Text { words.helper_says(world.night, world.town.layout).text }

test "unaimed, the helper lets the hospital run dry, and a gust restarts the care home's generator" {
  set_time_limit(2m)
  var world = at_work(1, []), warned = List<Int>()
  hospital = world.night.facility(:hospital)
  for tick in 1..=400 {
    before = hospital.fuel_ticks(world.night.grid)
    _ = run_to(edit world, tick)
    after = hospital.fuel_ticks(world.night.grid)
    if facilities.Alarm.all.any(alarm => alarm.sounds(before, after)) { warned.push(tick) }
  }

  expect warned == [225, 300]
  expect Kind.all.map(kind => listed(world, kind))
    == ["Without power for 20 min", "On generator 10 min of fuel", "On the grid 53 min of fuel"]
  for (tick, state) in [
    (625, "On the grid 53 min of fuel"),
    (626, "On generator 53 min of fuel"),
    (652, "On generator 48 min of fuel"),
    (653, "On the grid 48 min of fuel"),
  ] {
    _ = run_to(edit world, tick)
    expect listed(world, :care_home) == state
  }
}

test "aimed at the hospital, the helper lights it in four moves, and its rival isn't aimed" {
  set_time_limit(2m)
  var world = at_work(1, [:hospital])
  expect said(world)
    == "Aiming for the hospital. The switch into Oak Hollow would safely relight 143 homes."
  expect run_to(edit world, 55) == [
    "closed the line from Weir substation to Oak Hollow",
    "closed the line from Cherry Walk to Oak Hollow",
    "opened the line from Beacon Rise to Fennel Court",
  ]
  expect world.night.goal is not none and run_to(edit world, 56).size == 1
  expect world.night.goal is none and world.night.grid.dark_homes() == 5602 - 1456
  expect listed(world, :hospital) == "On the grid 49 min of fuel" and world.has_work_to_lose()

  _ = run_to(edit world, 1200)
  expect world.night.is_won()
  expect words.facilities_verdict(world.night, world.rival_night()).ends_with(
    "The helper alone left the hospital without power for 2 h 27 min and the waterworks for 33 min, but kept the care home going."
  )
}

test "aimed at the waterworks, it cuts the line in the way, and then goes back to its usual work" {
  var world = at_work(1, [:hospital, :waterworks])
  expect said(world)
    == "Aiming for the waterworks. Cut the line from Nightingale to School Lane. It’s down."
  expect run_to(edit world, 28) == [
    "cut the line from Nightingale to School Lane",
    "closed the line from School Lane to Wren Park",
  ]
  expect world.night.grid.dark_homes() == 5602 - 972
  expect listed(world, :waterworks) == "On the grid 85 min of fuel"

  usual = "The switch into Weavers Court would safely relight 196 homes."
  world.toggle_aim(:waterworks)
  expect said(world) == usual and said(at_work(1, [:waterworks, :waterworks])) == usual

  // Nor does a place on the grid end the aim at another.
  world.toggle_aim(:hospital)
  world.toggle_aim(:waterworks)
  expect said(world).starts_with("Aiming for the hospital.")
}

test "choosing a place that's on the grid isn't a move" {
  set_time_limit(2m)
  var world = at_work(1, [])
  _ = run_to(edit world, 400)
  world.toggle_aim(:care_home)
  expect not world.has_work_to_lose() and world.rival_night() is none
}

// Town 1, with D pressed this many times before the first tick.
fn after_presses(count: Int) -> World {
  var world = World(1)
  for _ in 0..count { follow_advice(edit world) }
  world
}

fn lit_homes(world: World) -> Int { 5602 - world.night.grid.dark_homes() }

test "with no move, the helper stays with its switch, through a gust too" {
  var world = after_presses(3), lost = List<Text>()
  expect lit_homes(world) == 1415
  for tick in 0..=400 {
    lost += run_to(edit world, tick)
    expect said(world) == drovers_way
  }

  expect lost.size == 1
}

test "D closes the switch that it has stayed with, and it thinks afresh at once" {
  var world = after_presses(3)
  _ = run_to(edit world, 120)
  follow_advice(edit world)
  expect lit_homes(world) == 1545 and said(world) == fennel_court
}

test "meanwhile a larger switch turns green, and can be tapped" {
  var world = after_presses(3)
  _ = run_to(edit world, 120)
  line = line_named("the line from Fennel Court to Cherry Walk")
  expect world.statuses[line] is :ready(_)
  expect words.card(world.night.grid, world.night.facilities, line, world.statuses[line]).title
    == "Close to light 337 homes and the hospital"
  expect world.operate(line).event == :closed and lit_homes(world) == 1752
}

test "a refused tap makes it think afresh" {
  var world = after_presses(3)
  _ = run_to(edit world, 120)
  expect world.operate(line_named("Railyard substation’s breaker")).event == :refused(:being_mended)
  expect said(world) == fennel_court
}

test "set to work, it thinks afresh at once, and closes the larger switch" {
  var world = after_presses(3)
  _ = run_to(edit world, 120)
  stayed_with = world.night.advice.line() else panic("it names Drovers Way")
  world.set_piloted(true)
  expect said(world) == fennel_court and run_to(edit world, 133) == []
  expect run_to(edit world, 134) == ["closed the line from Fennel Court to Cherry Walk"]
  expect lit_homes(world) == 1752 and world.statuses[stayed_with] is not :closed
}

test "an aimed helper stays with nothing" {
  var world = after_presses(3)
  world.toggle_aim(:care_home)
  for (tick, place) in [
    (0, "Chapel Fields"), (5, "Chapel Fields"), (6, "Goose Green"), (40, "Goose Green"),
    (41, "Linden Square"),
  ] {
    _ = run_to(edit world, tick)
    expect said(world).starts_with("Aiming for the care home. The switch into {place} would")
  }
}

test "advice to cut gives way to a switch to close, and the helper stays with that" {
  var world = after_presses(7)
  _ = run_to(edit world, 13)
  expect lit_homes(world) == 1855
  expect said(world) == "Cut the line from Fairground to Saddlers Row. It’s down."
  for tick in 14..=60 {
    _ = run_to(edit world, tick)
    expect said(world) == "The switch into Chapel Fields would safely relight 88 homes."
  }

  follow_advice(edit world)
  expect lit_homes(world) == 1943
  expect said(world) == "The switch into Hatters Row would safely relight 220 homes."
}

test "taken over, it stays with the switch that it had, and its own score is as it was" {
  set_time_limit(2m)
  var world = at_work(1, [])
  expect run_to(edit world, 42).size == 3
  world.set_piloted(false)
  for tick in 42..=100 {
    _ = run_to(edit world, tick)
    expect said(world) == drovers_way
  }

  // The player dawdles, so as to finish after the helper alone has.
  _ = run_to(edit world, 250)
  follow_advice(edit world)
  play_out(edit world)
  expect world.night.ticks > 1032 and world.rival.night.ticks == 1032
  expect words.verdict(world.night, world.rival_night())
    .ends_with("The helper alone made it 4 h 12 min.")
}
