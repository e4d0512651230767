import ./words

test "what's shown follows a tap at once, and then the surge as it settles" {
  var world = World(1)
  line = world.night.advice.line() else panic("a night begins with a suggestion")
  :ready(outcome) = copy world.statuses[line] else panic("a suggested switch is ready")
  expect world.loads[line] == 0

  _ = world.operate(line)
  expect world.statuses[line] == :closed
  expect outcome.sites.all(site => world.wave.changes[site].is_lit)
  for burden in outcome.upstream { expect world.loads[burden.line] == burden.watts }

  _ = world.advance(0.15)
  for burden in outcome.upstream { expect 0 < world.loads[burden.line] < burden.watts }
}

test "a second is ten ticks, at any frame rate" {
  frames = each(4, 30, 144)
  var world = World(1)
  _ = world.advance(0.05)
  for _ in 0..3 * frames { _ = world.advance(1 / F32(frames)) }
  expect world.night.ticks == 30 and world.rival.night.ticks == 30
}

fn play_out(edit world: World) {
  world.set_piloted(true)
  while not world.night.is_over() {
    expect world.time < 300
    _ = world.advance(0.1)
  }
}

test "a player who leaves it all to the helper ties with it, and isn't compared with it" {
  set_time_limit(2m)
  var world = World(1)
  play_out(edit world)
  expect world.rival.night.is_over() and world.rival.night.average_wait() == 4 * 60 + 12
  expect words.verdict(world.night, world.rival_night())
    == "The helper lit the town. The average home waited 4 h 12 min, and nothing tripped."
}

test "the helper's score doesn't depend on what the player does" {
  set_time_limit(2m)
  var world = World(1)
  for line, is_closed in copy world.night.grid.wiring.is_closed {
    if not is_closed { _ = world.operate(line) }
  }

  _ = world.advance(10)
  play_out(edit world)
  expect words.verdict(world.night, world.rival_night())
    == "The average home waited 5 h 08 min, and 1 line tripped. The helper alone made it 4 h 12 min."
}

test "a player who beats the helper is told how many homes it has left" {
  set_time_limit(2m)
  var world = World(1)
  while not world.night.is_over() {
    expect world.time < 300
    if world.night.advice.line() is some(line) { _ = world.operate(line) }
    _ = world.advance(0.1)
  }

  expect words.verdict(world.night, world.rival_night())
    == "The average home waited 3 h 37 min, and nothing tripped. The helper alone would still have 1,509 homes in the dark."
}

test "the result gives each place's time without power, and no comparison for a watcher" {
  set_time_limit(2m)
  var world = World(1)
  play_out(edit world)
  expect world.night.ticks == 1032
  expect words.facilities_verdict(world.night, world.rival_night())
    == "The hospital was without power for 2 h 27 min and the waterworks for 33 min, but the care home kept going."
}

test "the result has words for all three kept going, all three lost, and a rival that isn't done" {
  fresh = World(1).night
  var idle = copy fresh
  for _ in 0..301 { _ = idle.tick() }
  expect words.facilities_verdict(fresh, idle)
    == "All three places kept going. So far, the helper alone has left the hospital without power for 1 min, but kept the waterworks and the care home going."

  for _ in 0..300 { _ = idle.tick() }
  expect words.facilities_verdict(idle, fresh)
    == "The hospital was without power for 1 h 01 min, the waterworks for 31 min and the care home for 1 min. So far, the helper alone has kept all three going."
}
