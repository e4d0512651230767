test "what's shown follows a tap at once, and then the surge as it settles" {
  var world = World(1)
  line = world.night.advice.line() else panic("a night begins with a suggestion")
  :ready(outcome) = copy world.statuses[line] else panic("a suggested switch is ready")
  expect world.loads[line] == 0

  _ = world.operate(line)
  expect world.statuses[line] == :closed
  expect outcome.sites.all(site => world.wave.changes[site].is_lit)
  for burden in outcome.upstream { expect world.loads[burden.line] == burden.watts }

  _ = world.advance(0.15)
  for burden in outcome.upstream { expect 0 < world.loads[burden.line] < burden.watts }
}
