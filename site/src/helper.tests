import ./samples {
  SampleLine, back_lane, east_breaker, east_feeder, run_for, sample, spur, tie, west_breaker,
  west_feeder,
}

test "the helper picks the switch that lights the most homes" {
  grid = sample(0, [west_breaker, east_breaker, spur])
  expect suggest(grid) == Suggestion { line: east_feeder, homes: 200, peak_percent: 20 }
}

test "it passes over a larger island whose surge wouldn't fit" {
  // With no surge, 300 homes take 240 kW of the breaker's 400. After an hour they take 420.
  expect suggest(sample(0, [west_breaker, west_feeder]))?.line == tie
  expect suggest(sample(60, [west_breaker, west_feeder]))?.line == spur
}

test "it waits for one surge to settle before it adds another" {
  // 350 homes that each want 1,200 watts are too many, until the first 150 have settled a little.
  var grid = sample(40, [west_breaker, west_feeder, spur])
  expect suggest(grid) is none

  _ = run_for(edit grid, 60)
  expect suggest(grid)?.line == tie
}

test "it never suggests a switch that would energize a fault" {
  var grid = sample(0, [west_breaker, east_breaker, back_lane])
  expect suggest(grid)?.line == east_feeder
  grid.damage(back_lane)
  expect suggest(grid)?.line == west_feeder
}

test "it has nothing to suggest once every home is lit" {
  expect suggest(sample(0, [west_breaker, west_feeder, tie, spur])) is none
}

test "nothing trips after a suggested switch" (minutes: u8, flips: List<SampleLine>, pause: u8) {
  var grid = sample(minutes, [])
  for line in flips {
    is_harmless = forecast.of_closing(grid, line)?.is_safe() == true
    if is_harmless { _ = grid.close(line) } else { grid.open(line) }
  }

  while suggest(grid) is some(suggestion) {
    expect grid.close(suggestion.line) is none
    for id, line in grid.lines { expect grid.load_on(id) <= line.rating }
    expect run_for(edit grid, Size(pause)).is_empty()
  }
}

test "homes that have just been dropped are fed another way, even by a fuller line" {
  var grid = sample(0, [west_breaker, east_breaker, west_feeder, east_feeder])
  expect suggest(grid)?.line == back_lane

  expect grid.close(back_lane) is none
  grid.open(back_lane)
  expect suggest(grid)?.line == spur
}
