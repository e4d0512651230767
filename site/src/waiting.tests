import ./samples { back_lane, sample, spur, west_breaker, west_feeder }

test "after an hour on the grid, a dark home wants 600 watts more, and a lit one has settled" {
  later = left_alone(sample(30, [west_breaker, west_feeder]), 300)
  expect later.homes[3].demand() == 100 * 800 and later.homes[3].waited == 150
  expect later.homes[4].demand() == 200 * (800 + 300 + 600) and later.homes[4].waited == 450
}

test "a line that's overloaded by a hair trips after six seconds, and by half in under one" {
  // With no surge, the 250 homes below the spur take just its 200 kW.
  grid = sample(0, [west_breaker, west_feeder, spur, back_lane])
  expect wait_out_overload(grid, spur) == Overload { ticks: 0, trips: 0 }
  expect wait_out_overload(derated(grid, spur, 199_999), spur) == Overload { ticks: 61, trips: 1 }
  expect wait_out_overload(derated(grid, spur, 133_000), spur) == Overload { ticks: 7, trips: 1 }
}

fn derated(grid: Grid, line: Size, watts: Size) -> Grid {
  var ratings = grid.lines.map(each_line => each_line.rating)
  ratings[line] = watts
  Grid.new(grid.wiring, ratings, grid.homes)
}
