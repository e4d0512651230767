import ./samples {
  back_lane, east_breaker, east_feeder, sample, spur, tie, west_breaker, west_feeder,
}

test "a switch leads to a site if it begins a shortest chain from anywhere with power" {
  expect leading_to(sample(0, []), 5) == [west_breaker, east_breaker]
  expect leading_to(sample(0, []), 4) == [east_breaker]
  expect leading_to(sample(0, [west_breaker]), 4) == [east_breaker, west_feeder]
  expect leading_to(sample(0, [west_breaker, west_feeder, back_lane]), 5) == [spur]
}

test "chains leave out fallen lines, and those with a crew" {
  var grid = sample(0, [west_breaker, spur])
  expect leading_to(grid, 5) == [west_feeder]
  grid.damage(spur)
  expect leading_to(grid, 5) == [east_breaker, west_feeder]

  grid.open(spur)
  expect grid.close(west_feeder) is none and leading_to(grid, 5) == [tie]
  grid.take_out(back_lane, 10)
  expect leading_to(grid, 5) == []
}
