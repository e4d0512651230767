import ./samples {
  back_lane, east_breaker, east_feeder, sample, spur, tie, west_breaker, west_feeder,
}

test "each switch says what a tap would do" {
  var grid = sample(60, [west_breaker, west_feeder])
  expect of_line(grid, west_feeder) == :closed and of_line(grid, back_lane) == :idle
  expect of_line(grid, spur) is :ready(light) and light.homes == 50 and light.peak_percent() == 53
  expect of_line(grid, tie) is :too_heavy(heavy) and heavy.peak_percent() == 105

  expect grid.close(back_lane) is none
  grid.damage(back_lane)
  expect of_line(grid, back_lane) == :damaged and of_line(grid, tie) == :refuses(:energizes_fault)

  grid.open(back_lane)
  expect of_line(grid, back_lane) == :mending(300)
}

test "green ends at exactly a line's rating" {
  // The 250 homes take just the spur's 200 kW, and after one dark tick they want 500 watts more.
  grid = sample(0, [west_breaker, west_feeder, back_lane])
  expect of_line(grid, spur) is :ready(full) and full.peak_percent() == 100
  expect of_line(grid.cooled(1), spur) is :too_heavy(over) and over.peak_percent() == 101
}

test "a switch between two lit sites refuses" {
  grid = sample(0, [west_breaker, west_feeder, east_breaker, east_feeder])
  expect of_line(grid, tie) == :refuses(:makes_loop)
}
