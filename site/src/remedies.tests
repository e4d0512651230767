import ./samples {
  back_lane, east_breaker, east_feeder, run_for, sample, spur, tie, west_breaker, west_feeder,
}

test "a damaged line is to be cut, and then the crew waited for" {
  var grid = sample(0, [west_breaker, west_feeder, back_lane])
  grid.damage(back_lane)
  expect find(grid) == :cut(back_lane)

  grid = sample(0, [west_breaker])
  grid.take_out(west_feeder, 100)
  expect find(grid) == :wait_for_crews
}

test "a switch that will fit once the surge has passed is waited for" {
  expect find(sample(40, [west_breaker, west_feeder, spur])) == :wait_for_surges
}

test "an island that's too large to wake at once is split" {
  // All 350 homes would want 490 kW of the breaker's 400. Without site 4, they want 210.
  expect find(sample(60, [west_breaker, spur, back_lane])) == :split(back_lane)
}

test "lit homes are shifted to another substation to make room" {
  // Site 5 wakes at 170 kW. The west breaker has only 160 to spare, for as long as it feeds site 4.
  grid = sample(250, [west_breaker, east_breaker, west_feeder, tie]).settled().cooled(50)
  expect helper.suggest(grid) is none
  expect find(grid) == :shift(tie)
}

test "the helper admits it when nothing would help, and knows when it's done" {
  // Site 5 now wakes at 250 kW, which is more than either of its lines can carry.
  expect find(sample(0, [east_breaker, east_feeder, tie]).cooled(5000)) == :stuck
  expect find(sample(0, [east_breaker, east_feeder, tie, spur])) == :finished
}

test "a substation that has just been switched on is no surge to wait for" {
  // Site 5 is too cold for either of its lines. The west substation has no homes to be cold, so
  // the helper goes straight on to handing it site 3.
  var grid = sample(0, [east_breaker, east_feeder, tie]).cooled(5000)
  expect grid.close(west_breaker) is none
  expect find(grid) == :shift(tie)
}

test "a wait lapses in the tick that its surge or its repair ends" {
  var grid = sample(2, [west_breaker, west_feeder])
  grid.take_out(spur, 10)
  for tick in 1..=10 {
    _ = grid.tick()
    expect Remedy.wait_for_surges.has_lapsed(grid) == (tick >= 7)
    expect Remedy.wait_for_crews.has_lapsed(grid) == (tick == 10)
  }
}

test "a line that has been opened three times isn't shifted again" {
  var grid = sample(250, [west_breaker, east_breaker, west_feeder, tie]).settled().cooled(50)
  for _ in 0..3 {
    expect find(grid) == :shift(tie)
    grid.open(tie)
    expect grid.close(tie) is none
  }

  expect find(grid) != :shift(tie)
}

test "with every home lit, it names the line that's fullest for its size, until none is over" {
  // The west breaker carries 490 kW of its 400, and the spur 350 kW of its 200.
  var grid = sample(60, [west_breaker, west_feeder, spur, back_lane])
  expect (grid.load_on(west_breaker), grid.load_on(spur)) == (490_000, 350_000)
  expect find(grid) == :wait_for_overload(spur)

  grid.open(back_lane)
  expect grid.close(tie) is none and find(grid) == :wait_for_overload(west_breaker)
  expect find(grid.settled()) == :finished
}
