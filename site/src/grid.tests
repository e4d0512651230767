import ./samples {
  back_lane, east_breaker, east_feeder, run_for, sample, spur, tie, west_breaker, west_feeder,
}

test "a switch refuses to tie two substations together" {
  var grid = sample(0, [west_breaker, east_breaker, west_feeder, east_feeder])
  expect grid.close(tie) == :makes_loop
}

test "a switch refuses to make a loop in the dark too" {
  var grid = sample(0, [tie, spur])
  expect grid.close(back_lane) == :makes_loop
}

test "a fault blocks its whole island until it's cut, and the line is mended later" {
  var grid = sample(0, [west_breaker, tie, back_lane])
  grid.damage(back_lane)
  expect grid.close(west_feeder) == :energizes_fault

  grid.open(back_lane)
  expect grid.close(west_feeder) is none and grid.wiring.is_lit(4) and not grid.wiring.is_lit(5)
  expect grid.close(back_lane) == :being_mended

  _ = run_for(edit grid, mending_ticks - 1)
  expect grid.close(back_lane) == :being_mended
  _ = grid.tick()
  expect grid.close(back_lane) is none and grid.wiring.is_lit(5)
}

test "a live line that falls trips only the switch that feeds it" {
  var grid = sample(0, [west_breaker, west_feeder, tie, back_lane])
  grid.damage(back_lane)
  expect grid.wiring.is_lit(3) and not grid.wiring.is_closed[tie]
}

test "opening a switch darkens only what it fed, and leaves other faults as they are" {
  var grid = sample(0, [west_breaker, east_breaker, west_feeder, east_feeder, spur])
  grid.open(spur)
  expect grid.dark_homes() == 50 and grid.wiring.is_lit(3) and grid.wiring.is_lit(4)

  grid = sample(0, [west_breaker, tie, spur])
  grid.damage(tie)
  grid.damage(spur)
  grid.open(tie)
  expect grid.lines[spur].condition == :damaged and grid.close(west_feeder) == :energizes_fault
}

test "a line carries all that's lit below it, surge and all" {
  // After an hour, each home wants 800 + 600 watts.
  grid = sample(60, [west_breaker, west_feeder, spur, back_lane, east_breaker])
  expect List.filled_by(7, line => grid.load_on(line) / 1000) == [490, 0, 490, 0, 0, 350, 280]
}

test "a gross overload trips its line, and the homes go on cooling" {
  var grid = sample(120, [west_breaker, west_feeder, spur])
  expect run_for(edit grid, 200).is_empty()

  expect grid.close(back_lane) is none
  expect run_for(edit grid, 10) == [spur]
  expect grid.wiring.is_lit(3) and not grid.wiring.is_lit(4)
  expect grid.homes[3].waited == 600 and grid.homes[4].waited > 800
}

test "a slight overload is ridden out as the surge settles" {
  var grid = sample(40, [west_breaker, west_feeder, tie, spur])
  expect grid.load_on(west_breaker) == 420_000
  expect run_for(edit grid, 200).is_empty()
  expect grid.load_on(west_breaker) == 280_000
}
