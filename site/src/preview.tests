import ./samples { back_lane, sample, spur, tie, west_breaker, west_feeder }

fn shown(grid: Grid, line: Size) -> Preview { of_switch(grid, line, status.of_line(grid, line)) }

test "a heavy switch shows its path, and which line would be overloaded" {
  expect shown(sample(60, [west_breaker, west_feeder]), tie)
    == Preview { sites: [4], lines: [(west_breaker, :objects), (west_feeder, :fits), (tie, :fits)] }
}

test "a closed switch shows who would go dark" {
  expect shown(sample(0, [west_breaker, west_feeder, spur, back_lane]), spur).sites == [4, 5]
}

test "a refusal shows the loop, or the fault" {
  var grid = sample(0, [west_breaker, west_feeder, spur, back_lane])
  expect shown(grid, tie).lines.map(((line, _)) => line) == [tie, spur, back_lane]

  grid.damage(back_lane)
  expect shown(grid, tie).lines == [(back_lane, :objects)]
}
