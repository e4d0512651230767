import ./samples {
  back_lane, east_breaker, east_feeder, sample, spur, tie, west_breaker, west_feeder,
}

fn closes(grid: Grid, goal: Size) -> (Size, Int)? {
  if next_step(grid, goal) is some(:close(chosen)) { (chosen.line, chosen.homes) } else { none }
}

test "of the safe switches that lead there, it closes the one that relights most, even if that's none" {
  expect closes(sample(0, [west_breaker, east_breaker]), 5) == some((east_feeder, 200))
  expect closes(sample(0, [west_breaker, east_breaker]), 3) == some((west_feeder, 100))
  expect closes(sample(0, []), 4) == some((east_breaker, 0))
}

test "it cuts a fallen line that makes such a switch refuse, even one beyond the goal" {
  var grid = sample(0, [west_breaker, tie, back_lane])
  grid.damage(back_lane)
  expect next_step(grid, 3) == :remedy(:cut(back_lane))
}

test "it leaves a heavy switch the fewest homes, even if that parts the goal from it" {
  // Opening the tie leaves the west feeder 150 homes, and opening the spur would leave it 300.
  var grid = sample(60, [west_breaker, tie, spur])
  grid.take_out(east_breaker, 100)
  expect next_step(grid, each(3, 4, 5)) == :remedy(:split(tie))
}

test "it has no step for a heavy switch with nothing to open" {
  expect next_step(sample(60, [west_breaker, west_feeder]), 4) is none
}
