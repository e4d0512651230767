// Which switches lead to a dark site. A chain may have open lines and closed ones, but none that
// has fallen or has a crew on it.
import ./grid { Grid }

// Whether a chain of at most `length` lines runs from the site to the goal.
spec fn is_within(grid: Grid, site: Size, goal: Size, length: Size) -> Bool {
  if site == goal { return true }
  length > 0 and any line in 0..grid.lines.size {
    grid.lines[line].condition is :sound
      and grid.wiring.ends[line].has(site)
      and is_within(grid, grid.wiring.ends[line].opposite(site), goal, length - 1)
  }
}

// Whether the line, and at most `rest` more, make a chain from somewhere with power to the goal.
spec fn begins_chain(grid: Grid, line: Size, goal: Size, rest: Size) -> Bool {
  if line >= grid.lines.size or grid.lines[line].condition is not :sound { return false }
  ends = grid.wiring.ends[line]
  (grid.wiring.is_lit(ends.a) and is_within(grid, ends.b, goal, rest))
    or (grid.wiring.is_lit(ends.b) and is_within(grid, ends.a, goal, rest))
}

// The line begins a chain, and no line begins a shorter one.
pub spec fn leads_to(grid: Grid, line: Size, goal: Size) -> Bool {
  any rest in 0..grid.homes.size {
    begins_chain(grid, line, goal, rest) and every shorter in 0..rest {
      every other in 0..grid.lines.size { not begins_chain(grid, other, goal, shorter) }
    }
  }
}

// Spreads out from the goal, a line at a time, until it meets power.
pub fn leading_to(grid: Grid, goal: Size) -> List<Size> {
  claim every line: Size { result.has(line) == leads_to(grid, line, goal) }

  var is_near = List.filled_by(grid.homes.size, site => site == goal)
  for rest in 0..grid.homes.size {
    invariant marks_within(is_near, grid, goal, rest)
    invariant every shorter in 0..rest {
      every other in 0..grid.lines.size { not begins_chain(grid, other, goal, shorter) }
    }

    found = lines_from_power(grid, is_near)
    prove every line: Size { found.has(line) == begins_chain(grid, line, goal, rest) }
    if not found.is_empty() { return found }
    is_near = spread(grid, is_near, goal)
  }

  []
}

spec fn marks_within(is_near: [Bool], grid: Grid, goal: Size, length: Size) -> Bool {
  is_near.size == grid.homes.size
    and every site, is_marked in is_near { is_marked == is_within(grid, site, goal, length) }
}

fn lines_from_power(grid: Grid, is_near: [Bool]) -> List<Size> {
  claim every line: Size {
    result.has(line) == (line < grid.lines.size and brings_power(grid, line, is_near))
  }

  var lines = List<Size>()
  for line in 0..grid.lines.size {
    if brings_power(grid, line, is_near) { lines.push(line) }
  }

  lines
}

fn brings_power(grid: Grid, line: Size, is_near: [Bool]) -> Bool {
  ends = grid.wiring.ends[line]
  joins = (grid.wiring.is_lit(ends.a) and is_near[ends.b])
    or (grid.wiring.is_lit(ends.b) and is_near[ends.a])
  joins and grid.lines[line].condition is :sound
}

// Marks the goal, and every site that's one line from a near one.
fn spread(grid: Grid, is_near: [Bool], goal: Size) -> List<Bool> {
  var is_reached = List.filled_by(is_near.size, site => site == goal)
  for line, ends in grid.wiring.ends {
    if grid.lines[line].condition is not :sound { continue }
    if is_near[ends.a] { is_reached[ends.b] = true }
    if is_near[ends.b] { is_reached[ends.a] = true }
  }

  is_reached
}
