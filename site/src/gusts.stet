// The tail of the storm, which brings down a few more lines while the player works.
import random { Rng }
import ./grid { Grid, Line, is_within_ratings }
import ./wiring { source }

// A gust never darkens more neighborhoods than this, so it's a setback and not a fresh start.
const most_sites = 4

// `due` has the ticks of the gusts to come, with the soonest last.
pub type Gusts { due: List<Int>, rng: Rng }

pub fn Gusts.new(take rng: Rng) -> Gusts {
  var dice = rng
  Gusts { due: [dice.between(600, 700), dice.between(280, 380)], rng: dice }
}

// Damages a live line if a gust is due, and returns which.
pub fn Gusts.blow(edit self, edit grid: Grid, ticks: Int) -> Size? {
  claim if result is none { identical(grid, old grid) }
  claim if result is some(line) {
    line < grid.lines.size
      and grid.lines
        == (old grid.lines).with_item_at(line, Line { ..old grid.lines[line], condition: :damaged })
  }

  claim every site in 0..grid.homes.size {
    if grid.wiring.is_lit(site) { old grid.wiring.is_lit(site) }
  }

  claim grid.homes == old grid.homes and grid.wiring.ends == old grid.wiring.ends
  claim if is_within_ratings(old grid) { is_within_ratings(grid) }

  if (try @due.last()) > ticks { return none }
  _ = @due.pop()
  line = try @rng.choice(exposed_lines(grid))
  grid.damage(line)
  line
}

// These are the live lines near the ends of the feeders.
fn exposed_lines(grid: Grid) -> List<Size> {
  var lines = List<Size>()
  for place in grid.wiring.places {
    if place.root != source or place.route.size < 3 { continue }
    (feed, line) = (place.route[place.route.size - 2], place.route[place.route.size - 1])
    if grid.sites_fed_by(feed).size <= most_sites { lines.push(line) }
  }

  lines
}
