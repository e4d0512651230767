// What to point out on the map while the pointer rests on a switch.
import ./grid { Grid }
import ./status { Status }

pub type Tone = fits | objects

// `sites` are those that a tap would light or darken. `lines` are those that would carry the load,
// or that are the reason for a refusal.
pub data Preview { sites: List<Size> = [], lines: List<(Size, Tone)> = [] }

pub fn of_switch(grid: Grid, line: Size, state: Status) -> Preview {
  match state {
    :ready(outcome) | :too_heavy(outcome) => Preview {
      sites: outcome.sites,
      lines: outcome.upstream.map(
        burden => (burden.line, if burden.watts > burden.rating { Tone.objects } else { Tone.fits })
      ),
    }
    :closed => Preview { sites: grid.sites_fed_by(line) }
    :refuses(:makes_loop) => objection(loop_through(grid, line))
    :refuses(_) => objection(faults_beside(grid, line))
    :idle | :damaged | :mending(_) => Preview {}
  }
}

fn objection(lines: [Size]) -> Preview {
  Preview { lines: lines.map(line => (line, Tone.objects)) }
}

// The loop is the line itself, and its two ends' routes from where they part.
fn loop_through(grid: Grid, line: Size) -> List<Size> {
  ends = grid.wiring.ends[line]
  (one, other) = (grid.wiring.places[ends.a].route, grid.wiring.places[ends.b].route)
  one.filter(step => not other.has(step)) + [line] + other.filter(step => not one.has(step))
}

fn faults_beside(grid: Grid, line: Size) -> List<Size> {
  ends = grid.wiring.ends[line]
  islands = [grid.wiring.island(ends.a), grid.wiring.island(ends.b)]
  var faults = List<Size>()
  for id, other in grid.lines {
    if other.condition is :damaged and islands.has(grid.wiring.island(grid.wiring.ends[id].a)) {
      faults.push(id)
    }
  }

  faults
}
