// Remembers which ground is built on, so that nothing is put on top of anything else.
import shading { Vec2 }

// No two things' radii add up to more than this, so only neighboring squares can clash.
const square_size: F32 = 32

data Plot { at: Vec2, radius: F32 }

pub type Land { plots: Map<(Int, Int), List<Plot>> = Map() }

pub fn Land.new() -> Land { Land {} }

fn square_of(at: Vec2) -> (Int, Int) {
  ((at.x / square_size).floor().to_int_clamped(), (at.y / square_size).floor().to_int_clamped())
}

pub fn Land.occupy(edit self, at: Vec2, radius: F32) {
  @plots.get_or_insert(square_of(at), []).push(Plot { at, radius })
}

pub fn Land.is_free(self, at: Vec2, radius: F32) -> Bool {
  (column, row) = square_of(at)
  for x in column - 1..=column + 1 {
    for y in row - 1..=row + 1 {
      plots = @plots.get((x, y)) else continue
      if plots.any(plot => (plot.at - at).length() < plot.radius + radius) { return false }
    }
  }

  true
}
