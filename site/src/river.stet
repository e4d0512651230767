// The river, which winds from north to south through the middle of town. Places are measured from
// the town's center, with y running south, and a house is about ten units wide.
import shading { Vec2, abs, sin, sqrt }

pub const half_width: F32 = 24

pub data River { phase: F32 }

pub fn River.x_at(self, y: F32) -> F32 {
  sin(y * 0.0062 + @phase) * 62 + sin(y * 0.017 + @phase * 3) * 13
}

// How far a place is from the water's edge. It's negative in the water.
pub fn River.distance(self, at: Vec2) -> F32 {
  slope = @x_at(at.y + 0.5) - @x_at(at.y - 0.5)
  abs(at.x - @x_at(at.y)) / sqrt(1 + slope * slope) - half_width
}

pub fn River.separates(self, a: Vec2, b: Vec2) -> Bool { (a.x < @x_at(a.y)) != (b.x < @x_at(b.y)) }
