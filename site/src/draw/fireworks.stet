// Fireworks over the river, once the night is won. They have no state, since the time since the
// win says where each star is.
import math { tau }
import shading { Vec2, direction, exp, random, rgb, smoothstep, sqrt, vec2 }
import ../river { River }
import ./glow
import ./sparks { Spark, flight }

const seconds_between: F32 = 0.55
const climb_seconds: F32 = 0.8
const burn_seconds: F32 = 2.4
const star_count = 110
const shell_count = 40

// `seconds` is how long ago the night was won.
pub fn stars(seconds: F32, river: River) -> List<Spark> {
  var all = List<Spark>()
  for shell in 0..shell_count {
    age = seconds - 1 - F32(shell) * seconds_between - random(shell * 5) * 0.4
    y = random(shell * 5 + 1) * 620 - 180
    barge = vec2(river.x_at(y), y)
    peak = barge + vec2((random(shell * 5 + 2) - 0.5) * 700, -190)
    if 0 < age < climb_seconds { all.push(rocket(barge, peak, age / climb_seconds)) }
    if 0 < age - climb_seconds < burn_seconds {
      all.append(burst(shell, peak, age - climb_seconds))
    }
  }

  all
}

fn rocket(barge: Vec2, peak: Vec2, progress: F32) -> Spark {
  eased = progress * (2 - progress)
  Spark { at: barge.mix(peak, eased), tail: barge.mix(peak, eased * 0.8), color: rgb(3, 2, 1) }
}

// The stars lie on a sphere, so they crowd toward its rim. They take the streets' tints.
fn burst(shell: Int, peak: Vec2, age: F32) -> List<Spark> {
  tint = glow.tint_for(2 + random(shell * 5 + 3) * 6)
  size = 80 + random(shell * 5 + 4) * 70
  List.filled_by(star_count, star => {
    depth = random(shell * 1000 + star)
    thrown = direction(F32(star) * F32(tau) / F32(star_count)) * sqrt(1 - depth * depth) * size
    fade = smoothstep(burn_seconds - depth, 0.4, age)
    Spark {
      at: peak + flight(thrown, age),
      tail: peak + flight(thrown, max(age - 0.3, 0)),
      color: (tint + exp(-age * 2.5) + 0.12) * (fade * 7),
    }
  })
}
