// Turns amounts of light into a picture, with the bloom that a lens would add.
import graphics { Frame, Texture }
import shading { Rgb, Vec2, black, direction, smoothstep, transparent, vec2 }

const blur_samples = 20

// Turning by this much each time spreads samples evenly around a point.
const golden_angle: F32 = 2.39996

pub type Bloom { near: Texture, far: Texture }

pub fn bloom(edit frame: Frame, picture: Texture) -> Bloom {
  (width, height) = (max(frame.width / 4, 1), max(frame.height / 4, 1))
  texel = vec2(1 / F32(frame.width), 1 / F32(frame.height))
  bright = frame.render_to_texture(width, height, transparent, (edit pass) => pass.fill(pixel => {
    var sum = black
    for corner in [vec2(-1, -1), vec2(1, -1), vec2(-1, 1), vec2(1, 1)] {
      color = picture.sample(pixel.uv + corner * texel).rgb()
      sum += color * smoothstep(0.25, 1.2, color.r + color.g + color.b)
    }

    sum / 4
  }))

  near = blur(edit frame, bright, 2, 0.009)
  Bloom { near, far: blur(edit frame, near, 4, 0.04) }
}

// `reach` is a fraction of the picture's height. The result is smaller than the picture by `shrink`
// again, since a blur has no detail to lose.
fn blur(edit frame: Frame, picture: Texture, shrink: Int, reach: F32) -> Texture {
  (width, height) = (max(frame.width / 2 / shrink, 1), max(frame.height / 2 / shrink, 1))
  radius = vec2(F32(height) / F32(width), 1) * reach
  frame.render_to_texture(width, height, transparent, (edit pass) => pass.fill(pixel => {
    var sum = black
    for k in 0..blur_samples {
      offset = direction(F32(k) * golden_angle) * ((F32(k) + 0.5) / F32(blur_samples))
      sum += picture.sample(pixel.uv + offset * radius).rgb()
    }

    sum / F32(blur_samples)
  }))
}

pub fn develop(uv: Vec2, picture: Texture, halo: Bloom) -> Rgb {
  light =
    picture.sample(uv).rgb() + halo.near.sample(uv).rgb() * 0.3 + halo.far.sample(uv).rgb() * 0.2
  vignette = 1.2 - (uv - 0.5).length_squared() * 1.1

  // Like film, this deepens the shadows, and lets bright colors fade gently to white.
  (light * vignette).map(amount => max(1 - (-amount * 1.15).exp(), 0).pow(1.25))
}
