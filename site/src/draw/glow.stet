// How each site's streets and windows are lit.
import shading { Rgb, exp, rgb, saturate, smoothstep }
import ../homes
import ../world { World }

// The light spreads from the middle of a site along its streets, by this many units each second.
const street_speed: F32 = 85

// The tints for waits of two hours, three and a half, five, six and a half, and eight. The legend
// in style.css has the same colors.
const tints = [
  rgb(0.02, 0.85, 0.5),
  rgb(0.03, 0.42, 1.0),
  rgb(0.42, 0.16, 1.0),
  rgb(1.0, 0.1, 0.62),
  rgb(1.0, 0.1, 0.07),
]

// `since` is the seconds since the power came or went, and is negative while it's on its way.
// `surge` runs from 0 to 1. A site `is_previewed` if the switch under the pointer would change it.
pub data Glow { is_lit: Bool, since: F32, tint: Rgb, surge: F32, is_previewed: Bool }

pub fn of_sites(world: World, previewed: [Size]) -> List<Glow> {
  // Windows are lit just where there's power.
  claim result.size == world.night.grid.homes.size
    and every site, glow in result { glow.is_lit == world.night.grid.wiring.is_lit(site) }

  List.filled_by(world.wave.changes.size, site => {
    (change, neighborhood) = (world.wave.changes[site], world.night.grid.homes[site])
    Glow {
      is_lit: change.is_lit,
      since: world.time - change.time,
      tint: tint_for(F32(neighborhood.waited) / F32(60 * homes.ticks_per_minute)),
      surge: F32(neighborhood.surge) / F32(homes.most_surge),
      is_previewed: previewed.has(site),
    }
  })
}

pub fn tint_for(hours: F32) -> Rgb {
  step = saturate((hours - 2) / 6) * 4
  below = step.to_int_clamped(0, 3)
  tints[below].mix(tints[below + 1], step - F32(below))
}

// The seconds since the light reached this far along the streets.
pub fn Glow.age(self, distance: F32) -> F32 { @since - distance / street_speed }

// From 0 to 1. Lights come on with a short fade, and die with a flicker.
pub fn Glow.level(self, distance: F32) -> F32 {
  if @is_lit {
    smoothstep(0, 0.18, @age(distance))
  } else {
    smoothstep(0.5, 0.1, @since) * (0.6 + 0.4 * (@since * 45 + distance).sin())
  }
}

// Lights are brightest as they wake, and ease off as the surge settles.
pub fn Glow.brightness(self, distance: F32) -> F32 {
  flare = if @is_lit { exp(-max(@age(distance), 0) * 2.2) } else { 0 }
  @level(distance) * (1.4 + flare * 3.5 + @surge * 1.1)
}

expect tint_for(0) == tints[0] and tint_for(5) == tints[2] and tint_for(30) == tint_for(8)
