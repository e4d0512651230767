// What a neighborhood's homes ask of the grid. They grow cold in the dark, so when the power comes
// back every heater and refrigerator starts at once, and the surge dies away as they catch up.

// Time passes in ticks. Each is a tenth of a second on the screen, and twelve seconds in the town.
pub const ticks_per_minute = 5

pub const settled_watts = 800

// After seven hours all that can run is waiting to, and a longer outage adds nothing.
pub const most_surge = 4200
pub const surge_per_dark_tick = 2

pub type Surge = Int where 0 <= it <= most_surge

// `surge` is the watts that each home wants on top of `settled_watts`. `waited` adds up all the
// ticks that they've spent in the dark.
pub data Homes { count: u16, surge: Surge = 0, waited: Int = 0 }

// The watts that they draw if they're lit, or would draw at once if they woke.
pub fn Homes.demand(self) -> Int { Int(@count) * (settled_watts + @surge) }

pub fn Homes.after_dark(self, ticks: u16) -> Homes {
  claim result.count == @count and result.waited == @waited + ticks
  claim if ticks > 0 { result.surge > @surge or result.surge == most_surge }

  Homes {
    count: @count,
    surge: min(@surge + Int(ticks) * surge_per_dark_tick, most_surge),
    waited: @waited + ticks,
  }
}

pub fn Homes.after_lit_tick(self) -> Homes {
  claim result.count == @count and result.waited == @waited
  claim result.surge < @surge or result.surge == 0
  claim result.demand() <= @demand()

  Homes { ..self, surge: max(@surge - @surge / 100 - 3, 0) }
}

// Of two neighborhoods that began alike, the one that has been dark for longer wakes with the
// greater demand. It can only be a tie if both are as cold as they get.
pub proof fn longer_dark_demands_more(homes: Homes, shorter: u16, longer: u16) {
  require shorter < longer and homes.count > 0
  claim homes.after_dark(shorter).demand() <= homes.after_dark(longer).demand()
  claim if homes.after_dark(shorter).surge < most_surge {
    homes.after_dark(shorter).demand() < homes.after_dark(longer).demand()
  }
}

expect Homes { count: 100 }.demand() == 80_000
expect Homes { count: 100 }.after_dark(60 * ticks_per_minute).demand() == 140_000
expect Homes { count: 100 }.after_dark(9 * 60 * ticks_per_minute).demand() == 500_000

test "the worst surge halves in about six seconds, and is over in thirty" {
  var homes = Homes { count: 100, surge: most_surge }
  for _ in 0..65 { homes = homes.after_lit_tick() }
  expect 2000 < homes.surge < 2100

  for _ in 0..235 { homes = homes.after_lit_tick() }
  expect homes.surge == 0
}
