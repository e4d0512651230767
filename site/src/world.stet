// A town, its night, and what the eye needs besides. The page passes it time and taps.
import ./night { Night }
import ./town { Town }
import ./wave { Wave }

const tick_seconds: F32 = 0.1

// `time` is the seconds since the night began.
pub type World {
  pub readonly seed: u32,
  pub readonly town: Frozen<Town>,
  pub readonly night: Night,
  pub readonly wave: Wave,
  pub readonly time: F32 = 0,
  since_tick: F32 = 0,
}

pub fn World.new(seed: u32) -> World {
  town = Town(seed)
  World {
    seed,
    night: Night(town, seed),
    wave: Wave(town.layout.sites.size),
    town: Frozen.of(town),
  }
}

pub fn World.advance(edit self, seconds: F32) {
  @time += seconds
  @since_tick += seconds
  while @since_tick >= tick_seconds {
    @since_tick -= tick_seconds
    _ = @night.tick()
  }

  @wave.follow(@night.grid.wiring, @town.layout, @time)
}
