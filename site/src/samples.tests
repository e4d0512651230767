// A grid that's small enough to work out by hand. Sites 1 and 2 are substations, and the others
// are neighborhoods, which together make a ring through the source.
//
//     source ─ west_breaker ─ 1 ─ west_feeder ─ 3 (100 homes) ─ spur ─ 5 (50 homes)
//        │                                      │ tie                  │ back_lane
//        └──── east_breaker ─ 2 ─ east_feeder ─ 4 (200 homes) ─────────┘
import ./grid { Grid }
import ./homes { Homes }
import ./wiring { Ends, Wiring }

pub const west_breaker = 0
pub const east_breaker = 1
pub const west_feeder = 2
pub const east_feeder = 3
pub const tie = 4
pub const spur = 5
pub const back_lane = 6

pub type SampleLine = Int where 0 <= it <= back_lane

const pairs: List<(Size, Size)> = [(0, 1), (0, 2), (1, 3), (2, 4), (3, 4), (3, 5), (4, 5)]
const counts: List<u16> = [0, 0, 0, 100, 200, 50]
const kilowatts: List<Size> = [400, 800, 500, 800, 400, 200, 200]

// Every neighborhood has been dark for `minutes`, and only the `closed` switches are closed.
pub fn sample(minutes: u8, closed: [Size]) -> Grid {
  var grid = Grid.new(
    Wiring.new(counts.size, pairs.map(((a, b)) => Ends { a, b })),
    kilowatts.map(rating => rating * 1000),
    counts.map(count => Homes { count }.after_dark(u16(minutes) * homes.ticks_per_minute)),
  )
  for line in closed { expect grid.close(line) is none }
  grid
}

// Returns the lines that tripped.
pub fn run_for(edit grid: Grid, ticks: Size) -> List<Size> {
  var tripped = List<Size>()
  for _ in 0..ticks {
    if grid.tick() is some(line) { tripped.push(line) }
  }

  tripped
}
