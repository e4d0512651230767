// A town, its night, and what the eye needs besides. The page passes it time and taps.
import ./advice { Operator, is_fresh, is_still_green }
import ./facilities { Kind }
import ./grid { Grid, is_within_ratings, load }
import ./night { News, Night }
import ./pilot { Pilot }
import ./rival { Rival }
import ./status { Status }
import ./town { Town }
import ./wave { Wave }

const tick_seconds: F32 = 0.1

// How long each piece of news is shown for.
pub const news_seconds: F32 = 1.6

pub data Recent { news: News, time: F32 }

// `time` is the seconds since the night began. `loads` has the watts on each line, and `statuses`
// the state of each one's switch. `has_been_played` says that the player has made a move.
pub type World {
  pub readonly seed: u32,
  pub readonly town: Frozen<Town>,
  pub readonly night: Night,
  pub readonly wave: Wave,
  pub readonly loads: List<Int>,
  pub readonly statuses: List<Status>,
  pub readonly recent: List<Recent> = [],
  pub readonly time: F32 = 0,
  pub readonly seconds_won: F32 = 0,
  rival: Rival,
  has_been_played: Bool = false,
  since_tick: F32 = 0,
  pilot: Pilot? = none,
}
  // What's shown is never behind the grid.
  claim are_current(@loads, @statuses, @night.grid) and @wave.shows(@night.grid.wiring)
  // A helper at work never stays with a switch.
  claim if @pilot is not none { is_fresh(@night.advice, @night.grid, @night.goal) }
  // The rival began with the same night as the player, and has had just as long.
  claim @rival.start == Night(@town, @seed) and @rival.ticks == @night.ticks

spec fn are_current(loads: [Int], statuses: [Status], grid: Grid) -> Bool {
  loads.size == grid.lines.size
    and statuses.size == grid.lines.size
    and every line in 0..grid.lines.size {
      loads[line] == load(grid, line) and status.is_true_of(statuses[line], grid, line)
    }
}

pub fn World.new(seed: u32) -> World {
  claim result.seed == seed and result.night == result.rival.start

  town = Town(seed)
  night = Night(town, seed)
  (loads, statuses) = readings(night.grid)
  var wave = Wave(town.layout.sites.size)
  wave.follow(night.grid.wiring, town.layout, 0)
  World { seed, night, rival: Rival(night), wave, loads, statuses, town: Frozen.of(town) }
}

// Returns what happened meanwhile.
pub fn World.advance(edit self, seconds: F32) -> List<News> {
  claim @has_been_played == old @has_been_played

  // Neither time nor the helper takes a win away, and there are no fireworks without one.
  claim if old @night.is_won() { @night.is_won() }
  claim @night.is_won() or @seconds_won == 0

  @time += seconds
  @seconds_won = if @night.is_won() { @seconds_won + seconds } else { 0 }
  oldest = @time - news_seconds
  @recent.retain(item => item.time > oldest)

  var happened = List<News>()
  @since_tick += seconds
  while @since_tick >= tick_seconds {
    @since_tick -= tick_seconds
    @tick(edit happened)
  }

  for news in happened { @recent.push(Recent { news, time: @time }) }
  happened
}

fn World.tick(edit self, edit happened: List<News>) {
  claim if old @night.is_won() { @night.is_won() }

  // A helper that's neither at work nor aimed stays with its switch for as long as that's green.
  claim if old @pilot is none
      and old @night.goal is none
      and is_still_green(old @night.advice, @night.grid) {
    @night.advice.step is :close(_) and @night.advice.line() == old @night.advice.line()
  }

  operator: Operator = if @is_piloted() { :helper } else { :player }
  if @night.tick(operator) is some(news) { happened.push(news) }
  prove if @pilot is not none { is_fresh(@night.advice, @night.grid, @night.goal) }
  if edit @pilot is some(pilot) and pilot.work(edit @night) is some(news) { happened.push(news) }
  prove if @pilot is not none { is_fresh(@night.advice, @night.grid, @night.goal) }
  (@loads, @statuses) = readings(@night.grid)
  @wave.follow(@night.grid.wiring, @town.layout, @time)
  @rival.tick()
}

// The helper's own night, to set beside the player's. There's none until the player has made a
// move, since the helper would only be compared with itself.
pub fn World.rival_night(self) -> read Night? {
  claim if @has_been_played { result == @rival.night } else { result is none }

  if @has_been_played { @rival.night } else { none }
}

pub fn World.is_piloted(self) -> Bool { @pilot is not none }

pub fn World.set_piloted(edit self, is_piloted: Bool) {
  claim @has_been_played == old @has_been_played and @is_piloted() == is_piloted

  // Only the switch that it suggests can change, and only as it's set to work.
  claim @night.is_same_but_for_advice(old @night)
  claim if not is_piloted or old @night.advice.is_aimed or old @night.advice.step is not :close(_) {
    identical(@night, old @night)
  }

  if is_piloted { @night.choose_afresh() }
  @pilot = if is_piloted { Pilot() } else { none }
}

pub fn World.has_work_to_lose(self) -> Bool {
  spec is_won = @night.grid.is_all_lit() and is_within_ratings(@night.grid)
  claim result == (@has_been_played and not is_won)

  @has_been_played and not @night.is_won()
}

// Whether the helper has done all that it can, and the page may go on to another town unasked.
pub fn World.is_ready_for_encore(self) -> Bool {
  // Nothing of the player's is lost that way.
  claim if result { not @has_been_played }

  @is_piloted() and not @has_been_played and @night.advice.step is :remedy(:finished | :stuck)
}

pub fn World.operate(edit self, line: Size) -> News {
  claim @has_been_played and is_fresh(@night.advice, @night.grid, @night.goal)

  @has_been_played = true
  news = @night.operate(line)
  @recent.push(Recent { news, time: @time })
  (@loads, @statuses) = readings(@night.grid)
  @wave.follow(@night.grid.wiring, @town.layout, @time)
  news
}

// Aiming is a move, but leaves a working helper at work. For a place on the grid, nothing happens.
pub fn World.toggle_aim(edit self, kind: Kind) {
  spec is_on_grid = old @night.grid.wiring.is_lit(@night.facility(kind).site)
  claim if is_on_grid { identical(self, old self) } else { @has_been_played }
  claim @pilot == old @pilot

  if @night.toggle_aim(kind) { @has_been_played = true }
}

fn readings(grid: Grid) -> (List<Int>, List<Status>) {
  claim are_current(result.0, result.1, grid)

  loads = List.filled_by(grid.lines.size, line => grid.load_on(line))
  (loads, List.filled_by(grid.lines.size, line => status.of_line(grid, line)))
}
