import ./helper { Suggestion }
import ./known_town { line_named }
import ./pilot { Pilot }
import ./samples { east_breaker, east_feeder, sample, spur, tie, west_breaker, west_feeder }

// Does as the helper says, and checks the grid after every tick.
fn follow_helper(seed: u32) -> Night {
  var night = Night(Town(seed), seed), pilot = Pilot()
  while not night.is_won() and night.ticks < 3000 {
    _ = night.tick(:helper)
    expect pilot.work(edit night)?.event is not some(:refused(_))
    for line in night.grid.lines { expect line.heat == 0 }

    // In towns 216, 263 and 443, it once went on saying this after the last surge was over.
    if night.advice.step is :remedy(:wait_for_surges) { expect night.grid.settled() != night.grid }
  }

  night
}

// In towns 216, 263 and 443, it has to even out the feeders before the last homes fit.
test "the helper lights every home, and never warms a line" {
  set_time_limit(2m)
  night = follow_helper(each(1, 2, 6, 7, 216, 263, 443))
  expect night.is_won() and night.trips == 0 and night.grid.dark_homes() == 0
}

// Takes eight seconds over each piece of advice, which is longer than the helper plans for.
fn follow_slowly(seed: u32, operator: Operator) -> Night {
  var night = Night(Town(seed), seed), waited = 0
  while not night.is_won() and night.ticks < 8000 {
    _ = night.tick(operator)
    waited = if night.advice.line() is none { 0 } else { waited + 1 }
    if waited == 80 and night.advice.line() is some(line) {
      _ = night.operate(line)
      waited = 0
    }
  }

  night
}

test "a slow player who follows the helper lights every home too" {
  set_time_limit(4m)
  expect follow_slowly(each(217, 265), each(Operator.helper, Operator.player)).is_won()
}

test "a night begins mostly dark, with faults to cut and one substation out" {
  seed: u32 = each(1, 2, 3)
  grid = Night(Town(seed), seed).grid
  total = grid.homes.sum(site => Int(site.count))
  expect total * 3 / 4 < grid.dark_homes() < total
  expect grid.lines.count(line => line.condition is :damaged) == 7
  for id, line in grid.lines { expect grid.load_on(id) <= line.rating }
  expect grid.wiring.is_closed[..4].count(is_closed => is_closed) == 3
}

test "closing every switch at once trips lines" {
  var night = Night(Town(1), 1)
  for line in 0..night.grid.lines.size {
    if not night.grid.wiring.is_closed[line] { _ = night.operate(line) }
  }

  for _ in 0..50 { _ = night.tick(:helper) }
  expect night.trips > 0
}

test "the advice is new in the very tick that a line trips" {
  var night = Night(Town(1), 1)
  for line in 0..night.grid.lines.size {
    if not night.grid.wiring.is_closed[line] { _ = night.operate(line) }
  }

  while night.tick(:helper)?.event != :tripped { expect night.ticks < 61 }
  expect night.advice == advise(night.grid)
}

test "the helper points for 1.4 seconds before each move" {
  var night = Night(Town(1), 1), pilot = Pilot(), moves = List<Int>()
  while moves.size < 3 {
    _ = night.tick(:helper)
    if pilot.work(edit night) is not none { moves.push(night.ticks) }
  }

  expect moves == [14, 28, 42]
}

test "a gust brings down a live line, and darkens only a few neighborhoods" {
  var night = Night(Town(2), 2), pilot = Pilot(), falls = 0
  while not night.is_won() {
    lit_before = night.grid.wiring.places.count(place => place.root == 0)
    if night.tick(:helper) is some(news) {
      falls += 1
      expect news.event == :fell and night.grid.lines[news.line].condition == :damaged
      expect 2 <= lit_before - night.grid.wiring.places.count(place => place.root == 0) <= 4
    }

    _ = pilot.work(edit night)
  }

  expect falls == 2
}

test "in a town that it can't finish, the helper says so" {
  set_time_limit(2m)
  night = follow_helper(2283)
  expect night.advice.step == :remedy(:stuck) and night.grid.dark_homes() == 174
}

test "on a grid that it can't finish, the helper says so and leaves the switches alone" {
  // Site 5 wakes at 250 kW, which is more than either of its lines can carry.
  grid = sample(0, [east_breaker, east_feeder, tie]).cooled(5000)
  var night = Night { grid, advice: advise(grid), gusts: Gusts(random.new(1)) }, pilot = Pilot()
  for tick in 0..250 {
    _ = night.tick(:helper)
    moved = pilot.work(edit night)
    if tick > 200 {
      expect moved is none and night.advice.step == :remedy(:stuck)
    }
  }

  expect night.grid.dark_homes() == 50
}

test "the average wait counts each home once, and only while it's dark" {
  // All have waited an hour. Then 250 of the 350 wait for 14 minutes more, which adds 10.
  grid = sample(60, [west_breaker, west_feeder])
  var night = Night { grid, advice: advise(grid), gusts: Gusts(random.new(1)) }
  expect night.average_wait() == 60
  for _ in 0..70 { _ = night.tick(:helper) }
  expect night.average_wait() == 70
}

// The proof that the helper alone never trips a line starts from this.
test "no town begins with a line overloaded" (seed: u32) {
  set_time_limit(2m)
  grid = Night(Town(seed), seed).grid
  for id, line in grid.lines { expect grid.load_on(id) <= line.rating }
}

fn lit_sites(night: Night) -> Int { night.grid.wiring.places.count(place => place.root == 0) }

// Each tap is followed by five seconds of the helper's work, and the last by the rest of 70.
type Taps = List<u8> where it.size <= 14

test "whatever is tapped, at most two lines fall, and each darkens little" (seed: u32, taps: Taps) {
  set_time_limit(2m)
  var night = Night(Town(seed), seed), pilot = Pilot(), falls = 0
  for tick in 0..=700 {
    if tick % 50 == 0 and taps.get(tick / 50) is some(tap) {
      _ = night.operate(Int(tap) % night.grid.lines.size)
    }

    lit_before = lit_sites(night)
    if night.tick(:helper)?.event == :fell {
      falls += 1
      expect 2 <= lit_before - lit_sites(night) <= 4
    }

    _ = pilot.work(edit night)
  }

  expect falls <= 2
}

test "a night that's won before the substation is repaired stays won" {
  var night = Night(Town(479), 479)
  while night.grid.dark_homes() > 0 {
    _ = night.tick(:helper)
    if night.ticks % 5 == 0 and night.advice.line() is some(line) { _ = night.operate(line) }
  }

  expect night.grid.lines[..4].any(breaker => breaker.condition is :mending(_))
  for _ in 0..300 { expect night.tick(:helper) is none and night.is_won() }
}

// The helper works in town 1 for this many seconds, and then the player closes the named switch.
fn close_after_helper(seconds: Int, name: Str) -> Night {
  town = Town(1)
  var night = Night(town, 1), pilot = Pilot()
  for _ in 0..seconds * 10 {
    _ = night.tick(:helper)
    _ = pilot.work(edit night)
  }

  expect night.operate(line_named(name)).event == :closed
  night
}

test "a night isn't won by an overload that goes on to trip" {
  var night = close_after_helper(90, "the line from Fennel Court to Cherry Walk")
  for _ in 0..13 {
    expect night.grid.dark_homes() == 0 and not night.is_won()
    expect night.tick(:helper) is none
  }

  expect not night.is_won() and night.tick(:helper)?.event == :tripped
  expect night.grid.dark_homes() == 5602 - 4496 and not night.is_won()
}

test "a night is won in the tick that its last overload eases, and stays won" {
  var night = close_after_helper(94, "the line from Rookery to Fennel Court")
  for _ in 0..13 {
    expect night.grid.dark_homes() == 0 and not night.is_won()
    expect night.tick(:helper) is none
  }

  for _ in 0..600 { expect night.is_won() and night.tick(:helper) is none }
  expect night.average_wait() == 4 * 60 + 11 and night.trips == 0
}

// The helper wins a night, and this says whether all three places kept going. If it `is_aimed`,
// that's always at the first of them that's off the grid.
fn keeps_all_going(seed: u32, is_aimed: Bool) -> Bool {
  var night = Night(Town(seed), seed), pilot = Pilot()
  while not night.is_won() {
    first = night.facilities.first_where(facility => facility.supply(night.grid) is not :on_grid)
    if is_aimed and first is some(facility) and night.goal != facility.site {
      expect night.toggle_aim(facility.kind)
    }

    _ = night.tick(:helper)
    _ = pilot.work(edit night)
    expect night.ticks < 3000 and night.trips == 0
  }

  night.facilities.all(facility => facility.ticks_without_power(night.grid) == 0)
}

test "unaimed, the helper keeps all three places going in just 4 of 40 towns" {
  set_time_limit(8m)
  expect List.filled_by(40, seed => u32(seed)).count(seed => keeps_all_going(seed, false)) == 4
}

test "aimed, it wins all 40 with no trip, and keeps all three going in at least 30" {
  set_time_limit(8m)
  expect List.filled_by(40, seed => u32(seed)).count(seed => keeps_all_going(seed, true)) >= 30
}

fn night_on(grid: Grid) -> Night {
  Night { grid, advice: advise(grid), gusts: Gusts(random.new(1)) }
}

test "by hand, the helper stays with a small switch when a larger one comes within reach" {
  // The tie's 200 homes are too many for the breaker, until the first 100 have settled a little.
  var by_hand = night_on(sample(55, [west_breaker, west_feeder])), at_work = copy by_hand
  for _ in 0..40 {
    _ = by_hand.tick(:player)
    _ = at_work.tick(:helper)
    expect by_hand.advice.step is :close(Suggestion { line, homes: 50, .. }) and line == spur
  }

  expect at_work.advice.line() == tie
}

test "it lets go of a switch in the tick that its homes grow too cold to fit" {
  // The breaker has 320 kW to spare, and after 400 ticks the tie's 200 homes want 1,600 watts each.
  var night = night_on(sample(0, [west_breaker, west_feeder]))
  for _ in 0..400 { _ = night.tick(:player) }
  expect night.advice.step == :close(Suggestion { line: tie, homes: 200, peak_percent: 100 })

  _ = night.tick(:player)
  expect night.advice.line() == spur
}

test "it lets go of a switch whose power a gust has taken, and stays with the next" {
  var night = Night(Town(5), 5)
  first = night.advice.line() else panic("a night begins with a suggestion")
  while night.tick(:player)?.event != :fell { expect night.advice.line() == first }

  ends = night.grid.wiring.ends[first]
  expect not night.grid.wiring.is_lit(ends.a) and not night.grid.wiring.is_lit(ends.b)
  expect night.advice == advise(night.grid)
  next = night.advice.line() else panic("another switch is safe")
  expect next != first
  for _ in 0..200 {
    expect night.tick(:player) is none and night.advice.line() == next
  }
}

test "it stays with a breaker that relights nobody" {
  // The east breaker is overloaded by the first 300 homes' surge, so at first nothing else fits.
  var night = night_on(sample(190, [east_breaker, east_feeder, tie]))
  for _ in 0..100 {
    expect night.tick(:player) is none
    expect night.advice.step == :close(Suggestion { line: west_breaker, homes: 0, peak_percent: 0 })
  }

  expect advise(night.grid).step is :close(Suggestion { homes: 50, .. })
}
