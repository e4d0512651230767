// One night's work: a grid, the clock, and the helper's advice about it.
import random
import ./advice { Advice, Operator, advise, heeds, is_fresh, is_sound, is_still_green }
import ./facilities { Facility, Kind }
import ./forecast { after_closing }
import ./grid {
  Grid, Refusal, homes_have_aged, is_cut_off_at, is_within_ratings, lines_have_aged, load,
  trip_heat,
}
import ./gusts { Gusts }
import ./homes
import ./outage
import ./town { Town }
import ./wiring

// Something that happened to a line, for the page to show.
pub type Event = closed | opened | cut | refused(Refusal) | tripped | fell

pub data News { line: Size, event: Event }

// The helper looks for a new remedy this often, after anything happens, and when a wait is over.
const ticks_between_remedies = 20

// `goal` is the site of the place that the helper is aimed at.
pub type Night {
  pub readonly grid: Grid,
  pub readonly advice: Advice,
  pub readonly ticks: Int = 0,
  pub readonly trips: Int = 0,
  pub readonly facilities: List<Facility> = [],
  pub readonly goal: Size? = none,
  gusts: Gusts,
}
  // The advice is always safe and true, though surges change at every tick.
  claim is_sound(@advice, @grid)
  claim heeds(@advice, @grid, @goal)
  // An aimed helper never stays with a switch.
  claim if @goal is not none { is_fresh(@advice, @grid, @goal) }
  claim if @goal is some(site) { facilities.is_waiting(@grid, site) }
  // While every home is lit, the helper offers no move.
  claim if @grid.is_all_lit() { @advice.line() is none }
  claim every facility in @facilities {
    facility.site < @grid.homes.size and @grid.homes[facility.site].count > 0
  }
  // A place's fuel burned and its time without power add up to its neighborhood's time in the dark,
  // and it has never been without power if it still has fuel.
  claim every facility in @facilities {
    (fuel, without) = (facility.fuel_ticks(@grid), facility.ticks_without_power(@grid))
    burned = facility.tank_ticks() - fuel
    burned >= 0
      and burned + without == @grid.homes[facility.site].waited - facility.waited_before
      and (fuel == 0 or without == 0)
  }

pub fn Night.new(town: Town, seed: u32) -> Night {
  claim result.ticks == 0 and result.trips == 0 and result.goal is none
  claim result.facilities.size == 3 and every facility in result.facilities {
    facility.supply(result.grid) is :on_generator
      and facility.fuel_ticks(result.grid) == facility.tank_ticks()
  }

  var rng = random.stream(seed, 1)
  grid = outage.after_storm(town, edit rng)
  placed = facilities.place(grid, town.layout.sites.map(site => site.name))
  Night { advice: advise(grid), grid, facilities: placed, gusts: Gusts(rng) }
}

// The page says "Every light is on" just when this is true.
pub fn Night.is_won(self) -> Bool {
  claim result == (@grid.is_all_lit() and is_within_ratings(@grid))

  @advice.step is :remedy(:finished)
}

pub fn Night.facility(self, kind: Kind) -> Facility { @facilities[Int(kind)] }

// Aims the helper at a place, or ends the aim if it's there already. It returns false for a place
// that's on the grid.
pub fn Night.toggle_aim(edit self, kind: Kind) -> Bool {
  spec chosen = old @facility(kind).site
  claim result == not @grid.wiring.is_lit(chosen)
  claim if not result { identical(self, old self) }
  claim if result { @advice == advise(@grid, goal: @goal) }
  claim if result {
    if old @goal == chosen { @goal is none } else { @goal == chosen }
  }

  claim identical(@grid, old @grid) and identical(@gusts, old @gusts)
  claim @facilities == old @facilities and @ticks == old @ticks and @trips == old @trips

  site = @facility(kind).site
  if @grid.wiring.is_lit(site) { return false }
  @goal = if @goal == site { none } else { site }
  @advice = advise(@grid, goal: @goal)
  true
}

pub spec fn Night.is_same_but_for_advice(self, other: Night) -> Bool {
  identical(@grid, other.grid)
    and identical(@gusts, other.gusts)
    and (@ticks, @trips, @goal) == (other.ticks, other.trips, other.goal)
    and @facilities == other.facilities
}

// Stops staying with a switch. Advice to cut, open or wait is left to change when it's due, since a
// helper that's set to work would otherwise make its moves at other times.
pub fn Night.choose_afresh(edit self) {
  claim is_fresh(@advice, @grid, @goal) and @is_same_but_for_advice(old self)
  claim if old @advice.is_aimed or old @advice.step is not :close(_) { identical(self, old self) }

  if not @advice.is_aimed and @advice.step is :close(_) { @advice = advise(@grid, goal: @goal) }
}

// Cuts the line if it's damaged, and otherwise throws its switch.
pub fn Night.operate(edit self, line: Size) -> News {
  require line < @grid.lines.size
  claim @advice == advise(@grid, goal: @goal) and is_fresh(@advice, @grid, @goal)
  claim result.line == line and @ticks == old @ticks and @trips == old @trips
  claim @grid.homes == old @grid.homes and @grid.lines.size == old @grid.lines.size
  claim @facilities == old @facilities

  // An aim ends just when its neighborhood is lit.
  claim if old @goal is some(site) and @grid.wiring.is_lit(site) {
    @goal is none
  } else {
    @goal == old @goal
  }

  // The news says what happened.
  claim match result.event {
    :closed => after_closing(old @grid, line) == @grid
    :opened | :cut => old @grid.wiring.is_closed[line]
      and @grid.wiring.is_closed == (old @grid.wiring.is_closed).with_item_at(line, false)
      and is_cut_off_at(old @grid.wiring, @grid.wiring, line)
      and (result.event is :cut) == (old @grid.lines[line].condition is :damaged)
    :refused(reason) => reason is not :already_closed
      and old @grid.refusal(line) == reason
      and identical(@grid, old @grid)
    :tripped | :fell => false
  }

  // Doing as the helper says does just what its words say, and overloads nothing.
  claim match old @advice.step {
    :close(suggestion) if suggestion.line == line => result.event is :closed
    :remedy(:cut(named)) if named == line => result.event is :cut
    :remedy(:split(named) | :shift(named)) if named == line => result.event is :opened
    else => true
  }

  claim if old @advice.line() == line and is_within_ratings(old @grid) { is_within_ratings(@grid) }

  // Every opening is counted, so its advice can put lights out only three times by any one line.
  claim every id, count in old @grid.openings {
    @grid.openings[id]
      == count + (if id == line and result.event is :opened | :cut { 1 } else { 0 })
  }

  claim if old @advice.line() == line and old @grid.openings[line] >= 3 {
    every site, place in old @grid.wiring.places {
      if place.root == wiring.source { @grid.wiring.is_lit(site) }
    }
  }

  prove every site in 0..@grid.homes.size { wiring.is_laid_in_order(@grid.wiring, site) } by {
    wiring.routes_are_laid_in_order(@grid.wiring, site)
  }

  event: Event = if @grid.wiring.is_closed[line] {
    was_damaged = @grid.lines[line].condition is :damaged
    @grid.open(line)
    if was_damaged { :cut } else { :opened }
  } else if @grid.close(line) is some(refusal) {
    :refused(refusal)
  } else {
    :closed
  }

  if @goal is some(site) and @grid.wiring.is_lit(site) { @goal = none }
  @advice = advise(@grid, goal: @goal)
  News { line, event }
}

pub fn Night.tick(edit self, operator: Operator) -> News? {
  claim @ticks == old @ticks + 1 and homes_have_aged(old @grid, @grid)
  claim @goal == old @goal
  claim @grid.lines.size == old @grid.lines.size
  claim every line, count in old @grid.openings { @grid.openings[line] >= count }
  claim @trips == old @trips + (if result?.event == :tripped { 1 } else { 0 })

  // A hot, overloaded line always makes something trip. No switch moves without news of it.
  claim (result?.event == :tripped) == any id, line in old @grid.lines {
    line.heat >= trip_heat and load(old @grid, id) > line.rating
  }

  claim if result is none {
    @grid.wiring == old @grid.wiring and lines_have_aged(old @grid, @grid)
  }

  // Neither time nor a gust overloads a line.
  claim if is_within_ratings(old @grid) { is_within_ratings(@grid) and @trips == old @trips }

  // While every home is lit no line falls, so only an overload can put a light out.
  claim if old @grid.is_all_lit() and result?.event != :tripped {
    result is none and @grid.is_all_lit()
  }

  // Time never takes a win away.
  claim if old @is_won() { result is none and @is_won() }

  // A dark tick costs a place a tick's fuel, or counts as time without power if there's none left.
  // A lit one does neither.
  claim @facilities == old @facilities and every facility in @facilities {
    is_dark = not old @grid.wiring.is_lit(facility.site)
    has_fuel = facility.fuel_ticks(old @grid) > 0
    facility.fuel_ticks(old @grid) - facility.fuel_ticks(@grid)
        == (if is_dark and has_fuel { 1 } else { 0 })
      and facility.ticks_without_power(@grid) - facility.ticks_without_power(old @grid)
        == (if is_dark and not has_fuel { 1 } else { 0 })
  }

  // For a player, a helper that isn't aimed stays with its switch for as long as that's green,
  // whatever else has happened.
  spec may_stay = operator is :player and old @goal is none
  claim if may_stay and is_still_green(old @advice, @grid) {
    @advice.step is :close(_) and @advice.line() == old @advice.line()
  }

  // Otherwise it chooses its switch afresh at every tick. It thinks afresh about the rest after a
  // trip or a gust, and every two seconds.
  claim if not (may_stay and is_still_green(old @advice, @grid)) {
    is_fresh(@advice, @grid, @goal)
      and if result is not none or @ticks % 20 == 0 { @advice == advise(@grid, goal: @goal) }
  }

  @ticks += 1
  news = pass_time(edit @grid, edit @gusts, @ticks)
  if news?.event == :tripped { @trips += 1 }

  prove if @goal is some(site) { not @grid.wiring.is_lit(site) }
  prove if @goal is some(site) { facilities.is_waiting(@grid, site) }
  prove if news is none { @grid.is_all_lit() == old @grid.is_all_lit() }
  prove if news is none { @grid.openings == old @grid.openings }
  is_remedy_due = news is not none or @ticks % ticks_between_remedies == 0
  @advice = @advice.reconsidered(@grid, @goal, operator, is_remedy_due)
  news
}

// The grid ages by a tick. If nothing trips, and some home was dark, a gust may bring a line down.
fn pass_time(edit grid: Grid, edit gusts: Gusts, ticks: Int) -> News? {
  is_any_dark = grid.dark_homes() > 0
  if grid.tick() is some(line) { return News { line, event: :tripped } }
  if not is_any_dark { return none }
  News { line: try gusts.blow(edit grid, ticks), event: :fell }
}

// The minutes that the average home has spent in the dark.
pub fn Night.average_wait(self) -> Int {
  total = @grid.homes.sum(site => site.waited * site.count)
  total / max(@grid.homes.sum(site => Int(site.count)), 1) / homes.ticks_per_minute
}
