// The town's grid, and all that can be done to it. Other modules can only change a Grid through
// these methods, so its rules hold whatever the player, the helper or the storm does.
import ./homes { Homes }
import ./wiring { Place, Wiring, source }

// A damaged line is still joined to both of its ends, and is a fault on their island until it's
// cut. A crew then mends it, and hands it back with its switch open.
pub type Condition = sound | damaged | mending(ticks_left: Size)

// `rating` is the watts that a line can carry for good. Above that it gains `heat`, until it trips.
pub data Line { rating: Size, condition: Condition = :sound, heat: Size = 0 }

pub type Refusal = already_closed | being_mended | makes_loop | energizes_fault

pub const mending_ticks = 300
pub const trip_heat = 300

// What even the slightest overload adds to a line's heat in a tick.
const least_heating = 5

// `openings` counts the times that each line has been opened, by hand or by an overload, and
// `last_opened` is the latest.
pub type Grid {
  pub readonly wiring: Wiring,
  pub readonly lines: List<Line>,
  pub readonly homes: List<Homes>,
  pub readonly openings: List<Size>,
  pub readonly last_opened: Size? = none,
}
  claim @lines.size == @wiring.ends.size and @homes.size == @wiring.places.size
  claim @openings.size == @lines.size
  // A damaged line never has power at either end.
  claim every id, line in @lines {
    if line.condition is :damaged {
      @wiring.is_closed[id]
        and not @wiring.is_lit(@wiring.ends[id].a)
        and not @wiring.is_lit(@wiring.ends[id].b)
    }
  }
  // A line that a crew is working on is never switched in.
  claim every id, line in @lines {
    if line.condition is :mending(_) { not @wiring.is_closed[id] }
  }

pub fn Grid.new(take wiring: Wiring, ratings: [Size], take homes: List<Homes>) -> Grid {
  require ratings.size == wiring.ends.size and homes.size == wiring.places.size

  Grid {
    wiring,
    lines: ratings.map(rating => Line { rating }),
    homes,
    openings: List.filled(ratings.size, 0),
  }
}

// ## Switching

pub fn Grid.has_fault(self, island: Size) -> Bool {
  claim result == any id in 0..@lines.size {
    @lines[id].condition is :damaged and @wiring.island(@wiring.ends[id].a) == island
  }

  for id, line in @lines {
    if line.condition is :damaged and @wiring.island(@wiring.ends[id].a) == island { return true }
  }

  false
}

// Why a switch won't close, or none if it will. An overload is no reason, since that's the
// player's to judge.
pub fn Grid.refusal(self, line: Size) -> Refusal? {
  require line < @lines.size

  (a, b) = (@wiring.island(@wiring.ends[line].a), @wiring.island(@wiring.ends[line].b))
  if @wiring.is_closed[line] { return :already_closed }
  if @lines[line].condition is :mending(_) { return :being_mended }
  if a == b { return :makes_loop }
  if (a == source and @has_fault(b)) or (b == source and @has_fault(a)) { return :energizes_fault }
  none
}

// Closes a switch, or else says why it refused.
pub fn Grid.close(edit self, line: Size) -> Refusal? {
  require line < @lines.size
  spec ends = old @wiring.ends[line]
  spec is_available = not old @wiring.is_closed[line] and old @lines[line].condition is :sound
  spec joins_two_islands = old @wiring.island(ends.a) != old @wiring.island(ends.b)
  spec reaches_fault = (old @wiring.is_lit(ends.a) and old @has_fault(@wiring.island(ends.b)))
    or (old @wiring.is_lit(ends.b) and old @has_fault(@wiring.island(ends.a)))
  claim (result is none) == (is_available and joins_two_islands and not reaches_fault)
  claim if result is not none { identical(self, old self) }

  // The reason that it gives is true.
  claim match result {
    none => true
    some(:already_closed) => old @wiring.is_closed[line]
    some(:being_mended) => old @lines[line].condition is :mending(_)
    some(:makes_loop) => not old @wiring.is_closed[line] and not joins_two_islands
    some(:energizes_fault) => reaches_fault
  }

  claim if result is none {
    @wiring.is_closed == (old @wiring.is_closed).with_item_at(line, true)
  }

  claim @wiring.ends == old @wiring.ends and @lines == old @lines and @homes == old @homes

  // Every site that was lit still is, and by the same path.
  claim every site, place in old @wiring.places {
    if place.root == source { @wiring.places[site] == place }
  }

  // If one end had power, the whole island at the other wakes, and nothing else does.
  claim if result is none {
    every site, place in old @wiring.places {
      is_reached = (old @wiring.is_lit(ends.a) and place.root == old @wiring.island(ends.b))
        or (old @wiring.is_lit(ends.b) and place.root == old @wiring.island(ends.a))
      @wiring.is_lit(site) == (place.root == source or is_reached)
    }
  }

  refusal = @refusal(line)
  if refusal is none { @wiring.close(line) }
  refusal
}

// Just the sites that were fed through this line have gone dark, and the rest keep their paths.
pub spec fn is_cut_off_at(before: Wiring, after: Wiring, line: Size) -> Bool {
  after.places.size == before.places.size and every site, place in before.places {
    if place.root == source and not place.route.has(line) {
      after.places[site] == place
    } else {
      not after.is_lit(site)
    }
  }
}

// Opens a closed switch. If its line is damaged, that cuts it free, and a crew sets to work on it.
pub fn Grid.open(edit self, line: Size) {
  require line < @lines.size
  claim @wiring.is_closed == (old @wiring.is_closed).with_item_at(line, false)
  claim is_cut_off_at(old @wiring, @wiring, line)
  claim @wiring.ends == old @wiring.ends and @homes == old @homes

  // No other line changes, so one that's damaged stays so.
  spec before = old @lines[line]
  claim @lines
    == if before.condition is :damaged {
      (old @lines).with_item_at(line, Line { ..before, condition: :mending(mending_ticks) })
    } else {
      old @lines
    }

  claim @lines[line].condition is not :damaged
  claim if old @wiring.is_closed[line] { @last_opened == line }
  claim if is_within_ratings(old self) { is_within_ratings(self) }

  prove every site in 0..@homes.size { wiring.is_laid_in_order(@wiring, site) } by {
    wiring.routes_are_laid_in_order(@wiring, site)
  }

  if not @wiring.is_closed[line] { return }
  @wiring.open(line)
  @openings[line] += 1
  @last_opened = line
  if @lines[line].condition is :damaged { @lines[line].condition = :mending(mending_ticks) }

  // Nobody has woken, so no line that was within its rating is now over it.
  proof loads_only_fall(old self, self)
}

// ## The storm

// The switch just upstream of a closed line, or none if the line has no power.
pub spec fn feed_of(wires: Wiring, line: Size) -> Size? {
  if line >= wires.ends.size { return none }
  Place { root, route } = wires.places[wires.lower_end(line)]
  if root == source { route.get(route.size - 2) } else { none }
}

// Brings down a closed line. If it had power, the switch that feeds it trips in the same instant.
// The lines from the source are out of the storm's reach.
pub fn Grid.damage(edit self, line: Size) {
  require line < @lines.size and @wiring.is_closed[line] and not @wiring.ends[line].has(source)
  claim @lines == (old @lines).with_item_at(line, Line { ..old @lines[line], condition: :damaged })
  claim @wiring.ends == old @wiring.ends and @homes == old @homes
  claim if feed_of(old @wiring, line) is some(feed) {
    @wiring.is_closed == (old @wiring.is_closed).with_item_at(feed, false)
      and is_cut_off_at(old @wiring, @wiring, feed)
  } else {
    identical(@wiring, old @wiring)
  }

  claim if is_within_ratings(old self) { is_within_ratings(self) }

  upper_end = @wiring.ends[line].opposite(@wiring.lower_end(line))
  if @wiring.is_lit(upper_end) and @wiring.places[upper_end].route.last() is some(feed) {
    @wiring.open(feed)
  }

  @lines[line].condition = :damaged
}

// Takes a line out of service until a crew has spent this long on it.
pub fn Grid.take_out(edit self, line: Size, ticks: Size) {
  require line < @lines.size
  claim @wiring.is_closed == (old @wiring.is_closed).with_item_at(line, false)
  claim is_cut_off_at(old @wiring, @wiring, line)
  claim @wiring.ends == old @wiring.ends and @homes == old @homes
  claim @lines
    == (old @lines).with_item_at(line, Line { ..old @lines[line], condition: :mending(ticks) })

  @open(line)
  @lines[line].condition = :mending(ticks)
}

// ## Loads

pub spec fn draw_on(grid: Grid, line: Size, site: Int) -> Int {
  is_fed_by_line = 0 <= site < grid.homes.size
    and grid.wiring.is_lit(site)
    and grid.wiring.places[site].route.has(line)
  if is_fed_by_line { grid.homes[site].demand() } else { 0 }
}

// A line carries the demand of every lit site whose path runs through it, surges and all.
pub spec fn load(grid: Grid, line: Size) -> Int {
  range_list(0, grid.homes.size).sum(site => draw_on(grid, line, site))
}

pub spec fn is_within_ratings(grid: Grid) -> Bool {
  every id, line in grid.lines { load(grid, id) <= line.rating }
}

// If nobody has woken, and nobody who's lit wants more, then no line carries more than it did.
pub proof fn loads_only_fall(before: Grid, after: Grid) {
  require after.homes.size == before.homes.size
  require every site, homes in after.homes {
    if after.wiring.is_lit(site) {
      after.wiring.places[site] == before.wiring.places[site]
        and homes.demand() <= before.homes[site].demand()
    }
  }

  claim every line in 0..after.lines.size { load(after, line) <= load(before, line) }
}

// A line that's open, damaged or being mended carries nothing.
pub proof fn only_live_lines_are_loaded(grid: Grid, line: Size) {
  require line < grid.lines.size
  claim if load(grid, line) > 0 {
    grid.wiring.is_closed[line] and grid.lines[line].condition is :sound
  }

  prove every site in 0..grid.homes.size { wiring.is_laid_in_order(grid.wiring, site) } by {
    wiring.routes_are_laid_in_order(grid.wiring, site)
  }
}

pub spec fn Grid.is_all_lit(self) -> Bool {
  every site, homes in @homes { homes.count == 0 or @wiring.is_lit(site) }
}

pub fn Grid.dark_homes(self) -> Int {
  claim result == range_list(0, @homes.size)
    .sum(site => if @wiring.is_lit(site) { 0 } else { Int(@homes[site].count) })
  claim (result == 0) == @is_all_lit()

  var count = 0
  for site, neighborhood in @homes {
    if not @wiring.is_lit(site) { count += neighborhood.count }
  }

  count
}

pub fn Grid.homes_on(self, island: Size) -> Int {
  var count = 0
  for site, neighborhood in @homes {
    if @wiring.island(site) == island { count += neighborhood.count }
  }

  count
}

pub fn Grid.sites_fed_by(self, line: Size) -> List<Size> {
  claim every site: Size {
    result.has(site)
      == (site < @homes.size and @wiring.is_lit(site) and @wiring.places[site].route.has(line))
  }

  var sites = List<Size>()
  for site, place in @wiring.places {
    if place.root == source and place.route.has(line) { sites.push(site) }
  }

  sites
}

pub fn Grid.load_on(self, line: Size) -> Int {
  claim result == load(self, line)

  var watts = 0
  for site, place in @wiring.places {
    if place.root == source and place.route.has(line) { watts += @homes[site].demand() }
  }

  watts
}

// Of the lines that are over their ratings, the one that's fullest for its size.
pub fn Grid.worst_overload(self) -> Size? {
  claim (result is none) == is_within_ratings(self)
  claim if result is some(line) { is_worst_overload(self, line) }

  var worst: Size? = none
  for id, line in @lines {
    invariant if worst is some(found) {
      found < id and load(self, found) > @lines[found].rating and every tried in 0..id {
        load(self, tried) * @lines[found].rating <= load(self, found) * @lines[tried].rating
      }
    } else {
      every tried in 0..id { load(self, tried) <= @lines[tried].rating }
    }

    watts = @load_on(id)
    if watts <= line.rating { continue }
    if worst is not some(other) or watts * @lines[other].rating > @load_on(other) * line.rating {
      worst = id
    }
  }

  worst
}

// The line is over its rating, and no line carries a greater share of its own.
pub spec fn is_worst_overload(grid: Grid, line: Size) -> Bool {
  line < grid.lines.size
    and load(grid, line) > grid.lines[line].rating
    and every id, other in grid.lines {
      load(grid, id) * grid.lines[line].rating <= load(grid, line) * other.rating
    }
}

// ## Time

// In one tick, every dark neighborhood grows colder, and every lit one's surge eases.
pub spec fn homes_have_aged(before: Grid, after: Grid) -> Bool {
  after.homes.size == before.homes.size and every site, earlier in before.homes {
    after.homes[site]
      == if before.wiring.is_lit(site) { earlier.after_lit_tick() } else { earlier.after_dark(1) }
  }
}

// A tick adds one to each dark neighborhood's wait, and nothing to a lit one's.
spec fn waits_are_counted(before: Grid, after: Grid) -> Bool {
  after.homes.size == before.homes.size and every site, earlier in before.homes {
    after.homes[site].count == earlier.count
      and after.homes[site].waited
        == earlier.waited + (if before.wiring.is_lit(site) { 0 } else { 1 })
  }
}

// In one tick, every overloaded line heats up, and every crew gets on with its work. Time changes
// no rating, and neither makes a fault nor clears one.
pub spec fn lines_have_aged(before: Grid, after: Grid) -> Bool {
  after.lines.size == before.lines.size and every id, earlier in before.lines {
    later = after.lines[id]
    is_hotter = later.heat >= min(earlier.heat + least_heating, trip_heat)
    later.rating == earlier.rating
      and (if load(before, id) > earlier.rating { is_hotter } else { later.heat <= earlier.heat })
      and match earlier.condition {
        :mending(left) if left > 1 => later.condition == :mending(left - 1)
        :mending(_) => later.condition is :sound
        else => later.condition == earlier.condition
      }
  }
}

// Moves on by one tick, and returns the line that tripped, if one did.
pub fn Grid.tick(edit self) -> Size? {
  claim homes_have_aged(old self, self) and lines_have_aged(old self, self)
  claim waits_are_counted(old self, self)
  claim @wiring.ends == old @wiring.ends

  // Something trips just when a line is both hot and overloaded, and it's a line like that.
  claim (result is not none)
    == any id, line in old @lines { line.heat >= trip_heat and load(old self, id) > line.rating }

  claim if result is some(line) {
    line < old @lines.size
      and load(old self, line) > (old @lines)[line].rating
      and (old @lines)[line].heat >= trip_heat
  }

  // A trip opens that line's switch, and no other.
  claim if result is some(line) {
    old @wiring.is_closed[line]
      and @wiring.is_closed == (old @wiring.is_closed).with_item_at(line, false)
      and is_cut_off_at(old @wiring, @wiring, line)
  }

  claim if result is none { @wiring == old @wiring and @openings == old @openings }

  // Time lights nobody.
  claim every site in 0..@homes.size {
    if @wiring.is_lit(site) { old @wiring.is_lit(site) }
  }

  // Left alone, a grid that's within its ratings stays so, and nothing trips.
  claim if is_within_ratings(old self) { result is none and is_within_ratings(self) }

  tripped = @first_to_trip()
  @age()
  if tripped is some(line) { @open(line) }
  tripped
}

fn Grid.age(edit self) {
  claim homes_have_aged(old self, self) and lines_have_aged(old self, self)
  claim waits_are_counted(old self, self)
  claim identical(@wiring, old @wiring)
  claim if is_within_ratings(old self) { is_within_ratings(self) }

  spec before = self
  @lines = List.filled_by(@lines.size, id => @lines[id].after_tick(@load_on(id)))
  @homes = List.filled_by(@homes.size, site => if @wiring.is_lit(site) {
    @homes[site].after_lit_tick()
  } else {
    @homes[site].after_dark(1)
  })

  proof loads_only_fall(before, self)
}

// A copy to plan with, in which the lit sites' surges are over.
pub fn Grid.settled(self) -> Grid {
  rested = List.filled_by(@homes.size, site => {
    if @wiring.is_lit(site) { Homes { ..@homes[site], surge: 0 } } else { @homes[site] }
  })

  Grid { ..self, homes: rested }
}

// A copy to plan with, in which the dark sites have cooled for this much longer.
pub fn Grid.cooled(self, ticks: u16) -> Grid {
  colder = List.filled_by(@homes.size, site => {
    if @wiring.is_lit(site) { @homes[site] } else { @homes[site].after_dark(ticks) }
  })

  Grid { ..self, homes: colder }
}

// Only one line trips at a time, since that may be enough to save the others.
fn Grid.first_to_trip(self) -> Size? {
  claim if result is some(id) {
    id < @lines.size
      and @lines[id].heat >= trip_heat
      and load(self, id) > @lines[id].rating
      and @wiring.is_closed[id]
      and @lines[id].condition is :sound
  } else {
    every id, line in @lines { line.heat < trip_heat or load(self, id) <= line.rating }
  }

  for id, line in @lines {
    proof only_live_lines_are_loaded(self, id)
    if line.heat >= trip_heat and @load_on(id) > line.rating { return id }
  }

  none
}

// A line can ride out a slight overload for a few seconds, and a gross one for hardly any time.
fn Line.after_tick(self, watts: Int) -> Line {
  percent_over = (watts - @rating) * 100 / max(@rating, 1)
  heat = if watts > @rating {
    min(@heat + least_heating + percent_over, trip_heat)
  } else {
    max(@heat - 6, 0)
  }

  condition: Condition = match @condition {
    :mending(ticks_left) if ticks_left > 1 => :mending(ticks_left - 1)
    :mending(_) | :sound => :sound
    :damaged => :damaged
  }

  Line { rating: @rating, condition, heat }
}
