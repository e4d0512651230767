// One night's work: a grid, the clock, and the helper's advice about it.
import random
import ./advice { Advice, advise, is_sound }
import ./grid { Grid, Refusal }
import ./gusts { Gusts }
import ./homes
import ./outage
import ./remedies { Remedy }
import ./town { Town }

// Something that happened to a line, for the page to show.
pub type Event = closed | opened | cut | refused(Refusal) | tripped | fell

pub data News { line: Size, event: Event }

// The helper looks for a new remedy this often, after anything happens, and when a wait is over.
const ticks_between_remedies = 20

pub type Night {
  pub readonly grid: Grid,
  pub readonly advice: Advice,
  pub readonly ticks: Int = 0,
  pub readonly trips: Int = 0,
  gusts: Gusts,
}
  // The advice is never stale, though surges change at every tick.
  claim is_sound(@advice, @grid)

pub fn Night.new(town: Town, seed: u32) -> Night {
  var rng = random.stream(seed, 1)
  grid = outage.after_storm(town, edit rng)
  Night { advice: advise(grid), grid, gusts: Gusts(rng) }
}

// The page says "Every light is on" just when this is true.
pub fn Night.is_over(self) -> Bool {
  claim if result {
    every site, neighborhood in @grid.homes { neighborhood.count == 0 or @grid.wiring.is_lit(site) }
  }

  @advice is :remedy(:finished)
}

// Cuts the line if it's damaged, and otherwise throws its switch.
pub fn Night.operate(edit self, line: Size) -> News {
  require line < @grid.lines.size
  claim @advice == advise(@grid)

  event: Event = if @grid.wiring.is_closed[line] {
    was_damaged = @grid.lines[line].condition is :damaged
    @grid.open(line)
    if was_damaged { :cut } else { :opened }
  } else if @grid.close(line) is some(refusal) {
    :refused(refusal)
  } else {
    :closed
  }

  @advice = advise(@grid)
  News { line, event }
}

pub fn Night.tick(edit self) -> News? {
  // The helper thinks afresh after a trip or a gust, and otherwise every two seconds.
  claim if result is not none or @ticks % 20 == 0 { @advice == advise(@grid) }

  @ticks += 1
  var news: News? = none
  if @grid.tick() is some(line) {
    @trips += 1
    news = News { line, event: :tripped }
  } else if @advice is not :remedy(:finished) and @gusts.blow(edit @grid, @ticks) is some(line) {
    news = News { line, event: :fell }
  }

  is_due = news is not none or @ticks % ticks_between_remedies == 0
  known: Remedy? = if not is_due and @advice is :remedy(remedy) and not remedy.has_lapsed(@grid) {
    remedy
  } else {
    none
  }

  @advice = advise(@grid, known: known)
  news
}

// The minutes that the average home has spent in the dark.
pub fn Night.average_wait(self) -> Int {
  total = @grid.homes.sum(site => site.waited * site.count)
  total / max(@grid.homes.sum(site => Int(site.count)), 1) / homes.ticks_per_minute
}
