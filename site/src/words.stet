// The sentences that the page shows.
import ./advice { Advice }
import ./draw/switches { Mark }
import ./facilities { Alarm, Facility, Kind, Supply }
import ./forecast { Forecast }
import ./grid { Grid, Refusal }
import ./homes { ticks_per_minute }
import ./layout { Layout }
import ./night { News, Night }
import ./status { Status }

pub fn duration(minutes: Int) -> Text { "{minutes / 60} h {(minutes % 60).zero_pad(2)} min" }

pub fn home_count(count: Int) -> Text { count.with_noun("home", "homes") }

// As in "a, b and c".
fn series(items: [Text]) -> Text {
  if items.size < 2 { return items.join("") }
  "{items[..items.size - 1].join(", ")} and {items[items.size - 1]}"
}

fn facilities_among(sites: [Size], placed: [Facility]) -> List<Text> {
  placed.filter(facility => sites.has(facility.site)).map(facility => "the {facility.kind.noun}")
}

// As in "149 homes and the hospital".
fn customers(sites: [Size], grid: Grid, placed: [Facility]) -> Text {
  count = sites.sum(site => Int(grid.homes[site].count))
  series([home_count(count)] + facilities_among(sites, placed))
}

// A place's minutes are rounded up.
fn outage_time(ticks: Int) -> Text {
  minutes = ticks.ceil_div(ticks_per_minute)
  if minutes < 60 { "{minutes} min" } else { duration(minutes) }
}

pub table state(supply: Supply) -> Str {
  :on_grid       => "On the grid"
  :on_generator  => "On generator"
  :without_power => "Without power"
}

// What follows a place's state in the list: its fuel, or else its time without power.
pub fn reading(facility: Facility, grid: Grid) -> Text {
  (fuel, outage) = (facility.fuel_ticks(grid), facility.ticks_without_power(grid))
  if facility.supply(grid) is :without_power { return "for {outage_time(outage)}" }
  if outage > 0 { return "after {outage_time(outage)} out" }
  "{fuel.ceil_div(ticks_per_minute)} min of fuel"
}

// A breaker is named for its substation, and any other line for both of its ends.
pub fn line_name(plan: Layout, line: Size) -> Text {
  span = plan.spans[line]
  (from, to) = (plan.sites[span.ends.a].name, plan.sites[span.ends.b].name)
  if span.gauge == :breaker { "{to}’s breaker" } else { "the line from {from} to {to}" }
}

// What the helper says, and the label of the button that does it.
pub data Hint { text: Text, button: Text? = none }

pub fn helper_says(night: Night, plan: Layout) -> Hint {
  said = hint(night.advice, night.grid, night.facilities, plan)
  aim = night.facilities.first_where(facility => night.goal == facility.site) else return said
  Hint { ..said, text: "Aiming for the {aim.kind.noun}. {said.text}" }
}

fn hint(advice: Advice, grid: Grid, placed: [Facility], plan: Layout) -> Hint {
  match advice.step {
    :close(best) if best.homes == 0 => {
      name = line_name(plan, best.line)
      Hint {
        text: if advice.is_aimed {
          "Close {name}, to bring power nearer."
        } else {
          "{name} is ready to close."
        },
        button: "Close it",
      }
    }
    :close(best) => {
      place = plan.sites[grid.wiring.dark_end(best.line)].name
      Hint {
        text: "The switch into {place} would safely relight {home_count(best.homes)}.",
        button: "Close it",
      }
    }
    :remedy(:cut(line)) => Hint {
      text: "Cut {line_name(plan, line)}. It’s down.",
      button: "Cut it",
    }
    :remedy(:split(line)) => Hint {
      text: "Too many cold homes are joined together. Open {line_name(plan, line)}.",
      button: "Open it",
    }
    :remedy(:shift(line)) => {
      dropped = series(["those homes"] + facilities_among(grid.sites_fed_by(line), placed))
      Hint {
        text: "Nothing more fits as things are. Open {line_name(plan, line)}, and feed {dropped} another way.",
        button: "Open it",
      }
    }
    :remedy(:wait_for_surges) => Hint { text: "Nothing more fits yet. Let the surges settle." }
    :remedy(:wait_for_crews) => Hint {
      text: "No switch can safely light any more yet. A crew is still at work.",
    }
    :remedy(:wait_for_overload(line)) => Hint {
      text: "Every home has power, but {line_name(plan, line)} is overloaded.",
    }
    :remedy(:stuck) => Hint {
      text: "The helper can’t find a way on. Try opening a few switches, to share the homes more evenly among the substations.",
    }
    :remedy(:finished) => Hint { text: "Every home has power." }
  }
}

pub table refusal(reason: Refusal) -> Str {
  :already_closed  => "It’s closed already."
  :being_mended    => "A crew is working on this line."
  :makes_loop      => "It would form a loop."
  :energizes_fault => "It would energize a damaged line. Cut that first."
}

// What the help's key says of each mark on the map.
pub table meaning(mark: Mark) -> Str {
  :safe      => "Safe to close."
  :too_heavy => "Too heavy. It will close, but the surge would overload a line."
  :refusing  => "It won’t close, since it would energize a fallen line."
  :fallen    => "A line is down. Tap to cut it, and a crew will mend it."
  :crew      => "A crew is at work. The ring fills as they get on."
  :closed    => "Closed. Tap to open it, and split a load or move it."
  :idle      => "No power yet, or closing it would form a loop."
}

pub data Card { title: Text, detail: Text }

fn kilowatts(watts: Int) -> Text { "{(watts / 1000).with_commas()} kW" }

// What a tap on a switch would do.
pub fn card(grid: Grid, placed: [Facility], line: Size, state: Status) -> Card {
  (title, detail): (Text, Text) = match state {
    :ready(outcome) if outcome.homes == 0 => ("Close", "It carries power, but lights no homes yet.")
    :ready(outcome) =>
      ("Close to light {customers(outcome.sites, grid, placed)}", surge(grid, outcome))
    :too_heavy(outcome) =>
      ("Too heavy for now", "{customers(outcome.sites, grid, placed)}. {surge(grid, outcome)}")
    :closed if grid.wiring.is_lit(grid.wiring.ends[line].a) => (
      "Open to drop {customers(grid.sites_fed_by(line), grid, placed)}",
      "It carries {kilowatts(grid.load_on(line))} of its {kilowatts(grid.lines[line].rating)}.",
    )
    :closed => ("Open", "These streets will wake together unless you do.")
    :idle => ("No power yet", "Close it now, and both sides will wake together.")
    :refuses(reason) => ("It won’t close", "{refusal(reason)}")
    :damaged => ("Cut this line", "It’s down, and nothing joined to it can be lit.")
    :mending(ticks) =>
      ("A crew is here", "They need another {ticks.ceil_div(ticks_per_minute)} min.")
  }

  Card { title, detail }
}

fn surge(grid: Grid, outcome: Forecast) -> Text {
  watts = outcome.sites.sum(site => grid.homes[site].demand())
  "They would wake at {kilowatts(watts)}, and take the fullest line to {outcome.peak_percent()}%."
}

// Only bad news is put into words, since the rest can be seen.
pub fn warning(news: News, plan: Layout) -> Text? {
  match news.event {
    :refused(reason) => "The switch won’t close. {refusal(reason)}"
    :tripped => "An overload tripped {line_name(plan, news.line)}."
    :fell => "A gust has brought down {line_name(plan, news.line)}."
    :closed | :opened | :cut => none
  }
}

pub const handover_notice = "The helper has set to work. Tap any switch to take over."

pub fn fuel_warning(kind: Kind, alarm: Alarm) -> Text {
  match alarm {
    :low => "The {kind.noun} is down to {alarm.minutes_left} minutes of fuel."
    :empty => "The {kind.noun} has run out of fuel."
  }
}

// How a finished night went, beside the same night as the helper played it. There's no rival if the
// player made no move.
pub fn verdict(night: Night, rival: read Night?) -> Text {
  trips = if night.trips == 0 { "nothing" } else { night.trips.with_noun("line", "lines") }
  score = "The average home waited {duration(night.average_wait())}, and {trips} tripped."
  alone = rival else return "The helper lit the town. {score}"
  if alone.is_won() {
    "{score} The helper alone made it {duration(alone.average_wait())}."
  } else {
    "{score} The helper alone would still have {home_count(alone.grid.dark_homes())} in the dark."
  }
}

// How the three places fared, and how they have so far with the helper alone.
pub fn facilities_verdict(night: Night, rival: read Night?) -> Text {
  own = match fates(night, "was without power") {
    (none, _) => "All three places kept going."
    (some(lost), none) => "The {lost}."
    (some(lost), some(kept)) => "The {lost}, but the {kept} kept going."
  }

  alone = rival else return own
  helper = if alone.is_won() { "The helper alone" } else { "So far, the helper alone has" }
  match fates(alone, "without power") {
    (none, _) => "{own} {helper} kept all three going."
    (some(lost), none) => "{own} {helper} left the {lost}."
    (some(lost), some(kept)) => "{own} {helper} left the {lost}, but kept the {kept} going."
  }
}

// The places that lost power, with their times, and those that didn't. Each phrase is to follow
// "the". Only the first place to have lost power is given the `verb`.
fn fates(night: Night, verb: Str) -> (Text?, Text?) {
  var lost = List<Text>(), kept = List<Text>()
  for facility in night.facilities {
    (noun, ticks) = (facility.kind.noun, facility.ticks_without_power(night.grid))
    if ticks == 0 {
      kept.push(if kept.is_empty() { "{noun}" } else { "the {noun}" })
    } else {
      subject = if lost.is_empty() { "{noun} {verb}" } else { "the {noun}" }
      lost.push("{subject} for {outage_time(ticks)}")
    }
  }

  (
    if lost.is_empty() { none } else { series(lost) },
    if kept.is_empty() { none } else { series(kept) },
  )
}

expect duration(65) == "1 h 05 min" and duration(600) == "10 h 00 min"
