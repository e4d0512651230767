// A slow, plain model of the sample grid, which keeps no routes and shares no code with the real
// one. It finds who's lit by flooding, and a line's load by seeing who'd go dark without it. So it
// also checks what the claims take as given, such as `load`, `demand` and the game's numbers.
import ./aiming
import ./grid { Condition, Grid, Refusal }
import ./samples { SampleLine, sample }
import ./status
import ./steps { Step }
import ./wiring { Ends }

data ModelLine {
  ends: Ends,
  rating: Int,
  is_closed: Bool = false,
  is_damaged: Bool = false,
  crew_ticks: Size = 0,
  heat: Int = 0,
}

data ModelSite { homes: Int, surge: Int, waited: Int }
data Model { lines: List<ModelLine>, sites: List<ModelSite> }

fn Model.new(minutes: u8) -> Model {
  plan = sample(0, [])
  ticks = Int(minutes) * 5
  Model {
    lines: List.filled_by(plan.lines.size, id => ModelLine {
      ends: plan.wiring.ends[id],
      rating: plan.lines[id].rating,
    }),
    sites: plan.homes.map(site => ModelSite { homes: site.count, surge: ticks * 2, waited: ticks }),
  }
}

// Whether each site is joined to `start`, if the line `without` is left out.
fn Model.flood(self, start: Size, without: Size? = none) -> List<Bool> {
  var is_reached = List.filled_by(@sites.size, site => site == start)
  for _ in @sites {
    for id, line in @lines {
      Ends { a, b } = line.ends
      if line.is_closed and without != id and (is_reached[a] or is_reached[b]) {
        (is_reached[a], is_reached[b]) = (true, true)
      }
    }
  }

  is_reached
}

fn Model.load(self, line: Size) -> Int {
  (is_lit, would_stay_lit) = (@flood(0), @flood(0, without: line))
  var watts = 0
  for id, site in @sites {
    if is_lit[id] and not would_stay_lit[id] { watts += site.homes * (800 + site.surge) }
  }

  watts
}

fn Model.close(edit self, line: Size) -> Refusal? {
  ends = @lines[line].ends
  if @lines[line].is_closed { return :already_closed }
  if @lines[line].crew_ticks > 0 { return :being_mended }
  if @flood(ends.a)[ends.b] { return :makes_loop }

  @lines[line].is_closed = true
  is_lit = @flood(0)
  if not @lines.any(other => other.is_damaged and is_lit[other.ends.a]) { return none }
  @lines[line].is_closed = false
  :energizes_fault
}

fn Model.open(edit self, line: Size) {
  edit opened = @lines[line]
  if opened.is_damaged { opened.crew_ticks = 300 }
  (opened.is_closed, opened.is_damaged) = (false, false)
}

// The switch that trips is the one beside the fallen line that cuts off its power.
fn Model.damage(edit self, line: Size) {
  Ends { a, b } = @lines[line].ends
  @lines[line].is_damaged = true
  if not @flood(0)[a] { return }
  for id in 0..@lines.size {
    is_beside = id != line and (@lines[id].ends.has(a) or @lines[id].ends.has(b))
    is_lit = @flood(0, without: id)
    if is_beside and not is_lit[a] and not is_lit[b] {
      @lines[id].is_closed = false
      return
    }
  }
}

fn Model.tick(edit self) -> Size? {
  is_lit = @flood(0)
  loads = List.filled_by(@lines.size, id => @load(id))
  var tripped: Size? = none
  for id in 0..@lines.size {
    edit line = @lines[id]
    excess = loads[id] - line.rating
    if tripped is none and excess > 0 and line.heat == 300 { tripped = id }
    line.heat =
      (line.heat + if excess > 0 { 5 + excess * 100 / line.rating } else { -6 }).clamp(0, 300)
    if line.crew_ticks > 0 { line.crew_ticks -= 1 }
  }

  for id in 0..@sites.size {
    edit site = @sites[id]
    site.surge = (site.surge + if is_lit[id] { -3 - site.surge / 100 } else { 2 }).clamp(0, 4200)
    if not is_lit[id] { site.waited += 1 }
  }

  if tripped is some(id) { @lines[id].is_closed = false }
  tripped
}

fn expect_agreement(real: Grid, model: Model) {
  expect List.filled_by(real.homes.size, site => real.wiring.is_lit(site)) == model.flood(0)
  for id, site in model.sites {
    expect real.homes[id].surge == site.surge and real.homes[id].waited == site.waited
  }

  for id, line in model.lines {
    condition: Condition = if line.is_damaged {
      :damaged
    } else if line.crew_ticks > 0 {
      :mending(line.crew_ticks)
    } else {
      :sound
    }

    expect real.wiring.is_closed[id] == line.is_closed and real.lines[id].condition == condition
    expect real.load_on(id) == model.load(id) and real.lines[id].heat == line.heat
    expect_true_color(status.of_line(real, id), model, id)
  }
}

// The sites that closing a switch would wake, and whether a line that feeds them would be
// overloaded.
fn Model.try_closing(self, line: Size) -> (List<Int>, Bool) {
  var after = copy self
  _ = after.close(line)
  (was_lit, is_lit) = (@flood(0), after.flood(0))
  woken =
    List.filled_by(is_lit.size, site => site).filter(site => is_lit[site] and not was_lit[site])
  var overloads = false
  for id, other in after.lines {
    is_lit_without = after.flood(0, without: id)
    is_upstream = woken.any(site => not is_lit_without[site])
    if is_upstream and after.load(id) > other.rating { overloads = true }
  }

  (woken, overloads)
}

// A switch that brings power is green if no line that feeds what it wakes would be over its rating,
// and amber if one would.
fn expect_true_color(shown: status.Status, model: Model, line: Size) {
  (woken, overloads) = model.try_closing(line)
  expect (shown is :ready(_)) == (woken.size > 0 and not overloads)
  expect (shown is :too_heavy(_)) == overloads
}

// Every chain from a site to the goal that doesn't go through the sites `behind` it.
fn Model.chains(self, site: Size, goal: Size, behind: [Size]) -> List<List<Size>> {
  if site == goal { return [[]] }
  var found = List<List<Size>>()
  for id, line in @lines {
    next = if line.ends.a == site { line.ends.b } else { line.ends.a }
    if not line.ends.has(site) or line.is_damaged or line.crew_ticks > 0 or behind.has(next) {
      continue
    }

    for rest in @chains(next, goal, behind + [site]) { found.push([Size(id)] + rest) }
  }

  found
}

fn Model.homes_joined_to(self, site: Size, without: Size? = none) -> Int {
  var count = 0
  for id, is_joined in @flood(site, without: without) {
    if is_joined { count += @sites[id].homes }
  }

  count
}

// A line that one of an aimed helper's three rules could name. A lower rank is better.
data Choice { rule: Int, rank: Int, line: Size }

fn Model.choices(self, goal: Size) -> List<Choice> {
  is_lit = @flood(0)
  var chains = List<List<Size>>(), choices = List<Choice>()
  for site in 0..@sites.size {
    if is_lit[site] { chains += @chains(site, goal, []) }
  }

  for chain in chains.filter(one => chains.all(other => one.size <= other.size)) {
    Ends { a, b } = @lines[chain[0]].ends
    (dark_end, is_heavy) = (if is_lit[a] { b } else { a }, @try_closing(chain[0]).1)
    var after = copy self
    if after.close(chain[0]) is none and not is_heavy {
      choices.push(Choice { rule: 1, rank: -@homes_joined_to(dark_end), line: chain[0] })
    }

    for line, other in @lines {
      if other.is_damaged and @flood(dark_end)[other.ends.a] {
        choices.push(Choice { rule: 2, rank: 0, line })
      }

      if is_heavy and other.is_closed and other.ends.has(dark_end) {
        choices.push(Choice { rule: 3, rank: @homes_joined_to(dark_end, without: line), line })
      }
    }
  }

  choices
}

fn expect_best_step(step: Step?, choices: [Choice]) {
  expect (step is none) == choices.is_empty()
  (rule, line) = match step {
    some(:close(suggestion)) => (1, suggestion.line)
    some(:remedy(:cut(fallen))) => (2, fallen)
    some(:remedy(:split(joined))) => (3, joined)
    some(:remedy(_)) => panic("an aimed helper only closes, cuts or splits")
    none => return
  }

  best =
    choices.filter(one => choices.all(other => (one.rule, one.rank) <= (other.rule, other.rank)))
  expect best.any(choice => choice.rule == rule and choice.line == line)
}

type Move = close(SampleLine) | open(SampleLine) | fall(SampleLine) | wait(u8)
type Moves = List<Move> where it.size <= 12

// The switches in `at_first` are closed before the moves, so that most runs have power in them.
test "the grid agrees with a plain model" (minutes: u8, at_first: [SampleLine; 8], moves: Moves) {
  var real = sample(minutes, []), model = Model(minutes)
  for move in at_first.map(line => Move.close(line)) + moves {
    match move {
      :close(line) => expect real.close(line) == model.close(line)
      :open(line) => {
        real.open(line)
        model.open(line)
      }
      :fall(line) => if real.wiring.is_closed[line] and not real.wiring.ends[line].has(0) {
        real.damage(line)
        model.damage(line)
      }
      :wait(ticks) => for _ in 0..ticks { expect real.tick() == model.tick() }
    }

    expect_agreement(real, model)
    for goal, is_lit in model.flood(0) {
      if not is_lit {
        expect_best_step(aiming.next_step(real, goal), model.choices(goal))
      }
    }
  }
}
