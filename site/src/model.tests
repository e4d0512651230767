// A slow, plain model of the sample grid, which keeps no routes and shares no code with the real
// one. It finds who's lit by flooding, and a line's load by seeing who'd go dark without it. So it
// also checks what the claims take as given, such as `load`, `demand` and the game's numbers.
import ./grid { Condition, Grid, Refusal }
import ./samples { SampleLine, sample }
import ./status
import ./wiring { Ends }

data ModelLine {
  ends: Ends,
  rating: Int,
  is_closed: Bool = false,
  is_damaged: Bool = false,
  crew_ticks: Size = 0,
  heat: Int = 0,
}

data ModelSite { homes: Int, surge: Int, waited: Int }
data Model { lines: List<ModelLine>, sites: List<ModelSite> }

fn Model.new(minutes: u8) -> Model {
  plan = sample(0, [])
  ticks = Int(minutes) * 5
  Model {
    lines: List.filled_by(plan.lines.size, id => ModelLine {
      ends: plan.wiring.ends[id],
      rating: plan.lines[id].rating,
    }),
    sites: plan.homes.map(site => ModelSite { homes: site.count, surge: ticks * 2, waited: ticks }),
  }
}

// Whether each site is joined to `start`, if the line `without` is left out.
fn Model.flood(self, start: Size, without: Size? = none) -> List<Bool> {
  var is_reached = List.filled_by(@sites.size, site => site == start)
  for _ in @sites {
    for id, line in @lines {
      Ends { a, b } = line.ends
      if line.is_closed and without != id and (is_reached[a] or is_reached[b]) {
        (is_reached[a], is_reached[b]) = (true, true)
      }
    }
  }

  is_reached
}

fn Model.load(self, line: Size) -> Int {
  (is_lit, would_stay_lit) = (@flood(0), @flood(0, without: line))
  var watts = 0
  for id, site in @sites {
    if is_lit[id] and not would_stay_lit[id] { watts += site.homes * (800 + site.surge) }
  }

  watts
}

fn Model.close(edit self, line: Size) -> Refusal? {
  ends = @lines[line].ends
  if @lines[line].is_closed { return :already_closed }
  if @lines[line].crew_ticks > 0 { return :being_mended }
  if @flood(ends.a)[ends.b] { return :makes_loop }

  @lines[line].is_closed = true
  is_lit = @flood(0)
  if not @lines.any(other => other.is_damaged and is_lit[other.ends.a]) { return none }
  @lines[line].is_closed = false
  :energizes_fault
}

fn Model.open(edit self, line: Size) {
  edit opened = @lines[line]
  if opened.is_damaged { opened.crew_ticks = 300 }
  (opened.is_closed, opened.is_damaged) = (false, false)
}

// The switch that trips is the one beside the fallen line that cuts off its power.
fn Model.damage(edit self, line: Size) {
  Ends { a, b } = @lines[line].ends
  @lines[line].is_damaged = true
  if not @flood(0)[a] { return }
  for id in 0..@lines.size {
    is_beside = id != line and (@lines[id].ends.has(a) or @lines[id].ends.has(b))
    is_lit = @flood(0, without: id)
    if is_beside and not is_lit[a] and not is_lit[b] {
      @lines[id].is_closed = false
      return
    }
  }
}

fn Model.tick(edit self) -> Size? {
  is_lit = @flood(0)
  loads = List.filled_by(@lines.size, id => @load(id))
  var tripped: Size? = none
  for id in 0..@lines.size {
    edit line = @lines[id]
    excess = loads[id] - line.rating
    if tripped is none and excess > 0 and line.heat == 300 { tripped = id }
    line.heat =
      (line.heat + if excess > 0 { 5 + excess * 100 / line.rating } else { -6 }).clamp(0, 300)
    if line.crew_ticks > 0 { line.crew_ticks -= 1 }
  }

  for id in 0..@sites.size {
    edit site = @sites[id]
    site.surge = (site.surge + if is_lit[id] { -3 - site.surge / 100 } else { 2 }).clamp(0, 4200)
    if not is_lit[id] { site.waited += 1 }
  }

  if tripped is some(id) { @lines[id].is_closed = false }
  tripped
}

fn expect_agreement(real: Grid, model: Model) {
  expect List.filled_by(real.homes.size, site => real.wiring.is_lit(site)) == model.flood(0)
  for id, site in model.sites {
    expect real.homes[id].surge == site.surge and real.homes[id].waited == site.waited
  }

  for id, line in model.lines {
    condition: Condition = if line.is_damaged {
      :damaged
    } else if line.crew_ticks > 0 {
      :mending(line.crew_ticks)
    } else {
      :sound
    }

    expect real.wiring.is_closed[id] == line.is_closed and real.lines[id].condition == condition
    expect real.load_on(id) == model.load(id) and real.lines[id].heat == line.heat
    expect_true_color(status.of_line(real, id), model, id)
  }
}

// A switch that brings power is green if no line that feeds what it wakes would be over its rating,
// and amber if one would.
fn expect_true_color(shown: status.Status, model: Model, line: Size) {
  var after = copy model
  _ = after.close(line)
  (was_lit, is_lit) = (model.flood(0), after.flood(0))
  woken =
    List.filled_by(is_lit.size, site => site).filter(site => is_lit[site] and not was_lit[site])
  var overloads = false
  for id, other in after.lines {
    is_lit_without = after.flood(0, without: id)
    is_upstream = woken.any(site => not is_lit_without[site])
    if is_upstream and after.load(id) > other.rating { overloads = true }
  }

  expect (shown is :ready(_)) == (woken.size > 0 and not overloads)
  expect (shown is :too_heavy(_)) == overloads
}

type Move = close(SampleLine) | open(SampleLine) | fall(SampleLine) | wait(u8)
type Moves = List<Move> where it.size <= 12

// The switches in `at_first` are closed before the moves, so that most runs have power in them.
test "the grid agrees with a plain model" (minutes: u8, at_first: [SampleLine; 8], moves: Moves) {
  var real = sample(minutes, []), model = Model(minutes)
  for move in at_first.map(line => Move.close(line)) + moves {
    match move {
      :close(line) => expect real.close(line) == model.close(line)
      :open(line) => {
        real.open(line)
        model.open(line)
      }
      :fall(line) => if real.wiring.is_closed[line] and not real.wiring.ends[line].has(0) {
        real.damage(line)
        model.damage(line)
      }
      :wait(ticks) => for _ in 0..ticks { expect real.tick() == model.tick() }
    }

    expect_agreement(real, model)
  }
}
