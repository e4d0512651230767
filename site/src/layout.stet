// Where a town's substations and neighborhoods are, and which of them have lines between them.
import random { Rng }
import shading { Vec2, vec2 }
import ./names
import ./river { River }
import ./wiring { Ends, source }

// The sites are a shaken honeycomb, with a gap down the middle for the river.
const columns = 10
const rows = 6
const spacing = vec2(148, 136)
const longest_span: F32 = 195
const bridge_count = 3

// The town, and a margin around it, fits in a rectangle of this size.
pub const size = vec2(1800, 1000)

// The substations come straight after the source, and each one's breaker is line `site - 1`.
pub const substation_count = 4
const substation_cells: List<(Int, Int)> = [(0, 2), (3, 5), (6, 0), (9, 3)]

pub data Site { name: Text, at: Vec2 }

// A breaker is the line from the source to a substation. Trunks leave the substations, and
// laterals are the thinner lines between neighborhoods.
pub type Gauge = breaker | trunk | lateral

// A line runs straight from `from` to its switch, and straight on from there to `to`.
pub data Span { ends: Ends, gauge: Gauge, from: Vec2, switch: Vec2, to: Vec2 }

pub fn Span.end_at(self, site: Size) -> Vec2 {
  if site == @ends.a { @from } else { @to }
}

pub fn Span.length(self) -> F32 { (@switch - @from).length() + (@to - @switch).length() }

pub data Layout { river: River, sites: List<Site>, spans: List<Span> }

pub fn is_substation(site: Size) -> Bool { source < site <= substation_count }

pub fn is_neighborhood(site: Size) -> Bool { site > substation_count }

pub fn Layout.new(edit rng: Rng) -> Layout {
  river = River { phase: F32(rng.float() * 6.28) }
  sites = place_sites(river, edit rng)
  var spans = List.filled_by(substation_count, k => breaker_span(k + 1, sites[k + 1].at))
  for ends in choose_lines(sites, river, edit rng) {
    spans.push(span_between(ends, sites, edit rng))
  }

  Layout { river, sites, spans }
}

fn place_sites(river: River, edit rng: Rng) -> List<Site> {
  var cells = copy substation_cells
  for row in 0..rows {
    for column in 0..columns {
      is_corner = (row == 0 or row == rows - 1) and (column == 0 or column == columns - 1)
      if not is_corner and not cells.has((column, row)) { cells.push((column, row)) }
    }
  }

  mirror: F32 = if rng.chance(0.5) { 1 } else { -1 }
  labels = names.substations(edit rng, substation_count) + names.neighborhoods(edit rng)
  var sites: List<Site> = [Site { name: "the transmission lines", at: Vec2.zero() }]
  for k, (column, row) in cells {
    at = (cell_center(column, row) + jitter(edit rng, 15)) * vec2(1, mirror)
    bend = river.x_at(at.y) * (1 - at.x.abs() / 900)
    sites.push(Site { name: labels[k], at: at + vec2(bend, 0) })
  }

  sites
}

fn cell_center(column: Int, row: Int) -> Vec2 {
  across = F32(column) - F32(columns - 1) / 2 + (if row % 2 == 0 { -0.22 } else { 0.22 })
  vec2(across, F32(row) - F32(rows - 1) / 2) * spacing + vec2(shading.sign(across) * 42, 0)
}

// A random offset of up to `reach` each way.
pub fn jitter(edit rng: Rng, reach: F32) -> Vec2 {
  (x, y) = rng.float32_pair()
  (vec2(x, y) * 2 - 1) * reach
}

// Starts from all the lines between near neighbors, and drops some at random. Every neighborhood
// keeps at least three ways in if it had them, so that the player has choices.
fn choose_lines(sites: [Site], river: River, edit rng: Rng) -> List<Ends> {
  var lines = List<Ends>(), crossings = List<Ends>()
  for a in 1..sites.size {
    for b in a + 1..sites.size {
      if not has_clear_run(sites[a].at, sites[b].at, sites) { continue }
      if river.separates(sites[a].at, sites[b].at) {
        crossings.push(Ends { a, b })
      } else if (sites[a].at - sites[b].at).length() < longest_span {
        lines.push(Ends { a, b })
      }
    }
  }

  rng.shuffle(edit lines)
  for line in copy lines {
    has_spares = [line.a, line.b].all(
      site => is_neighborhood(site) and lines.count(other => other.has(site)) > 3
    )
    if has_spares { lines.retain(other => other != line) }
  }

  lines + choose_bridges(crossings, sites)
}

// If no other site is in the circle that has a line as its diameter, no two lines can cross.
fn has_clear_run(from: Vec2, to: Vec2, sites: [Site]) -> Bool {
  sites[1..].all(site => (site.at - from).dot(site.at - to) >= 0)
}

// Takes the shortest crossings that aren't close to one another.
fn choose_bridges(crossings: [Ends], sites: [Site]) -> List<Ends> {
  var bridges = List<Ends>()
  for ends in crossings.sorted_by(ends => (sites[ends.a].at - sites[ends.b].at).length()) {
    is_apart = bridges.all(
      other => (sites[other.a].at - sites[ends.a].at).length() > 200 and not other.has(ends.b)
    )
    if is_apart and bridges.size < bridge_count { bridges.push(ends) }
  }

  bridges
}

fn span_between(ends: Ends, sites: [Site], edit rng: Rng) -> Span {
  (from, to) = (sites[ends.a].at, sites[ends.b].at)
  gauge: Gauge = if is_substation(ends.a) { :trunk } else { :lateral }
  Span { ends, gauge, from, switch: from.mix(to, 0.5) + jitter(edit rng, 9), to }
}

// A substation stands at the edge of town, and its line comes in from far outside.
fn breaker_span(site: Size, at: Vec2) -> Span {
  outward = (at / vec2(2.2, 1)).normalize_or_zero()
  Span {
    ends: Ends { a: source, b: site },
    gauge: :breaker,
    from: at + outward * 1200,
    switch: at + outward * 46,
    to: at,
  }
}

// The site whose land a place is on.
pub fn Layout.nearest_site(self, at: Vec2) -> Size {
  var nearest: Size = 1
  for site in 2..@sites.size {
    if (@sites[site].at - at).length_squared() < (@sites[nearest].at - at).length_squared() {
      nearest = site
    }
  }

  nearest
}

// The line whose switch is nearest to a place, if that's within reach.
pub fn Layout.switch_near(self, at: Vec2, reach: F32) -> Size? {
  var nearest: Size? = none, least = reach
  for line, span in @spans {
    distance = (span.switch - at).length()
    if distance < least { (nearest, least) = (line, distance) }
  }

  nearest
}

// The nearest switch in the quarter of the compass that `heading` points to. Measuring by city
// blocks makes it nearer to all the others in that quarter too, so such steps can reach any switch.
pub fn Layout.switch_toward(self, from: Size, heading: Vec2) -> Size? {
  var nearest: Size? = none, least = F32.infinity()
  for line, span in @spans {
    offset = span.switch - @spans[from].switch
    (ahead, aside) = (offset.dot(heading), offset.cross(heading).abs())
    if line != from and aside <= ahead and ahead + aside < least {
      (nearest, least) = (line, ahead + aside)
    }
  }

  nearest
}
