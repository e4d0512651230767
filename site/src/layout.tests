import ./wiring { Wiring }

fn layout_for(seed: u32) -> Layout {
  var rng = random.new(seed)
  Layout(edit rng)
}

test "every site can be reached from any one substation" (seed: u32) {
  layout = layout_for(seed)
  var wiring = Wiring(layout.sites.size, layout.spans.map(span => span.ends))
  for line, span in layout.spans {
    if span.gauge != :breaker and not wiring.would_loop(line) { wiring.close(line) }
  }

  wiring.close(0)
  for site in 0..layout.sites.size { expect wiring.is_lit(site) }
}

test "only the substations' breakers touch the source" (seed: u32) {
  for line, span in layout_for(seed).spans {
    expect span.ends.has(source) == (line < substation_count)
    if line < substation_count { expect span.ends.b == line + 1 and is_substation(line + 1) }
  }
}

test "sites are on dry land, and switches are far enough apart to tap" (seed: u32) {
  layout = layout_for(seed)
  for site in layout.sites[1..] { expect layout.river.distance(site.at) > 20 }
  for k, span in layout.spans {
    for other in layout.spans[..k] { expect (span.switch - other.switch).length() > 28 }
  }
}

test "steps up, down, left and right lead from any switch to every other" (seed: u32, start: u8) {
  layout = layout_for(seed)
  var reached: List<Size> = [Int(start) % layout.spans.size], waiting = copy reached
  while waiting.pop() is some(line) {
    for heading in [vec2(0, -1), vec2(0, 1), vec2(-1, 0), vec2(1, 0)] {
      next = layout.switch_toward(line, heading) else continue
      expect (layout.spans[next].switch - layout.spans[line].switch).dot(heading) > 0
      if reached.has(next) { continue }
      reached.push(next)
      waiting.push(next)
    }
  }

  expect reached.size == layout.spans.size
}
