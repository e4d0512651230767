// The source feeds sites 1 and 2, which are two corners of the square 1, 2, 4, 3. Site 5 is a spur.
const pairs: List<(Size, Size)> = [(0, 1), (2, 0), (1, 2), (1, 3), (4, 2), (3, 4), (5, 4)]

type LineId = Int where 0 <= it < 7

fn sample() -> Wiring { Wiring.new(6, pairs.map(((a, b)) => Ends { a, b })) }

// A slow model, which floods outward from a site along the closed lines.
fn reached_from(wiring: Wiring, start: Size) -> Set<Size> {
  var reached = Set.of([start])
  for _ in wiring.places {
    for line, ends in wiring.ends {
      if wiring.is_closed[line] and (reached.has(ends.a) or reached.has(ends.b)) {
        reached.add(ends.a)
        reached.add(ends.b)
      }
    }
  }

  reached
}

test "a dark island can be fed from its far end" {
  var wiring = sample()
  for line in [3, 5, 6, 1] { wiring.close(line) }
  expect not wiring.is_lit(1)

  wiring.close(4)
  expect wiring.places[1].route == [1, 4, 5, 3] and wiring.places[5].route == [1, 4, 6]
  expect wiring.would_loop(0) and wiring.would_loop(2)

  wiring.open(5)
  expect wiring.is_lit(5) and not wiring.is_lit(3) and wiring.island(1) == wiring.island(3)
}

test "two sites share an island just when closed lines join them" (flips: List<LineId>) {
  var wiring = sample()
  for line in flips {
    if wiring.is_closed[line] {
      wiring.open(line)
    } else if not wiring.would_loop(line) {
      wiring.close(line)
    }
  }

  for site in 0..6 {
    reached = reached_from(wiring, site)
    for other in 0..6 {
      expect reached.has(other) == (wiring.island(site) == wiring.island(other))
    }
  }
}
