import shading { vec2 }
import ./layout { Site, Span }
import ./river { River }
import ./wiring { Ends }

test "power reaches the far end of an island later, and leaves all of it at once" {
  sites = List.filled_by(3, k => Site { name: "", at: vec2(F32(k) * 300, 0) })
  spans = List.filled_by(2, k => Span {
    ends: Ends { a: k, b: k + 1 },
    gauge: :lateral,
    from: sites[k].at,
    switch: sites[k].at + vec2(150, 0),
    to: sites[k + 1].at,
  })

  plan = Layout { river: River { phase: 0 }, sites, spans }
  var wires = Wiring(3, spans.map(span => span.ends)), wave = Wave(3)
  wires.close(1)
  wires.close(0)
  wave.follow(wires, plan, 10)
  wave.follow(wires, plan, 11)
  expect wave.changes[1..]
    == [Change { is_lit: true, time: 10.5 }, Change { is_lit: true, time: 11.5 }]

  wires.open(0)
  wave.follow(wires, plan, 20)
  expect wave.changes[1..].all(change => change == Change { is_lit: false, time: 20 })
}
