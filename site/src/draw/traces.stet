// The bands that pick out a preview's lines.
import shading { Quad, Rgb, Rgba, Vec2, smoothstep }
import ../layout { Layout }
import ../preview { Preview }
import ./scene { Scene }
import ./shapes
import ./switches { green, red }

const half_width: F32 = 5.5

pub data Trace { from: Vec2, to: Vec2, color: Rgb }

pub fn traces(shown: Preview, plan: Layout) -> List<Trace> {
  shown.lines.flat_map(((line, tone)) => {
    (span, color) = (plan.spans[line], if tone == :fits { green } else { red })
    [
      Trace { from: span.from, to: span.switch, color },
      Trace { from: span.switch, to: span.to, color },
    ]
  })
}

pub fn Trace.quad(self, scene: Scene) -> Quad {
  Quad.stroke(@from, @to, half_width * scene.symbol_size)
}

pub fn Trace.color_at(self, at: Vec2, scene: Scene) -> Rgba {
  across = shapes.segment(at, @from, @to) / scene.symbol_size
  @color.with_alpha(smoothstep(half_width, 0, across) * 0.7)
}
