// Prints an SVG picture of seven shaky strokes: as the pen reported them, in the middle of being
// drawn, and as they end up. Then it shows them as a mouse would draw them, blunt and tapered.
import ink { Length, Offer, Options, Point, Sample, Stroke }
import markup
import ./hand { Figure }

// A pen reports about twice for each frame.
const samples_per_frame = 2

const taper = 40.0

// Does what a drawing program does from pen down to pen up, and returns the ink to keep.
fn draw(samples: [Sample]) -> List<Point> {
  var stroke = Stroke.new(), offer: Offer? = none
  for batch in samples.chunks(samples_per_frame) {
    // A real program would paint these points once, on a layer that it keeps,
    _ = stroke.add(batch)

    // and paint the preview's tail or offer on a layer that it clears for each frame.
    offer = stroke.preview(batch[batch.size - 1].time).offer
  }

  offer?.points else stroke.finish()
}

// A signature has no use for shapes, and a mouse has no pressure.
fn sign_by_mouse(samples: [Sample], taper_length: Length?) -> List<Point> {
  var stroke = Stroke.new(Options { taper: taper_length, shape_tolerance: none })
  _ = stroke.add(samples.map(sample => Sample { ..sample, pressure: 1.0 }))
  stroke.finish()
}

// What's on the screen just after the last of these samples.
fn frame(samples: [Sample]) -> List<Html> {
  var stroke = Stroke.new()
  settled = stroke.add(samples)
  preview = stroke.preview(samples[samples.size - 1].time)
  points = settled + preview.tail
  [
    paint(points, "crimson"),
    paint(points[..points.size - preview.predicted], "dodgerblue"),
    paint(settled, "black"),
  ]
}

// Joins each point to the next by a line with round ends.
fn paint(points: [Point], color: Str) -> Html {
  var lines = List<Html>()
  for at, to in points {
    from = points[max(at - 1, 0)]
    path = "M{from.x.to_fixed(2)} {from.y.to_fixed(2)} L{to.x.to_fixed(2)} {to.y.to_fixed(2)}"
    lines.push("<path d='{path}' stroke-width='{to.width.to_fixed(2)}'/>")
  }

  "<g stroke='{color}' stroke-linecap='round'>{lines}</g>"
}

fn main() {
  var columns = List<Html>()
  for index, figure in Figure.all {
    samples = figure.samples()
    raw = samples.map(sample => Point { x: sample.x, y: sample.y, width: 1.0 })
    unheld = samples.filter(sample => sample.time <= figure.duration)
    columns.push("""
      <g transform='translate({200 * index} 20)'>{paint(raw, "gray")}</g>
      <g transform='translate({200 * index} 180)'>{frame(samples[..samples.size / 2])}</g>
      <g transform='translate({200 * index} 340)'>{paint(draw(samples), "black")}</g>
      <g transform='translate({200 * index} 500)'>{paint(sign_by_mouse(unheld, none), "black")}</g>
      <g transform='translate({200 * index} 660)'>{paint(sign_by_mouse(unheld, taper), "black")}</g>
      """)
  }

  width = 200 * Figure.all.size
  picture: Html = """
    <svg xmlns='http://www.w3.org/2000/svg' viewBox='0 0 {width} 800' font-family='sans-serif' font-size='12'>
    <rect width='{width}' height='800' fill='white'/>
    <text x='10' y='18'>Raw samples</text>
    <text x='10' y='178'>Halfway: settled in black, the tail in blue, and its predicted tip in red</text>
    <text x='10' y='338'>Finished, after holding still at the end of the last five</text>
    <text x='10' y='498'>By mouse, at a constant pressure and with no shapes</text>
    <text x='10' y='658'>The same, with a taper of {taper}</text>
    {columns}
    </svg>
    """

  Console.print(picture.text())
}
