// Prints an SVG picture of seven shaky strokes: as the pen reported them, in the middle of being
// drawn, and as they end up.
import ink { Offer, Point, Sample, Stroke }
import markup
import ./hand { Figure }

// A pen reports about twice for each frame.
const samples_per_frame = 2

// Does what a drawing program does from pen down to pen up, and returns the ink to keep.
fn draw(samples: [Sample]) -> List<Point> {
  var stroke = Stroke.new(), offer: Offer? = none
  for batch in samples.chunks(samples_per_frame) {
    // A real program would paint these points once, on a layer that it keeps,
    _ = stroke.add(batch)

    // and paint the preview's tail or offer on a layer that it clears for each frame.
    offer = stroke.preview(batch[batch.size - 1].time).offer
  }

  offer?.points else stroke.finish()
}

// What's on the screen just after the last of these samples.
fn frame(samples: [Sample]) -> List<Html> {
  var stroke = Stroke.new()
  settled = stroke.add(samples)
  preview = stroke.preview(samples[samples.size - 1].time)
  points = settled + preview.tail
  [
    paint(points, "crimson"),
    paint(points[..points.size - preview.predicted], "dodgerblue"),
    paint(settled, "black"),
  ]
}

// Joins each point to the next by a line with round ends.
fn paint(points: [Point], color: Str) -> Html {
  var lines = List<Html>()
  for at, to in points {
    from = points[max(at - 1, 0)]
    path = "M{from.x.to_fixed(2)} {from.y.to_fixed(2)} L{to.x.to_fixed(2)} {to.y.to_fixed(2)}"
    lines.push("<path d='{path}' stroke-width='{to.width.to_fixed(2)}'/>")
  }

  "<g stroke='{color}' stroke-linecap='round'>{lines}</g>"
}

fn main() {
  var columns = List<Html>()
  for index, figure in Figure.all {
    samples = figure.samples()
    raw = samples.map(sample => Point { x: sample.x, y: sample.y, width: 1.0 })
    columns.push("""
      <g transform='translate({200 * index} 20)'>{paint(raw, "gray")}</g>
      <g transform='translate({200 * index} 180)'>{frame(samples[..samples.size / 2])}</g>
      <g transform='translate({200 * index} 340)'>{paint(draw(samples), "black")}</g>
      """)
  }

  width = 200 * Figure.all.size
  picture: Html = """
    <svg xmlns='http://www.w3.org/2000/svg' viewBox='0 0 {width} 480' font-family='sans-serif' font-size='12'>
    <rect width='{width}' height='480' fill='white'/>
    <text x='10' y='18'>Raw samples</text>
    <text x='10' y='178'>Halfway: settled in black, the tail in blue, and its predicted tip in red</text>
    <text x='10' y='338'>Finished, after holding still at the end of the last five</text>
    {columns}
    </svg>
    """

  Console.print(picture.text())
}
