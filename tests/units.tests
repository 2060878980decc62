// No length is built into the package, so what the other tests show in pixels holds in any units.
// It holds whenever the clock began, too.
import ink { Length, Options, Point, Sample }
import ./hand {
  Move, around, box, oval, scaled, scribble, shaken, stroke_of, through, triangle, turned,
}

fn defaults_times(factor: F64) -> Options {
  defaults = Options {}
  Options {
    min_width: defaults.min_width * factor,
    max_width: defaults.max_width * factor,
    smoothing: defaults.smoothing * factor,
    max_tip_length: defaults.max_tip_length * factor,
    still_radius: defaults.still_radius * factor,
    shape_tolerance: (defaults.shape_tolerance else panic("offers are on by default")) * factor,
  }
}

fn points_times(points: [Point], factor: F64) -> List<Point> {
  points.map(point => Point {
    x: point.x * factor,
    y: point.y * factor,
    width: point.width * factor,
  })
}

// The factor has to be a power of two. That changes no rounding, so the results match exactly.
fn expect_same_when_scaled(samples: [Sample], factor: F64, taper: Length? = none) {
  last = samples.last() else return
  stroke = stroke_of(samples, Options { taper })
  options = Options {
    ..defaults_times(factor),
    taper: taper.map(length => Length(length * factor)),
  }

  other = stroke_of(scaled(samples, factor), options)
  expect other.settled == points_times(stroke.settled, factor)
  for now in [last.time, last.time + 1s] {
    preview = stroke.preview(now)
    expect other.preview(now).tail == points_times(preview.tail, factor)
    expect other.preview(now).offer?.points
      == preview.offer.map(offer => points_times(offer.points, factor))
  }
}

test "any scribble is the same in other units" (moves: List<Move>) {
  expect_same_when_scaled(scribble(moves), 1.0 / 1024.0)
}

test "any scribble's taper is the same in other units" (moves: List<Move>) {
  expect_same_when_scaled(scribble(moves), 1.0 / 1024.0, taper: 10.0)
}

test "tips, corners and shapes are the same in other units" {
  samples = each(
    through([(0.0, 0.0), (300.0, 100.0)], 3000.0),
    through([(0.0, 0.0), (80.0, 0.0), (80.0, 8.0), (0.0, 60.0)], 100.0),
    around(60.0, 0.98, 30),
    turned(oval(100.0, 50.0), 30.0),
    turned(box(200.0, 100.0), 2.0),
    triangle(),
  )

  expect_same_when_scaled(shaken(samples, 1.0), each(1.0 / 1024.0, 1024.0))
}

test "a stroke is the same whenever its clock began" {
  shift = each(-1s, -1h, 1s * 1_800_000_000)
  samples = box(200.0, 100.0)
  stroke = stroke_of(samples)
  shifted = stroke_of(samples.map(sample => Sample { ..sample, time: sample.time + shift }))
  expect shifted.settled == stroke.settled and shifted.finish() == stroke.finish()

  end = samples[samples.size - 1].time
  expect stroke.preview(end).predicted > 0 and stroke.preview(end + 1s).offer is not none
  for now in [end, end + 1s] { expect shifted.preview(now + shift) == stroke.preview(now) }
}
