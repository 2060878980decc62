// Anything that the package accepts has to give usable ink, however unlike a real pen it is.
import ink { Options, Point, Sample, Stroke }
import ./hand { Move, scribble }

table Coordinate | value: F64 {
  lowest         | -1e12
  zero           | 0.0
  subnormal      | 1e-320
  tiny           | 1e-160
  small          | 1e-9
  one            | 1.0
  twenty         | 20.0
  nearly_highest | 999_999_999_999.999
  highest        | 1e12
}

data Jump { x: Coordinate, y: Coordinate, is_pressed: Bool, time: Duration }

fn expect_usable(points: [Point], options: Options) {
  for point in points {
    expect point.x.is_finite() and point.y.is_finite()
    expect options.min_width <= point.width <= options.max_width
  }
}

fn expect_usable_throughout(samples: [Sample], options: Options, now: Duration) {
  var stroke = Stroke.new(options)
  for batch in samples.chunks(samples.size / 8 + 1) {
    expect_usable(stroke.add(batch), options)
    for time in [batch[0].time, now] {
      preview = stroke.preview(time)
      expect_usable(preview.tail, options)
      if preview.offer is some(offer) { expect_usable(offer.points, options) }
    }
  }

  expect stroke.finish().first()?.position() == samples.first()?.position()
  expect stroke.finish().last()?.position() == samples.last()?.position()
}

test "extreme places and times give usable ink" (
  jumps: List<Jump>,
  options: Options?,
  now: Duration,
) {
  samples = jumps.sorted_by(jump => jump.time).map(jump => Sample {
    x: jump.x.value,
    y: jump.y.value,
    pressure: if jump.is_pressed { 1.0 } else { 0.0 },
    time: jump.time,
  })

  expect_usable_throughout(samples, options else Options {}, now)
}

test "any options give usable ink" (moves: List<Move>, options: Options, now: Duration) {
  expect_usable_throughout(scribble(moves), options, now)
}
