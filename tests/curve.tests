import vectors { vec2 }
import ./hand { around, ink_of, largest, sample_at, through }

test "a fast circle of few samples comes out round" {
  // Straight lines between these samples would cut 2 units into the circle.
  points = ink_of(around(60.0, 3.0, 36))
  second_lap = points[points.size / 3..points.size * 2 / 3]
  middles = List.filled_by(second_lap.size - 1, at => {
    second_lap[at].position().mix(second_lap[at + 1].position(), 0.5)
  })

  expect largest(middles.map(spot => (spot.length() - 60.0).abs())) < 0.3
}

test "a straight run gets no extra points" {
  samples = through([(0.0, 0.0), (300.0, 400.0)], 3000.0)
  expect ink_of(samples).size == samples.size
}

test "a leap after a short step doesn't swing wide" {
  spots = [vec2(0.0, -4.0), vec2(4.0, 0.0), vec2(500.0, 0.0), vec2(1000.0, 0.0)]
  points = ink_of(List.filled_by(4, at => sample_at(spots[at], 8ms * at)))
  expect largest(points.map(point => point.y)) < 0.5
}

test "a square of four leaps stays square" {
  places = [(0.0, 0.0), (90.0, 0.0), (90.0, 90.0), (0.0, 90.0), (0.0, 0.0)]
  expect ink_of(through(places, 1e6)).map(point => (point.x, point.y)) == places
}

test "the width changes steadily between sparse samples" {
  var samples = around(60.0, 0.5, 6)
  for at, edit sample in samples { sample.pressure = F64(at) / 6.0 }
  points = ink_of(samples)
  expect points.size > 2 * samples.size
  for at in 1..points.size { expect points[at - 1].width < points[at].width }
}

test "the widest curves are still drawn in nine pieces" {
  samples = around(3000.0, 1.0, 12, 0s)
  points = ink_of(samples).map(point => point.position())
  expect points.find(samples[5].position()) is some(at) and points[at + 9] == samples[6].position()
}
