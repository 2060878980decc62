import ink { Point, Sample }
import vectors { vec2 }
import ./hand { Spot, around, distance_to_path, ink_of, largest, sample_at, shaken, through }

// Goes along the x axis to the origin, and then turns by the given angle.
fn bent_line(degrees: F64, speed: F64) -> List<Sample> {
  angle = degrees.to_radians()
  through([(-80.0, 0.0), (0.0, 0.0), (80.0 * angle.cos(), 80.0 * angle.sin())], speed)
}

fn miss(points: [Point], spot: Spot) -> F64 {
  distance_to_path(spot, points.map(point => point.position()))
}

// The angle in degrees that the ink turns through at each of its points.
fn turns(points: [Point]) -> List<F64> {
  List.filled_by(points.size - 2, at => {
    arriving = points[at + 1].position() - points[at].position()
    leaving = points[at + 2].position() - points[at + 1].position()
    arriving.cross(leaving).abs().atan2(arriving.dot(leaving)).to_degrees()
  })
}

test "a sharp corner is kept, with straight sides, at any speed" {
  samples = bent_line(each(70.0, 90.0, -90.0, 135.0, 180.0), each(150.0, 400.0, 3000.0))
  points = ink_of(samples)
  expect points.any(point => point.x == 0.0 and point.y == 0.0)

  path = samples.map(sample => sample.position())
  expect largest(points.map(point => distance_to_path(point.position(), path))) < 1e-9
}

test "a very slow corner is kept to within the spacing of the knots" {
  expect miss(ink_of(bent_line(each(90.0, 135.0, 180.0), each(7.0, 30.0))), Spot.zero()) <= 1.0
}

test "a shaky corner is still one sharp turn" {
  degrees = each(90.0, 135.0)
  points = ink_of(shaken(bent_line(degrees, 80.0), 0.5, seed: each(0..25)))
  expect miss(points, Spot.zero()) < 1.5
  expect turns(points).count(turn => turn > 40.0) == 1
}

test "a corner survives the pen trembling on it" {
  var samples = through([(-80.0, 0.0), (0.0, 0.0)], 200.0)
  for _ in 0..60 { samples.push(sample_at(Spot.zero(), 8ms * samples.size)) }
  for y in 1..50 {
    samples.push(sample_at(vec2(0.0, 1.6 * F64(y)), 8ms * samples.size))
  }

  expect miss(ink_of(shaken(samples, 0.7, seed: each(0..10))), Spot.zero()) < 1.2
}

test "a small zigzag keeps every tooth" {
  teeth = List.filled_by(12, at => (6.0 * F64(at), 9.0 * F64(at % 2)))
  points = ink_of(through(teeth, 150.0))
  expect teeth.all(((x, y)) => miss(points, vec2(x, y)) == 0.0)
}

test "a tight curve isn't taken for a corner" {
  expect largest(turns(ink_of(around(each(7.0, 10.0), 1.0, 150)))) < 20.0
}

test "a shaky curve has no corners" {
  expect largest(turns(ink_of(shaken(around(30.0, 1.0, 300), 0.7, seed: each(0..10))))) < 30.0
}
