import ink { Options, Point, Sample }
import vectors { vec2 }
import ./hand {
  Spot, around, distance_to_path, holding, ink_of, kept_degrees, largest, sample_at, shaken,
  through, turns, turns_over,
}

// Goes along the x axis to the origin, and then turns by the given angle.
fn elbow(degrees: F64, speed: F64) -> List<Sample> {
  angle = degrees.to_radians()
  through([(-80.0, 0.0), (0.0, 0.0), (80.0 * angle.cos(), 80.0 * angle.sin())], speed)
}

fn miss(points: [Point], spot: Spot) -> F64 {
  distance_to_path(spot, points.map(point => point.position()))
}

// Has ten turns of the given angle.
fn zigzag(side: F64, degrees: F64, speed: F64) -> List<Sample> {
  slope = degrees.to_radians() / 2.0
  tooth = vec2(slope.cos(), slope.sin()) * side
  through(List.filled_by(12, at => (tooth.x * F64(at), tooth.y * F64(at % 2))), speed)
}

test "a sharp corner is kept, with straight sides, at any speed" {
  samples = elbow(each(70.0, 90.0, -90.0, 135.0, 180.0), each(150.0, 400.0, 3000.0))
  points = ink_of(samples)
  expect points.any(point => point.x == 0.0 and point.y == 0.0)

  path = samples.map(sample => sample.position())
  expect largest(points.map(point => distance_to_path(point.position(), path))) < 1e-9
}

test "a turn of just over 65° is a corner, and one of just under is rounded" {
  side = each(1.0, -1.0)
  speed = each(150.0, 400.0, 3000.0)
  expect turns_over(kept_degrees, ink_of(elbow(65.1 * side, speed))) is [turn]
    and turn.degrees.is_near(65.1, 1e-6)
  expect turns_over(kept_degrees, ink_of(elbow(64.9 * side, speed))).is_empty()
}

test "in small writing, a turn of just over 90° is a corner, and one of just under is rounded" {
  side = each(6.5, 8.0, 10.0)
  speed = each(170.0, 400.0)
  kept = turns_over(kept_degrees, ink_of(zigzag(side, 90.1, speed)))
  expect kept.size == 10 and kept.all(turn => turn.degrees.is_near(90.1, 1e-6))
  expect turns_over(kept_degrees, ink_of(zigzag(side, 89.9, speed))).is_empty()
}

test "writing is small if its sides are shorter than the smoothing" {
  speed = each(170.0, 400.0)
  expect turns_over(kept_degrees, ink_of(zigzag(12.1, 65.1, speed))).size == 10
  expect turns_over(kept_degrees, ink_of(zigzag(11.9, 65.1, speed))).is_empty()
}

// The sample at the very point of the turn may be merged into the one before it.
test "a slow pen's corner can take 70°, or 105° in small writing" {
  speed = each(7.0, 30.0, 60.0, 100.0)
  expect turns_over(kept_degrees, ink_of(elbow(70.0, speed))).size == 1
  expect turns_over(kept_degrees, ink_of(elbow(64.9, speed))).is_empty()
  expect turns_over(kept_degrees, ink_of(zigzag(8.0, 105.0, speed))).size == 10
  expect turns_over(kept_degrees, ink_of(zigzag(8.0, 89.9, speed))).is_empty()
}

test "writing under half the smoothing loses its corners, until the smoothing is lowered" {
  samples = zigzag(5.0, 120.0, each(30.0, 400.0))
  expect turns_over(kept_degrees, ink_of(samples)).is_empty()
  expect turns_over(kept_degrees, ink_of(samples, Options { smoothing: 4.0 })).size == 10
}

test "a very slow corner is kept to within the spacing of the knots" {
  expect miss(ink_of(elbow(each(90.0, 135.0, 180.0), each(7.0, 30.0))), Spot.zero()) <= 1.0
}

test "a shaky corner is still one sharp turn" {
  degrees = each(90.0, 135.0)
  points = ink_of(shaken(elbow(degrees, 80.0), 0.5, seed: each(0..25)))
  expect miss(points, Spot.zero()) < 1.5
  expect turns_over(40.0, points).size == 1
}

test "a corner isn't lost when two samples each find that the other sticks out further" {
  expect turns_over(kept_degrees, ink_of(shaken(elbow(90.0, 200.0), 1.0, seed: each(59, 81)))).size
    == 1
}

test "a corner that falls between two samples can be rounded, but stays near the samples' path" {
  samples = elbow(90.0, 700.0).filter(sample => sample.position() != Spot.zero())
  path = samples.map(sample => sample.position())
  expect turns_over(kept_degrees, ink_of(samples)).is_empty()
  expect miss(ink_of(samples), Spot.zero()) < distance_to_path(Spot.zero(), path) + 0.3
}

test "a corner survives the pen trembling on it" {
  var samples = through([(-80.0, 0.0), (0.0, 0.0)], 200.0)
  samples.append(holding(sample_at(Spot.zero(), 8ms * samples.size), 60, 8ms))
  for y in 1..50 {
    samples.push(sample_at(vec2(0.0, 1.6 * F64(y)), 8ms * samples.size))
  }

  expect miss(ink_of(shaken(samples, 0.7, seed: each(0..10))), Spot.zero()) < 1.2
}

test "a small zigzag keeps every tooth" {
  teeth = List.filled_by(12, at => (6.0 * F64(at), 9.0 * F64(at % 2)))
  points = ink_of(through(teeth, 150.0))
  expect teeth.all(((x, y)) => miss(points, vec2(x, y)) == 0.0)
}

test "a tight curve isn't taken for a corner" {
  expect largest(turns(ink_of(around(each(7.0, 10.0), 1.0, 150)))) < 20.0
}

test "a shaky curve has no corners" {
  expect largest(turns(ink_of(shaken(around(30.0, 1.0, 300), 0.7, seed: each(0..10))))) < 30.0
}
