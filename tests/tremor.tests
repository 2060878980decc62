// A hand's tremor is a rhythm, which is harder to tell from drawing than noise is. The tests whose
// titles begin with "limit" mark what README.md lists under Limits, so change the two together.
import ink { Options, Point, Sample }
import vectors { vec2 }
import ./hand {
  Turn, holding, ink_of, largest, sample_at, stroke_of, through, turns_over, with_tremor,
}

// The middle of the ink for a line along the x axis.
fn trembling_line(height: F64, speed: F64, options: Options = Options {}) -> List<Point> {
  samples = with_tremor(through([(0.0, 0.0), (300.0, 0.0)], speed), height)
  ink_of(samples, options).filter(point => 30.0 < point.x < 270.0)
}

// The part of the tremor that's left in the ink, by root mean square.
fn wobble_kept(points: [Point], height: F64) -> F64 {
  var squares = 0.0
  for point in points { squares += point.y * point.y }
  (2.0 * squares / F64(points.size)).sqrt() / height
}

test "a tremor of up to 2 leaves no kinks in a line's middle, and is smoothed most in a slow one" {
  height = each(0.5, 1.0, 2.0)
  slow = trembling_line(height, 20.0)
  medium = trembling_line(height, 100.0)
  fast = trembling_line(height, 300.0)
  expect wobble_kept(slow, height) < 0.15 and wobble_kept(medium, height) < 0.4
  expect wobble_kept(fast, height) > 0.8
  expect turns_over(65.0, slow).is_empty()
    and turns_over(65.0, medium).is_empty()
    and turns_over(65.0, fast).is_empty()
}

// The ink for a line 400 long, which begins partway through the tremor.
fn whole_line(height: F64, speed: F64, start: Duration) -> List<Point> {
  samples = through([(0.0, 0.0), (400.0, 0.0)], speed)
    .map(sample => Sample { ..sample, time: start + sample.time })

  ink_of(with_tremor(samples, height))
}

// That line's turns of over the limit, for each of 21 starts.
fn turns_by_start(limit: F64, height: F64, speed: F64) -> List<List<Turn>> {
  List.filled_by(21, at => turns_over(limit, whole_line(height, speed, 251ms * at)))
}

fn median_count(lines: [List<Turn>]) -> Int {
  lines.map(line => line.size).sorted()[lines.size / 2]
}

test "a tremor of 1 leaves no sharp turns, even at a slow line's ends" {
  expect turns_by_start(60.0, height: 1.0, speed: each(5.0, 20.0)).all(line => line.is_empty())
}

test "limit: a tremor of 2 leaves a few sharp turns near a slow line's ends" {
  expect median_count(turns_by_start(60.0, height: 1.4, speed: 20.0)) == 0
  lines = turns_by_start(60.0, height: 2.0, speed: 20.0)
  expect 1 <= median_count(lines) <= 2
  xs = lines.flat_map(line => line.map(turn => turn.place.x))
  expect largest(xs.map(x => min(x, 400.0 - x).abs())) < 3.0
}

test "limit: a tremor of 2.5, or of 2 in a very slow line, leaves sharp turns all along" {
  expect 190 < median_count(turns_by_start(60.0, height: 2.5, speed: 20.0)) < 230
  expect 40 < median_count(turns_by_start(60.0, height: 2.0, speed: 5.0)) < 50
}

test "limit: a tremor of 3 is taken for small writing, most of all in a slow line" {
  slow = trembling_line(3.0, 20.0)
  expect 0.65 < wobble_kept(slow, 3.0) < 0.75 and 150 < turns_over(65.0, slow).size < 200

  medium = trembling_line(3.0, 100.0)
  expect 0.45 < wobble_kept(medium, 3.0) < 0.6 and 0 < turns_over(65.0, medium).size < 15
}

test "twice the smoothing steadies a tremor of 3" {
  (speed, most_kept) = each((20.0, 0.05), (100.0, 0.4))
  points = trembling_line(3.0, speed, Options { smoothing: 24.0 })
  expect wobble_kept(points, 3.0) < most_kept and turns_over(65.0, points).is_empty()
}

test "the ink never sways further than the hand" {
  height = each(1.0, 2.5, 3.0, 6.0)
  points = trembling_line(height, each(20.0, 100.0, 300.0))
  expect largest(points.map(point => point.y.abs())) <= height
}

// Draws a line and holds the pen for 3 seconds. Returns each time that the offer comes or goes,
// counted from the start of the hold.
fn offer_changes(height: F64, options: Options = Options {}) -> List<Duration> {
  var stroke = stroke_of(through([(0.0, 0.0), (200.0, 0.0)], 1000.0), options)
  var changes = List<Duration>(), was_offered = false
  rest = holding(sample_at(vec2(200.0, 0.0), 200ms), 375, 8ms)
  for sample in with_tremor(rest, height) {
    _ = stroke.add([sample])
    is_offered = stroke.preview(sample.time).offer is not none
    if is_offered != was_offered { changes.push(sample.time - 200ms) }
    was_offered = is_offered
  }

  changes
}

// A tremor swings across 2.83 times its height, on the diagonal.
test "an offer comes on time and stays, if the still radius covers the tremor's whole swing" {
  expect offer_changes(1.4) == [504ms]
  expect offer_changes(2.0, Options { still_radius: 6.0 }) == [504ms]

  // This radius takes in the line's last step of 8 too, so the pause starts a sample sooner.
  expect offer_changes(3.0, Options { still_radius: 9.0 }) == [496ms]
}

test "an offer comes on time and stays, with a tremor of up to 2" {
  expect offer_changes(each(1.5, 2.0)) == [504ms]
}

test "limit: with a tremor of 2.5 or more the offer comes late, or never" {
  expect offer_changes(each(2.5, 2.8)) == [704ms]
  expect offer_changes(each(2.9, 3.0)).is_empty()
}

test "a still radius of twice the height brings a wide tremor's offer promptly" {
  height = each(3.0, 4.0, 6.0)
  options = Options { still_radius: 2.0 * height, shape_tolerance: 3.0 * height }
  expect offer_changes(height, options) is [came] and came < 700ms
}

test "limit: a line isn't offered if the tolerance doesn't cover the swing from its middle" {
  expect offer_changes(4.0, Options { still_radius: 12.0, shape_tolerance: 4.0 }).is_empty()
  expect offer_changes(4.0, Options {
    still_radius: 12.0,
    shape_tolerance: each(6.0, 8.0, 12.0),
  }).size == 1
}
