// The tip is a short guess at where the pen goes next. The tests whose titles begin with "limit"
// mark what README.md lists under Limits, so change the two together.
import ink { Options, Point, Sample, Stroke }
import vectors { vec2 }
import ./hand {
  Move, Spot, around, rounding, sample_at, scribble, shaken, stroke_of, through, visiting,
}

// The predicted points, a given time after the last sample.
fn tip_after(samples: [Sample], wait: Duration = 0s, options: Options = Options {}) -> List<Point> {
  preview = stroke_of(samples, options).preview(samples[samples.size - 1].time + wait)
  copy preview.tail.last_items(preview.predicted)
}

fn tip_end(samples: [Sample], options: Options = Options {}) -> Spot {
  tip_after(samples, 0s, options).last()?.position() else panic("there's no tip")
}

// Measured along the tip, from the last sample.
fn tip_length(samples: [Sample], options: Options) -> F64 {
  var length = 0.0, from = samples[samples.size - 1].position()
  for point in tip_after(samples, 0s, options) {
    length += (point.position() - from).length()
    from = point.position()
  }

  length
}

fn line_at(speed: F64) -> List<Sample> { through([(0.0, 0.0), (200.0, 0.0)], speed) }

test "a steady pen's tip is where the pen will be" {
  expect (tip_end(line_at(500.0)) - vec2(208.0, 0.0)).length() < 1e-6
  expect (tip_end(line_at(500.0), Options { prediction: 32ms }) - vec2(216.0, 0.0)).length() < 1e-6
}

// Several samples share each time, if the clock ticks less often than the pen reports.
fn on_clock(samples: [Sample], tick: Duration) -> List<Sample> {
  samples.map(sample => Sample { ..sample, time: sample.time.round_down(tick) })
}

test "a clock that ticks 64 times a second doesn't stretch the tip" {
  samples = on_clock(through([(0.0, 0.0), (195.0, 0.0)], 500.0, 1ms), 15625us)
  expect tip_end(samples).x.is_near(203.0, 0.5)
}

// The last report of a tick can come up to one interval before the tick ends.
test "a steady pen's tip overshoots by one report at most, on any clock" (tick: u16, interval: u8) {
  step = 1 + Int(interval) % 8
  steady = List.filled_by(240 / step, at => sample_at(vec2(F64(at * step), 0.0), 1ms * (at * step)))
  samples = on_clock(steady, 1us * (1 + Int(tick)))
  for size in 170 / step..=samples.size {
    expect tip_length(samples[..size], Options { max_tip_length: 100.0 }) <= F64(16 + step)
  }
}

test "the first tip of a jittery stroke doesn't curl back" {
  samples = through([(0.0, 0.4), (2.2, -0.4), (4.4, 0.4)], 1200.0, 1ms)
  expect tip_end(samples).x > 4.4
}

// Carrying a curve through three places on to a fourth multiplies their errors by 1, 3 and 3.
test "a straight stroke's tip never strays by over 7 times the jitter" (
  pace: u8,
  interval: u8,
  shake: u8,
  seed: u16,
) {
  speed = 100.0 + 10.0 * F64(pace)
  jitter = F64(shake) / 255.0
  line = through([(0.0, 0.0), (speed / 10.0, 0.0)], speed, 1ms * (1 + Int(interval) % 16))
  samples = shaken(line, jitter, Int(seed))
  for size in 1..=samples.size {
    expect tip_after(samples[..size]).all(point => point.y.abs() <= 7.0 * jitter)
  }
}

test "the tip grows to its full length over a stroke's first 32 ms" {
  (last, length) = each((1, 4.0), (2, 8.0), (4, 16.0), (5, 16.0))
  expect tip_length(line_at(1000.0)[..=last], Options {}).is_near(length, 1e-6)
}

test "the tip follows a curve" {
  samples = around(60.0, each(1.0, -1.0), 60)
  expect (tip_end(samples[..=40]) - samples[42].position()).length() < 0.5
}

test "a very fast pen's tip is cut short" {
  expect (tip_end(line_at(5000.0)) - vec2(224.0, 0.0)).length() < 1e-6
}

test "the caller sets where the tip is cut" {
  max_tip_length = each(0.01, 5.0, 79.0, 500.0)
  options = Options { max_tip_length, prediction: 1s }
  expect (tip_end(line_at(5000.0), options) - vec2(200.0 + max_tip_length, 0.0)).length() < 1e-6

  arc = around(60.0, 0.5, 10)
  expect tip_length(arc, options).is_near(max_tip_length, 1e-6)
}

test "no tip is too long, with any options" (moves: List<Move>, options: Options, wait: u8) {
  for samples in [scribble(moves), around(60.0, 0.5, 3 + moves.size, 100us * Int(wait))] {
    if samples.is_empty() { continue }
    limit = options.max_tip_length * (1.0 + 1e-14) + rounding(samples)
    expect tip_length(samples, options) <= limit

    // Many options give no tip at all, or one that's short anyway.
    expect tip_length(samples, Options { ..options, still_radius: 1e-9, prediction: 1h }) <= limit
  }
}

test "a braking pen's tip barely passes where it stops" {
  samples = List.filled_by(21, at => sample_at(vec2(-0.4 * F64((20 - at).pow(2)), 0.0), 8ms * at))
  expect tip_after(samples[..each(1..=21)]).all(point => point.x < 0.5)
}

test "there's no tip just after the pen doubles back" {
  expect tip_after(through([(0.0, 0.0), (200.0, 0.0), (198.0, 0.0)], 1000.0)).is_empty()
}

test "there's no tip if the pen doubles back within one tick of the clock" {
  samples = through([(0.0, 0.0), (203.0, 0.0), (199.0, 0.0)], 1000.0, 1ms)
  expect tip_after(on_clock(samples, 16ms)).is_empty()
}

test "there's no tip just after a turn of over 90°" {
  expect tip_after(through([(0.0, 0.0), (200.0, 0.0), (199.0, 15.0)], 1000.0)).is_empty()
  expect not tip_after(through([(0.0, 0.0), (200.0, 0.0), (201.0, 15.0)], 1000.0)).is_empty()
}

test "the tip goes away when the reports stop" {
  expect not tip_after(line_at(500.0), each(-5ms, 50ms)).is_empty()
  expect tip_after(line_at(500.0), 51ms).is_empty()
}

test "a trembling pen has no tip" {
  expect tip_after(shaken(line_at(20.0)[..100], 1.0, seed: each(0..20))).is_empty()
}

test "there's no tip without a speed to go by, or if it's turned off" {
  expect Stroke.new().preview(0s).tail.is_empty()
  expect tip_after(line_at(500.0).map(sample => Sample { ..sample, time: 1s })).is_empty()
  expect tip_after(line_at(500.0), 0s, Options { prediction: 0s }).is_empty()
}

test "any tip is short, and none of it is in the finished stroke" (moves: List<Move>) {
  samples = scribble(moves)
  last = samples.last() else return
  stroke = stroke_of(samples)
  preview = stroke.preview(last.time)
  drawn = preview.tail.size - preview.predicted
  expect stroke.finish() == stroke.settled + preview.tail[..drawn]
  expect preview.tail[drawn..].all(point => (point.position() - last.position()).length() < 24.001)
}

test "limit: a larger still radius takes away a slower pen's tip" {
  (still_radius, too_slow, fast_enough) =
    each((4.0, 120.0, 130.0), (6.0, 180.0, 190.0), (10.0, 310.0, 320.0))
  (speed, predicted) = each((too_slow, 0), (fast_enough, 4))
  samples = visiting(List.filled_by(101, at => vec2(speed * F64(at) / 100.0, 0.0)))
  expect tip_after(samples, 0s, Options { still_radius }).size == predicted
}

// Ten bursts from a pen that goes 4 units every 8 ms. Within each, the stamps are `spacing` apart.
fn in_bursts(burst_size: Int, spacing: Duration) -> List<Sample> {
  List.filled_by(10 * burst_size, at => {
    within = at % burst_size
    sample_at(vec2(4.0 * F64(at), 0.0), 8ms * (at - within) + spacing * within)
  })
}

test "limit: bursts that are stamped as they arrive throw the tip too far" {
  (burst_size, length) = each((4, 14.0), (6, 21.3))
  samples = in_bursts(burst_size, 50us)
  expect (tip_end(samples).x - samples[samples.size - 1].x).is_near(length, 0.1)
}

test "bursts whose samples share a time don't throw the tip too far" {
  samples = in_bursts(each(4, 6), 0s)
  expect (tip_end(samples).x - samples[samples.size - 1].x).is_near(8.0, 0.1)
}
