import ink { Options, Point, Sample }
import math { tau }
import vectors { vec2 }
import ./hand { around, ink_of, largest, sample_at, shaken, through }

// How far the middle of a stroke strays from the x axis.
fn wobble(points: [Point]) -> F64 {
  largest(points.filter(point => 30.0 < point.x < 270.0).map(point => point.y.abs()))
}

// A line along the x axis, with a wave of height 1 every 10 units.
fn wavy_line(speed: F64, interval: Duration) -> List<Sample> {
  through([(0.0, 0.0), (300.0, 0.0)], speed, interval)
    .map(sample => Sample { ..sample, y: (tau * sample.x / 10.0).sin() })
}

// How much of that wave is left in the middle of a stroke, apart from any noise.
fn wave_kept(points: [Point]) -> F64 {
  middle = points.filter(point => 30.0 < point.x < 270.0)
  2.0 * middle.sum(point => point.y * (tau * point.x / 10.0).sin()).abs() / F64(middle.size)
}

test "the same wave is smoothed more when it's drawn slowly" {
  expect wobble(ink_of(wavy_line(40.0, 25ms))) < 0.1
  expect 0.2 < wobble(ink_of(wavy_line(250.0, 4ms))) < 0.6
  expect wobble(ink_of(wavy_line(2000.0, 500us))) > 0.85
}

test "a jittery pen's wave is smoothed more when it's drawn slowly" {
  slow = ink_of(shaken(wavy_line(20.0, 1ms), 1.0))
  fast = ink_of(shaken(wavy_line(300.0, 1ms), 1.0))
  expect wobble(slow) < wobble(fast)
}

// A sensor reports every 1 to 16 ms, jitters by up to 1, and may only give whole numbers.
data Sensor { interval: u8, jitter: u8, is_whole: Bool, seed: u16 }

test "a slow wave is steadied, whatever the sensor" (sensor: Sensor, pace: u8) {
  wave = wavy_line(5.0 + F64(pace) / 8.0, 1ms * (1 + Int(sensor.interval) % 16))
  samples = shaken(wave, F64(sensor.jitter) / 255.0, Int(sensor.seed)).map(sample => {
    if sensor.is_whole {
      Sample { ..sample, x: sample.x.round(), y: sample.y.round() }
    } else {
      sample
    }
  })

  expect wave_kept(ink_of(samples)) < 0.25
}

test "a slow line is steadied at any report rate" {
  samples = through([(0.0, 0.0), (300.0, 0.0)], 60.0, each(1ms, 4ms, 8ms, 16ms))
  expect wobble(ink_of(shaken(samples, 1.0))) < 0.6
}

test "a creeping mouse's staircase becomes a slope" {
  samples = List.filled_by(200, x => sample_at(vec2(F64(x), F64(x / 4)), 200ms * x))
  middle = ink_of(samples).filter(point => 20.0 < point.x < 180.0)
  expect largest(middle.map(point => (point.y - (point.x - 1.5) / 4.0).abs())) < 0.05
}

test "a smaller radius smooths less" {
  expect wobble(ink_of(wavy_line(40.0, 25ms), Options { smoothing: 2.0 })) > 0.8
}

test "a slow circle keeps its size" {
  points = ink_of(around(40.0, 1.0, 400))
  expect largest(points.map(point => (point.position().length() - 40.0).abs())) < 0.25
}

// How far the ink cuts into a circle, which goes by the square of the smoothing's reach.
fn shrinkage(speed: F64) -> F64 {
  radius = 600.0 / tau
  interval = Duration.from_float_seconds(1.2 / speed) else panic("the pen has to move")
  points = ink_of(around(radius, 1.0, 500, interval))
  radius - points[points.size / 2].position().length()
}

test "the smoothing reaches half as far at 300 units a second" {
  expect (shrinkage(300.0) / shrinkage(0.1)).sqrt().is_near(0.5, 0.02)
}

test "a steady rise in pressure is kept, right up to both ends" {
  samples = through([(0.0, 0.0), (60.0, 0.0)], 30.0, 50ms)
    .map(sample => Sample { ..sample, pressure: sample.x / 60.0 })

  expect ink_of(samples).all(point => point.width.is_near(1.0 + point.x / 20.0, 1e-9))
}

test "flickering pressure gives an even width" {
  var samples = through([(0.0, 0.0), (300.0, 0.0)], 150.0)
  for at, edit sample in samples {
    sample.pressure = if at % 2 == 0 { 0.3 } else { 0.7 }
  }

  middle = ink_of(samples).filter(point => 30.0 < point.x < 270.0)
  expect largest(middle.map(point => (point.width - 2.5).abs())) < 0.1
}

test "a tap leaves a dot as wide as its hardest press" {
  samples = [0.1, 1.0, 0.1].map(pressure => Sample { x: 5.0, y: 6.0, pressure, time: 0s })
  expect ink_of(samples) == [Point { x: 5.0, y: 6.0, width: 4.0 }]
}

test "a tap that slips as it lifts keeps its width" {
  press = Sample { x: 5.0, y: 6.0, pressure: 1.0, time: 0s }
  slip = Sample { x: 5.5, y: 6.0, pressure: 0.0, time: 8ms }
  expect ink_of([press, slip]).map(point => point.width) == [4.0, 4.0]
}
