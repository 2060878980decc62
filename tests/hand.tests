// A simulated hand, and ways to measure what it drew.
import ink { Kind, Offer, Options, Point, Sample, Stroke }
import math { tau }
import random { Rng }
import vectors { Vec2, vec2 }

pub type Spot = Vec2<F64>

pub fn between(edit rng: Rng, low: F64, high: F64) -> F64 { low + (high - low) * rng.float() }

// A sample of medium pressure.
pub fn sample_at(spot: Spot, time: Duration) -> Sample {
  Sample { x: spot.x, y: spot.y, pressure: 0.5, time }
}

// Has just one sample at each spot.
pub fn visiting(spots: [Spot], interval: Duration = 10ms) -> List<Sample> {
  List.filled_by(spots.size, at => sample_at(spots[at], interval * at))
}

// Follows straight lines through the given places, at a speed in units a second. There's a sample
// exactly at each place.
pub fn through(places: [(F64, F64)], speed: F64, interval: Duration = 8ms) -> List<Sample> {
  spots = places.map(((x, y)) => vec2(x, y))
  var samples: List<Sample> = [sample_at(spots[0], 0s)]
  for leg in 1..spots.size {
    length = (spots[leg] - spots[leg - 1]).length()
    steps = (length / speed / interval.float_seconds()).ceil().to_int() else panic("too long")
    for step in 1..=steps {
      spot = spots[leg].mix(spots[leg - 1], F64(steps - step) / F64(steps))
      samples.push(sample_at(spot, interval * samples.size))
    }
  }

  samples
}

// Goes around the origin, starting on the x axis. Negative turns go the other way.
pub fn around(radius: F64, turns: F64, steps: Int, interval: Duration = 8ms) -> List<Sample> {
  List.filled_by(steps + 1, step => {
    angle = tau * turns * F64(step) / F64(steps)
    sample_at(vec2(angle.cos(), angle.sin()) * radius, interval * step)
  })
}

// Goes around a box from its corner at the origin, in steps of up to 2 that are 10 ms apart.
pub fn box(width: F64, height: F64) -> List<Sample> {
  walk([(0.0, 0.0), (width, 0.0), (width, height), (0.0, height), (0.0, 0.0)])
}

pub const triangle_corners = [(0.0, 0.0), (200.0, 0.0), (60.0, 150.0)]

pub fn triangle() -> List<Sample> {
  [a, b, c] = triangle_corners
  walk([a, b, c, a])
}

pub fn walk(places: [(F64, F64)]) -> List<Sample> { through(places, 200.0, 10ms) }

// Goes around the origin with a sample at each degree, 10 ms apart.
pub fn oval(x_radius: F64, y_radius: F64, from: Int = 0, to: Int = 360) -> List<Sample> {
  List.filled_by((to - from).abs() + 1, step => {
    angle = F64(from + step * (to - from).sign()).to_radians()
    sample_at(vec2(x_radius * angle.cos(), y_radius * angle.sin()), 10ms * step)
  })
}

pub fn turned(samples: [Sample], degrees: F64, pivot: Spot = vec2(0.0, 0.0)) -> List<Sample> {
  turn = vec2(degrees.to_radians().cos(), degrees.to_radians().sin())
  samples.map(sample => sample_at(pivot + (sample.position() - pivot).rotate(turn), sample.time))
}

// Moves each sample by up to `amount` along each axis.
pub fn shaken(samples: [Sample], amount: F64, seed: Int = 1) -> List<Sample> {
  var rng = random.new(seed)
  samples.map(sample => Sample {
    ..sample,
    x: sample.x + amount * (2.0 * rng.float() - 1.0),
    y: sample.y + amount * (2.0 * rng.float() - 1.0),
  })
}

pub fn with_pressure(samples: [Sample], pressure: F64) -> List<Sample> {
  samples.map(sample => Sample { ..sample, pressure })
}

// Keeps the pen exactly still. The given sample is the first of `count`.
pub fn holding(first: Sample, count: Size, interval: Duration = 10ms) -> List<Sample> {
  List.filled_by(count, at => Sample { ..first, time: first.time + interval * at })
}

// Keeps the pen at the last sample for five more seconds.
pub fn held(samples: [Sample]) -> List<Sample> {
  samples + holding(samples[samples.size - 1], 501)[1..]
}

// Sways the pen by up to `height` along each axis, at 8.3 Hz in x and 9.4 Hz in y.
pub fn with_tremor(samples: [Sample], height: F64) -> List<Sample> {
  samples.map(sample => Sample {
    ..sample,
    x: sample.x + height * (8.3 * tau * sample.time.float_seconds()).sin(),
    y: sample.y + height * (9.4 * tau * sample.time.float_seconds()).sin(),
  })
}

// Presses hard at a spot, with a tremor that began one sample earlier.
pub fn shaky_hold(spot: Spot, seconds: Size, height: F64) -> List<Sample> {
  with_tremor(with_pressure(holding(sample_at(spot, 10ms), 100 * seconds), 1.0), height)
}

// Stamps the samples 10 ms apart, so that parts of a stroke can be joined.
pub fn in_turn(samples: [Sample]) -> List<Sample> {
  List.filled_by(samples.size, at => Sample { ..samples[at], time: 10ms * at })
}

// One step of a generated scribble. Its size runs from a tremble to a leap.
pub data Move { x: i8, y: i8, size: MoveSize, pressure: u8, wait: u8 }

pub table MoveSize | scale: F64 {
  tremble          | 0.01
  write            | 0.05
  sweep            | 0.5
  leap             | 1e6
}

// Makes the moves several times over, so that even a short list gives ink that settles.
pub fn scribble(moves: [Move]) -> List<Sample> {
  var samples = List<Sample>(), spot = vec2(0.0, 0.0), time = 0s
  for _ in 0..5 {
    for move in moves {
      spot += vec2(F64(move.x), F64(move.y)) * move.size.scale
      time += 1ms * Int(move.wait)
      samples.push(Sample { x: spot.x, y: spot.y, pressure: F64(move.pressure) / 255.0, time })
    }
  }

  samples
}

pub fn stroke_of(samples: [Sample], options: Options = Options {}) -> Stroke {
  var stroke = Stroke.new(options)
  _ = stroke.add(samples)
  stroke
}

pub fn ink_of(samples: [Sample], options: Options = Options {}) -> List<Point> {
  stroke_of(samples, options).finish()
}

// What's offered after the pen has been silent for a while.
pub fn offer_for(samples: [Sample], options: Options = Options {}, wait: Duration = 1s) -> Offer? {
  stroke_of(samples, options).preview(samples[samples.size - 1].time + wait).offer
}

// Whether the pen was near its latest sample throughout the hold time that ends at `moment`.
pub fn is_still_at(moment: Duration, samples: [Sample], options: Options) -> Bool {
  here = samples[samples.size - 1].position()
  first = samples.find_last_where(sample => sample.time <= moment - options.hold_time)
  first is some(at)
    and samples[at..].all(sample => (sample.position() - here).length() <= options.still_radius)
}

// Measures both ways between the two drawings, with none of the package's geometry.
pub fn expect_close_if_offered(samples: [Sample], tolerance: F64, kinds: [Kind] = Kind.all) {
  options = Options { shape_tolerance: tolerance, shape_kinds: kinds }
  offer = offer_for(samples, options) else return
  outline = offer.points.map(point => point.position())
  drawn = stroke_of(samples, options).finish().map(point => point.position())
  expect samples.all(sample => distance_to_path(sample.position(), outline) <= tolerance)
  expect filled_in(drawn).all(spot => distance_to_path(spot, outline) <= tolerance)
  expect filled_in(outline).all(spot => distance_to_path(spot, drawn) <= tolerance)
}

pub fn largest(numbers: [F64]) -> F64 {
  expect numbers.all(number => number.is_finite())
  numbers.max_by(number => number) else panic("nothing was measured")
}

// The distance to the nearest place on the lines that join the spots.
pub fn distance_to_path(spot: Spot, path: [Spot]) -> F64 {
  var nearest = (spot - path[0]).length()
  for at in 1..path.size {
    leg = path[at] - path[at - 1]
    if leg.length_squared() == 0.0 { continue }
    fraction = ((spot - path[at - 1]).dot(leg) / leg.length_squared()).clamp(0.0, 1.0)
    nearest = min(nearest, (spot - path[at - 1] - leg * fraction).length())
  }

  nearest
}

// Eight places on each of the lines that join the spots.
pub fn filled_in(path: [Spot]) -> List<Spot> {
  List.filled_by(8 * (path.size - 1), at => path[at / 8].mix(path[at / 8 + 1], F64(at % 8) / 8.0))
}

pub fn scaled(samples: [Sample], factor: F64) -> List<Sample> {
  samples.map(sample => Sample { ..sample, x: sample.x * factor, y: sample.y * factor })
}

// A few steps of an F64 at the largest coordinate. Options can ask for finer ink than that.
pub fn rounding(samples: [Sample]) -> F64 {
  4.0 * F64.epsilon() * largest(samples.map(sample => sample.position().max_abs_component()))
}

// The angle in degrees that the ink turns through at each of its points.
pub fn turns(points: [Point]) -> List<F64> { signed_turns(points).map(turn => turn.abs()) }

// A rounded corner's turn is spread over several points, so only one that was kept is over this.
pub const kept_degrees = 55.0

pub data Turn { place: Spot, degrees: F64 }

pub fn turns_over(limit: F64, points: [Point]) -> List<Turn> {
  var found = List<Turn>()
  for at, degrees in turns(points) {
    if degrees > limit {
      found.push(Turn { place: points[at + 1].position(), degrees })
    }
  }

  found
}

// A turn from the x axis toward the y axis is positive.
pub fn signed_turns(points: [Point]) -> List<F64> {
  List.filled_by(points.size - 2, at => {
    arriving = points[at + 1].position() - points[at].position()
    leaving = points[at + 2].position() - points[at + 1].position()
    arriving.cross(leaving).atan2(arriving.dot(leaving)).to_degrees()
  })
}
