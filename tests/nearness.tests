// The ink goes everywhere that the pen went, and nowhere else.
import ink { Options, Sample }
import math { tau }
import vectors { vec2 }
import ./hand {
  Move, around, distance_to_path, filled_in, ink_of, rounding, sample_at, scaled, scribble, shaken,
  through,
}

// The ink has to pass the samples in order, so that one lap can't stand in for another.
fn expect_passes_each_sample(samples: [Sample], options: Options = Options {}) {
  points = ink_of(samples, options)
  limit = options.smoothing / 3.0 + rounding(samples)
  var reached = 0
  for sample in samples {
    reached += points[reached..].find_where(point => {
      (point.position() - sample.position()).length() <= limit
    }) else panic("the ink misses {sample}")
  }
}

fn expect_follows_pen(samples: [Sample], options: Options = Options {}) {
  expect_passes_each_sample(samples, options)

  path = samples.map(sample => sample.position())
  drawn = ink_of(samples, options).map(point => point.position())
  limit = 0.6 * options.smoothing + rounding(samples)
  expect filled_in(path).all(spot => distance_to_path(spot, drawn) <= limit)
  expect filled_in(drawn).all(spot => distance_to_path(spot, path) <= limit)
}

test "any scribble and its ink are near each other" (moves: List<Move>) {
  if moves.is_empty() { return }
  expect_follows_pen(scribble(moves))
}

test "a scribble and its ink are near each other, with any options" (
  moves: List<Move>,
  options: Options,
  zoom: i8,
) {
  if moves.is_empty() { return }
  samples = scribble(moves)
  expect_follows_pen(samples, options)

  // Most options dwarf a scribble or are lost in it, so this brings the two to a like size.
  factor = options.smoothing / 12.0 * 2.0.pow(F64(zoom) / 32.0)
  resized = scaled(samples, factor).filter(sample => sample.position().max_abs_component() <= 1e12)
  if not resized.is_empty() { expect_follows_pen(resized, options) }
}

test "a spike of one sample isn't lost" {
  var samples = through([(0.0, 0.0), (60.0, 0.0)], each(40.0, 300.0, 3000.0))
  samples[each(1, samples.size / 2, samples.size - 2)].y = each(5.0, 9.0, 40.0)
  expect_follows_pen(samples)
}

test "a small loop isn't lost, however slowly it's drawn" {
  radius = each(3.0, 5.0, 8.0)
  interval = each(1ms, 8ms, 1s)
  laps = each(1.0, 3.0)
  expect_follows_pen(List.filled_by(91, at => {
    angle = laps * tau * (F64(at - 30) / 30.0).clamp(0.0, 1.0)
    along = F64(min(at, 30) + max(at - 60, 0))
    sample_at(vec2(along + radius * angle.sin(), radius * angle.cos()), interval * at)
  }))
}

// A search found these. The sample that closes the loop is merged into a knot nearly 4 away, which
// smoothing would pull further off.
test "the end of a tiny loop isn't lost" {
  places: List<(F64, F64)> = each(
    [(0.8, -1.9), (-0.3, 2.9), (4.1, 0.4), (0.4, -1.0), (9.2, 4.5), (19.5, -4.0)],
    [(-3.4, -9.3), (-2.4, -1.4), (-2.7, 3.0), (2.0, 0.7), (-1.7, -0.8), (9.1, 7.0), (16.5, -0.7)],
  )

  expect_follows_pen(through(places, 1e6, 1s))
}

test "no lap of a long stroke is lost" {
  expect_passes_each_sample(shaken(around(each(6.0, 30.0), 25.0, 2500), 1.0))
}
