// How often a hand's sketch is offered as what it meant.
import ink { Kind, Options, Sample }
import math { pi, tau }
import random { Rng }
import vectors { vec2 }
import ./hand { between, box, offer_for, oval, sample_at, turned, walk, with_tremor }

// Walks around the corners, and misses each by up to the slip in x and in y.
fn polygon(edit rng: Rng, corners: [(F64, F64)], slip: F64) -> List<Sample> {
  angle = between(edit rng, -pi, pi)
  var places = List<(F64, F64)>()
  for at in 0..=corners.size {
    (x, y) = corners[at % corners.size]
    slipped_x = x * angle.cos() - y * angle.sin() + between(edit rng, -slip, slip)
    slipped_y = x * angle.sin() + y * angle.cos() + between(edit rng, -slip, slip)
    places.push((slipped_x, slipped_y))
  }

  walk(places)
}

// The corners of a triangle whose sides are in the range, and that has no angle under 30°.
fn stout_triangle(edit rng: Rng, low: F64, high: F64) -> [(F64, F64); 3] {
  loop {
    [a, b, c] = List.filled_by(3, _ => between(edit rng, low, high)).sorted() else panic("three")
    sharpest = ((b * b + c * c - a * a) / (2.0 * b * c)).acos()
    if sharpest >= pi / 6.0 {
      return [(0.0, 0.0), (c, 0.0), (b * sharpest.cos(), b * sharpest.sin())]
    }
  }
}

// The range is for a polygon's sides, or for a circle's or an oval's short radius.
pub fn sketch(edit rng: Rng, kind: Kind, low: F64, high: F64, slip: F64 = 2.0) -> List<Sample> {
  size = between(edit rng, low, high)
  samples = match kind {
    :line => turned(walk([(0.0, 0.0), (size, 0.0)]), between(edit rng, 0.0, 360.0))
    :circle => turned(oval(size, size), between(edit rng, 0.0, 360.0))
    :ellipse =>
      turned(oval(size * between(edit rng, 1.5, 3.0), size), between(edit rng, 0.0, 360.0))
    :rectangle => {
      height = between(edit rng, low, high)
      polygon(edit rng, [(0.0, 0.0), (size, 0.0), (size, height), (0.0, height)], slip)
    }
    :triangle => {
      var corners = stout_triangle(edit rng, low, high)
      rng.shuffle(edit corners)
      polygon(edit rng, corners, slip)
    }
  }

  with_tremor(samples, 1.0)
}

// How many of 100 sketches are offered as their own kind.
pub fn recognized(kind: Kind, low: F64, high: F64, slip: F64 = 2.0) -> Int {
  var rng = random.new(8), count = 0
  for _ in 0..100 {
    if offer_for(sketch(edit rng, kind, low, high, slip))?.shape.kind() == kind { count += 1 }
  }

  count
}

test "at least 95 of 100 shaky boxes, triangles and ovals are offered as their own kind" {
  expect recognized(:rectangle, 60.0, 300.0) >= 95
  expect recognized(:triangle, 80.0, 300.0) >= 95
  expect recognized(:ellipse, 30.0, 100.0) >= 95
}

// Strays by up to the height along each axis, in one to five slow waves.
pub fn bowed(edit rng: Rng, samples: [Sample], height: F64) -> List<Sample> {
  waves = vec2(between(edit rng, 1.0, 5.0), between(edit rng, 1.0, 5.0))
  start = vec2(rng.float(), rng.float())
  List.filled_by(samples.size, at => {
    sway = (start + waves * (F64(at) / F64(samples.size))).map(turns => (tau * turns).sin())
    sample_at(samples[at].position() + sway * height, samples[at].time)
  })
}

pub fn recognized_when_bowed(kind: Kind, samples: [Sample], height: F64) -> Int {
  var rng = random.new(8), count = 0
  for _ in 0..100 {
    if offer_for(bowed(edit rng, samples, height))?.shape.kind() == kind { count += 1 }
  }

  count
}

test "a slight bow doesn't lose a thin figure's sharp ends" {
  wedge = walk([(0.0, 0.0), (300.0, 0.0), (100.0, 36.0), (0.0, 0.0)])
  expect recognized_when_bowed(:triangle, wedge, 2.0) == 100
  expect recognized_when_bowed(:ellipse, oval(150.0, 18.0), 2.0) == 100
}

test "a scratching out is never a rectangle, an ellipse or a triangle" (seed: u32) {
  var rng = random.new(seed)
  length = between(edit rng, 20.0, 200.0)
  places = List.filled_by(3 + rng.below(5), at => {
    (length * F64(at % 2), if rng.below(2) == 0 { 15.9 } else { between(edit rng, 0.0, 3.0) })
  })

  samples = turned(walk(places + [places[0]]), between(edit rng, 0.0, 360.0))
  expect offer_for(samples, Options { shape_kinds: [:ellipse, :rectangle, :triangle] }) is none
}
