// How often a hand's sketch is offered as what it meant. The tests whose titles begin with "limit"
// mark what README.md lists under Limits, so change the two together.
import ink { Kind, Sample }
import math { pi }
import random { Rng }
import ./hand { offer_for, oval, turned, walk, with_tremor }

fn between(edit rng: Rng, low: F64, high: F64) -> F64 { low + (high - low) * rng.float() }

// Walks around the corners, and misses each by up to the slip in x and in y.
fn polygon(edit rng: Rng, corners: [(F64, F64)], slip: F64) -> List<Sample> {
  angle = between(edit rng, -pi, pi)
  var places = List<(F64, F64)>()
  for at in 0..=corners.size {
    (x, y) = corners[at % corners.size]
    slipped_x = x * angle.cos() - y * angle.sin() + between(edit rng, -slip, slip)
    slipped_y = x * angle.sin() + y * angle.cos() + between(edit rng, -slip, slip)
    places.push((slipped_x, slipped_y))
  }

  walk(places)
}

// The corners of a triangle whose sides are in the range, and that has no angle under 30°.
fn stout_triangle(edit rng: Rng, low: F64, high: F64) -> [(F64, F64); 3] {
  loop {
    [a, b, c] = List.filled_by(3, _ => between(edit rng, low, high)).sorted() else panic("three")
    sharpest = ((b * b + c * c - a * a) / (2.0 * b * c)).acos()
    if sharpest >= pi / 6.0 {
      return [(0.0, 0.0), (c, 0.0), (b * sharpest.cos(), b * sharpest.sin())]
    }
  }
}

// The range is for a polygon's sides, or for a circle's or an oval's short radius.
pub fn sketch(edit rng: Rng, kind: Kind, low: F64, high: F64, slip: F64 = 2.0) -> List<Sample> {
  size = between(edit rng, low, high)
  samples = match kind {
    :line => turned(walk([(0.0, 0.0), (size, 0.0)]), between(edit rng, 0.0, 360.0))
    :circle => turned(oval(size, size), between(edit rng, 0.0, 360.0))
    :ellipse =>
      turned(oval(size * between(edit rng, 1.5, 3.0), size), between(edit rng, 0.0, 360.0))
    :rectangle => {
      height = between(edit rng, low, high)
      polygon(edit rng, [(0.0, 0.0), (size, 0.0), (size, height), (0.0, height)], slip)
    }
    :triangle => {
      var corners = stout_triangle(edit rng, low, high)
      rng.shuffle(edit corners)
      polygon(edit rng, corners, slip)
    }
  }

  with_tremor(samples, 1.0)
}

// How many of 100 sketches are offered as their own kind.
fn recognized(kind: Kind, low: F64, high: F64, slip: F64 = 2.0) -> Int {
  var rng = random.new(8), count = 0
  for _ in 0..100 {
    if offer_for(sketch(edit rng, kind, low, high, slip))?.shape.kind() == kind { count += 1 }
  }

  count
}

test "at least 95 of 100 shaky boxes, triangles and ovals are offered as their own kind" {
  expect recognized(:rectangle, 60.0, 300.0) >= 95
  expect recognized(:triangle, 80.0, 300.0) >= 95
  expect recognized(:ellipse, 30.0, 100.0) >= 95
}
