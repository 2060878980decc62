import ink { Options, Sample, Shape, Triangle }
import vectors { vec2 }
import ./hand { around, distance_to_path, offer_for, through, triangle_corners, walk }

fn expect_triangle(samples: [Sample], corners: [(F64, F64); 3]) {
  offer = offer_for(samples) else panic("no offer")
  :triangle(found) = offer.shape else panic("not a triangle")
  for (x, y) in corners {
    expect found.corners.any(corner => (corner - vec2(x, y)).length() < 0.5)
  }

  [a, b, c] = found.corners
  expect offer.points.map(point => point.position()) == [a, b, c, a]
  expect offer.points.all(point => point.width.is_near(2.5, 1e-9))
}

test "three sides are a triangle, drawn either way, with an overlap or with a gap" {
  [a, b, c] = triangle_corners
  samples = each(
    walk([a, b, c, a]),
    walk([b, a, c, b]),
    walk([(100.0, 0.0), b, c, a, (130.0, 0.0)]),
    walk([(100.0, 0.0), b, c, a, (85.0, 0.0)]),
    through([a, b, c, a], 1e6),
  )

  expect_triangle(samples, [a, b, c])
}

test "a small triangle is only a circle if it can't be a triangle" {
  [a, b, c] = [(0.0, 0.0), (40.0, 0.0), (20.0, 35.0)]
  samples = walk([a, b, c, a])
  expect_triangle(samples, [a, b, c])
  expect offer_for(samples, Options { shape_kinds: [:line, :circle] })?.shape is some(:circle(_))
}

test "a blunt corner is found, though smoothing rounds it" {
  [a, b, c] = [(0.0, 0.0), (400.0, 0.0), (each(60.0, 200.0), 30.0)]
  expect_triangle(walk([a, b, c, a]), [a, b, c])
}

test "a triangle with a side or a corner left out is no shape" {
  samples = each(
    walk([(0.0, 0.0), (200.0, 0.0), (60.0, 150.0)]),
    walk([(0.0, 0.0), (200.0, 8.5), (0.0, 17.0)]),
    walk([(0.0, 0.0), (200.0, 0.0), (60.0, 150.0), (8.0, 20.0)]),
    walk([(20.0, 0.0), (200.0, 0.0), (60.0, 150.0), (8.0, 20.0)]),
    walk([(25.0, 0.0), (200.0, 0.0), (60.0, 150.0), (10.0, 25.0), (25.0, 0.0)]),
  )

  expect offer_for(samples) is none
}

test "a triangle's least height has to be over twice both the tolerance and the still radius" {
  options = each(Options { shape_tolerance: 10.0 }, Options { still_radius: 10.0 })
  (height, is_offered) = each((19.8, false), (20.2, true))
  samples = walk([(0.0, 0.0), (300.0, 0.0), (100.0, height), (0.0, 0.0)])
  expect (offer_for(samples, options) is not none) == is_offered
}

test "a ring that's too small to be a circle doesn't become a larger triangle" {
  expect offer_for(around(each(6.5, 7.0, 7.9), 1.0, 40, 1us)) is none
}

test "a triangle's distance and extent agree with separate formulas" (places: [(i8, i8); 4]) {
  spots = places.map(((x, y)) => vec2(F64(x), F64(y)))
  [a, b, c, spot] = spots else panic("there are four")
  shape: Shape = :triangle(Triangle { corners: [a, b, c] })
  expect shape.distance_to(spot).is_near(distance_to_path(spot, [a, b, c, a]), 1e-9)
  expect [a - b, a - c, b - c].map(side => side.length()).max() == shape.extent()
}
