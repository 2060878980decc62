import ink { Ellipse, Offer, Options, Sample, Shape }
import vectors { vec2 }
import ./hand { around, distance_to_path, ink_of, largest, offer_for, oval, through, turned }

// Returns the ellipse's angle in degrees. Smoothing draws a small oval a little smaller.
fn expect_ellipse(samples: [Sample], first_radius: F64, second_radius: F64) -> F64 {
  offer = offer_for(samples) else panic("no offer")
  :ellipse(found) = offer.shape else panic("not an ellipse")
  expect found.center.length() < 0.5
  expect found.first_radius.is_near(first_radius, 1.0)
  expect found.second_radius.is_near(second_radius, 1.0)
  expect offer.shape.extent().is_near(2.0 * max(first_radius, second_radius), 2.0)
  expect offer.points.size == 361 and offer.points.first() == offer.points.last()
  for point in offer.points {
    expect offer.shape.distance_to(point.position()) < 1e-9 and point.width.is_near(2.5, 1e-9)
  }

  found.angle.to_degrees()
}

test "an ellipse's angle is over -45° and up to 45°, and its first radius lies along that" {
  (turn, angle, first, second) = each(
    (30.0, 30.0, 100.0, 50.0),
    (-44.0, -44.0, 100.0, 50.0),
    (70.0, -20.0, 50.0, 100.0),
    (-46.0, 44.0, 50.0, 100.0),
  )

  expect expect_ellipse(turned(oval(100.0, 50.0), turn), first, second).is_near(angle, 0.1)
}

test "an oval is a level ellipse, whether it's small, nearly round or thin" {
  (first, second) = each((30.0, 20.0), (230.0, 200.0), (300.0, 12.0))
  expect expect_ellipse(oval(first, second), first, second) == 0.0
}

test "an ellipse within 5° of level is leveled, if it then still fits" {
  (radius, turn, is_leveled) = each((100.0, 4.9, true), (100.0, 5.1, false), (400.0, 3.0, false))
  degrees = each(turn, -turn)
  angle = expect_ellipse(turned(oval(radius, radius / 2.0), degrees), radius, radius / 2.0)
  expect if is_leveled { angle == 0.0 } else { angle.is_near(degrees, 0.01) }
}

test "an oval may start anywhere, go either way, overlap or have a gap" {
  (from, to) = each((70, 430), (70, -290), (70, 500), (0, 1080), (94, 446))
  _ = expect_ellipse(oval(100.0, 50.0, from, to), 100.0, 50.0)
}

test "an oval with a gap of over twice the tolerance is no shape" {
  (from, to) = each((95, 445), (0, 270), (0, 180))
  expect offer_for(oval(100.0, 50.0, from, to)) is none
}

test "a leap across an oval spoils it, though every sample is on it" {
  leap = Sample { x: -100.0, y: 0.0, pressure: 0.5, time: 4s }
  expect offer_for(oval(100.0, 50.0) + [leap]) is none
}

test "an ellipse's short diameter has to be over twice both the tolerance and the still radius" {
  options = each(Options { shape_tolerance: 10.0 }, Options { still_radius: 10.0 })
  (radius, is_offered) = each((9.9, false), (10.2, true))
  samples = each(oval(100.0, radius), oval(radius, 100.0))
  expect (offer_for(samples, options) is not none) == is_offered
}

fn deepest_cut(offer: Offer) -> F64 {
  largest(List.filled_by(offer.points.size - 1, at => {
    offer.shape.distance_to(offer.points[at].position().mix(offer.points[at + 1].position(), 0.5))
  }))
}

test "a large ellipse gets more points, so that they cut in by at most 1% of the tolerance" {
  samples = oval(each(3000.0, 600.0), 1500.0)
  offer = offer_for(samples, Options { shape_tolerance: 0.5 }) else panic("no offer")
  expect offer.points.size > 361 and offer.points.first() == offer.points.last()
  expect 0.001 < deepest_cut(offer) <= 0.005
}

test "a vast, thin ellipse needs few points" {
  samples = around(100.0, 1.0, 10_000).map(sample => Sample { ..sample, x: sample.x * 1e5 })
  offer = offer_for(samples) else panic("no offer")
  expect offer.points.size < 500 and deepest_cut(offer) <= 0.08
}

test "checking a vast ellipse against a few of its points doesn't take a vast outline" {
  ellipse = Ellipse { center: vec2(0.0, 0.0), first_radius: 1e12, second_radius: 5e11, angle: 0.0 }
  ends = through([(1e12, 0.0), (-1e12, 0.0)], 1e20)
  samples = ends[..each(0, 1, 2)]
  expect not Shape.ellipse(ellipse).fits(samples, ink_of(samples), each(0.0, 1e-3, -1.0, F64.nan()))
}

test "the distance to an ellipse agrees with a fine polygon's" (
  x: i8,
  y: i8,
  first: u8,
  second: u8,
  degrees: i8,
) {
  center = vec2(3.0, -4.0)
  angle = F64(degrees).to_radians()
  axis = vec2(angle.cos(), angle.sin())
  ellipse = Ellipse { center, first_radius: F64(first), second_radius: F64(second), angle }
  polygon = around(1.0, 1.0, 2000).map(sample => {
    center + vec2(sample.x * F64(first), sample.y * F64(second)).rotate(axis)
  })

  spot = center + vec2(F64(x), F64(y))
  expect Shape.ellipse(ellipse).distance_to(spot).is_near(distance_to_path(spot, polygon), 0.001)
}

// The end's center of curvature is at 75, where the search for the nearest place is slowest.
test "the distance to an ellipse doesn't jump beside its long axis" {
  ellipse = Ellipse { center: vec2(0.0, 0.0), first_radius: 100.0, second_radius: 50.0, angle: 0.0 }
  shape: Shape = :ellipse(ellipse)
  x = each(0.0, 30.0, 74.999_999, 75.0, 75.000_001, 100.0, 1e6)
  y = each(1e-320, 1e-160, 1e-13, 1e-9, 1e-3)
  expect shape.distance_to(vec2(x, y)).is_near(shape.distance_to(vec2(x, 0.0)), y + 1e-9)
}
