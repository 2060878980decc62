import ink { Options, Rectangle, Sample, Shape }
import math { pi }
import vectors { vec2 }
import ./hand { Spot, box, distance_to_path, offer_for, through, turned, walk }

// Returns the rectangle's angle in degrees.
fn expect_rectangle(samples: [Sample], center: Spot, width: F64, height: F64) -> F64 {
  offer = offer_for(samples) else panic("no offer")
  :rectangle(found) = offer.shape else panic("not a rectangle")
  expect (found.center - center).length() < 0.5
  expect found.width.is_near(width, 0.5) and found.height.is_near(height, 0.5)
  expect offer.shape.extent().is_near(width.hypot(height), 1.0)
  expect -pi / 4.0 < found.angle <= pi / 4.0
  expect offer.points.size == 5 and offer.points.first() == offer.points.last()
  expect offer.points.all(point => point.width.is_near(2.5, 1e-9))
  found.angle.to_degrees()
}

fn box_from_mid_side_to(x: F64) -> List<Sample> {
  walk([(100.0, 0.0), (200.0, 0.0), (200.0, 100.0), (0.0, 100.0), (0.0, 0.0), (x, 0.0)])
}

test "a box is a level rectangle, drawn either way, with an overlap or with a gap" {
  samples = each(
    box(200.0, 100.0),
    walk([(0.0, 0.0), (0.0, 100.0), (200.0, 100.0), (200.0, 0.0), (0.0, 0.0)]),
    box_from_mid_side_to(130.0),
    box_from_mid_side_to(90.0),
  )

  expect expect_rectangle(samples, vec2(100.0, 50.0), 200.0, 100.0) == 0.0
}

test "a small square is a level rectangle" {
  expect expect_rectangle(box(50.0, 50.0), vec2(25.0, 25.0), 50.0, 50.0) == 0.0
}

test "a rectangle within 5° of level is leveled, if it then still fits" {
  (width, turn, is_leveled) =
    each((200.0, 3.0, true), (600.0, 3.0, false), (100.0, 5.0, true), (100.0, 5.1, false))

  degrees = each(turn, -turn)
  center = vec2(width / 2.0, width / 4.0)
  samples = turned(box(width, width / 2.0), degrees, center)
  angle = expect_rectangle(samples, center, width, width / 2.0)
  expect if is_leveled { angle == 0.0 } else { angle.is_near(degrees, 0.01) }
}

test "a rectangle's gap may be twice the tolerance" {
  (end, is_offered) = each((84.1, true), (83.9, false), (70.0, false))
  expect (offer_for(box_from_mid_side_to(end)) is not none) == is_offered
}

test "a rectangle's angle is over -45° and up to 45°, and its width lies along that" {
  (turn, angle, width, height) = each(
    (30.0, 30.0, 200.0, 100.0),
    (70.0, -20.0, 100.0, 200.0),
    (-70.0, 20.0, 100.0, 200.0),
    (160.0, -20.0, 200.0, 100.0),
    (45.0, 45.0, 200.0, 100.0),
    (-45.0, 45.0, 100.0, 200.0),
  )

  center = vec2(100.0, 50.0)
  samples = turned(box(200.0, 100.0), turn, center)
  expect expect_rectangle(samples, center, width, height).is_near(angle, 0.1)
}

test "a box is a rectangle however far from the origin it is" {
  samples = turned(box(200.0, 100.0), 180.0, vec2(4e11, -4e11))
  _ = expect_rectangle(samples, vec2(8e11 - 100.0, -8e11 - 50.0), 200.0, 100.0)
}

test "a box's corners are samples enough, however many times it's drawn" {
  corners = [(0.0, 0.0), (200.0, 0.0), (200.0, 100.0), (0.0, 100.0)]
  places = List.filled_by(4 * each(1, 2, 256, 512) + 1, at => corners[at % 4])
  _ = expect_rectangle(through(places, 1e6), vec2(100.0, 50.0), 200.0, 100.0)
}

test "three sides, a box with a diagonal, a thin box and a trapezoid are no shape" {
  samples = each(
    walk([(0.0, 0.0), (200.0, 0.0), (200.0, 100.0), (0.0, 100.0)]),
    walk([(0.0, 0.0), (200.0, 0.0), (200.0, 100.0), (0.0, 100.0), (0.0, 0.0), (200.0, 100.0)]),
    box(200.0, 6.0),
    walk([(0.0, 0.0), (300.0, 0.0), (220.0, 120.0), (80.0, 120.0), (0.0, 0.0)]),
  )

  expect offer_for(samples) is none
}

test "a diagonal spoils a box, though its only samples are at corners" {
  places = [(0.0, 0.0), (200.0, 0.0), (200.0, 100.0), (0.0, 100.0), (0.0, 0.0), (200.0, 100.0)]
  expect offer_for(through(places, 1e6)) is none
}

test "even a rectangle's shortest side has to be drawn" {
  expect offer_for(walk([(0.0, 0.0), (200.0, 0.0), (200.0, 16.1), (0.0, 16.1)])) is none
}

test "a rectangle's corner has to be within the tolerance of the ink" {
  (short, is_offered) = each((7.9, true), (8.1, false))
  samples = walk([(short, 0.0), (200.0, 0.0), (200.0, 100.0), (0.0, 100.0), (0.0, short)])
  expect (offer_for(samples) is not none) == is_offered
}

test "a rectangle's short side has to be over twice both the tolerance and the still radius" {
  options = each(Options { shape_tolerance: 10.0 }, Options { still_radius: 10.0 })
  (side, is_offered) = each((19.9, false), (20.1, true))
  expect (offer_for(each(box(200.0, side), box(side, 200.0)), options) is not none) == is_offered
}

test "the distance to a rectangle agrees with a separate formula" (
  x: i8,
  y: i8,
  width: u8,
  height: u8,
  degrees: i8,
) {
  angle = F64(degrees).to_radians()
  center = vec2(F64(width), F64(height)).rotate(vec2(angle.cos(), angle.sin())) / 2.0
  shape: Shape = :rectangle(Rectangle { center, width: F64(width), height: F64(height), angle })
  path = turned(box(F64(width), F64(height)), F64(degrees)).map(sample => sample.position())
  spot = vec2(F64(x), F64(y))
  expect shape.distance_to(spot).is_near(distance_to_path(spot, path), 1e-9)
}
