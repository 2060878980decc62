import ink { Circle, Line, Options, Sample, Shape, Stroke }
import math { tau }
import vectors { vec2 }
import ./hand {
  Move, Spot, around, distance_to_path, expect_close_if_offered, holding, ink_of, largest,
  offer_for, sample_at, scribble, shaken, stroke_of, through, walk,
}

fn shaky_line_to(x: F64, y: F64) -> List<Sample> {
  shaken(through([(0.0, 0.0), (x, y)], 200.0), 1.5)
}

test "a held line is straightened, whichever way it points" {
  (x, y) = each((200.0, 0.0), (-200.0, 0.0), (0.0, 200.0), (0.0, -200.0), (-120.0, 160.0))
  offer = offer_for(shaky_line_to(x, y)) else panic("no offer")
  expect offer.shape is :line(line)
    and line.start.length() < 2.5
    and (line.end - vec2(x, y)).length() < 2.5
    and offer.points.map(point => point.position()) == [line.start, line.end]

  expect offer.points.all(point => point.width.is_near(2.5, 1e-9))
}

test "the offer waits for the hold time" {
  samples = through([(0.0, 0.0), (200.0, 0.0)], 1000.0)
  expect offer_for(samples, wait: each(-1s, 0s, 499ms)) is none
  expect offer_for(samples, wait: 500ms) is not none
  expect offer_for(samples, Options { hold_time: 100ms }, 100ms) is not none
}

test "a trembling hold keeps the offer up, and moving on takes it back" {
  var stroke = stroke_of(through([(0.0, 0.0), (200.0, 0.0)], 1000.0))
  rest = holding(sample_at(vec2(200.0, 0.0), 200ms), 200)
  for sample in shaken(rest, 1.0) {
    _ = stroke.add([sample])
    expect (stroke.preview(sample.time).offer is not none) == (sample.time >= 700ms)
  }

  _ = stroke.add([sample_at(vec2(210.0, 0.0), 2200ms)])
  expect stroke.preview(2200ms).offer is none
  expect stroke.preview(2700ms).offer is not none
}

test "the tolerance decides whether a bowed line is offered" {
  samples = through([(0.0, 0.0), (100.0, 10.0), (200.0, 0.0)], 200.0)
  expect offer_for(samples, Options { shape_tolerance: 5.5 }) is not none
  expect offer_for(samples, Options { shape_tolerance: each(4.5, none) }) is none
}

test "one sample out of tolerance stops the offer, even if smoothing hides it" {
  var samples = through([(0.0, 0.0), (200.0, 0.0)], 100.0)
  samples[120].y = 3.0
  expect stroke_of(samples).finish().all(point => point.y < 1.5)
  expect offer_for(samples, Options { shape_tolerance: 2.5 }) is none
}

test "a dot, a blot, a corner and a scratching out are no shape" {
  expect offer_for(through([(0.0, 0.0)], 200.0)) is none
  expect offer_for(through([(0.0, 0.0), (15.0, 0.0)], 200.0)) is none
  expect offer_for(through([(0.0, 0.0), (100.0, 0.0), (100.0, 100.0)], 200.0)) is none
  expect offer_for(through([(0.0, 0.0), (100.0, 0.0), (0.0, 2.0), (100.0, 4.0)], 200.0)) is none
}

test "a shape has to be over twice as wide as both the tolerance and the still radius" {
  options = each(Options { shape_tolerance: 10.0 }, Options { still_radius: 10.0 })
  (width, is_offered) = each((19.9, false), (20.1, true))
  expect (offer_for(through([(0.0, 0.0), (width, 0.0)], 200.0), options) is not none) == is_offered
  expect (offer_for(around(width / 2.0, 1.0, 40, 1us), options) is not none) == is_offered
}

test "a line may double back by the tolerance, and no more" {
  (back, is_offered) = each((7.9, true), (8.1, false))
  samples = through([(0.0, 0.0), (100.0, 0.0), (100.0 - back, 0.0), (200.0, 0.0)], 400.0)
  expect (offer_for(samples) is not none) == is_offered
}

test "a held loop becomes a closed circle, wherever it is" {
  center = each(vec2(0.0, 0.0), vec2(300.0, -50.0), vec2(9e11, -9e11))
  samples = shaken(around(60.0, each(1.0, -1.0, 0.98, 1.3, 2.0), 200), 1.5)
    .map(sample => Sample { ..sample, x: sample.x + center.x, y: sample.y + center.y })

  offer = offer_for(samples) else panic("no offer")
  :circle(circle) = offer.shape else panic("not a circle")
  expect (circle.center - center).length() < 0.5 and circle.radius.is_near(60.0, 0.5)
  expect offer.points.first() == offer.points.last()
  expect offer.points.all(point => {
    (point.position() - circle.center).length().is_near(circle.radius, 0.001)
  })
}

test "the tolerance decides whether an oval is offered as a circle" {
  samples = around(60.0, 1.0, 200).map(sample => Sample { ..sample, x: sample.x * 1.2 })
  expect offer_for(samples, Options { shape_tolerance: 7.0 })?.shape is some(:circle(_))
  expect offer_for(samples, Options { shape_tolerance: 5.5 })?.shape is some(:ellipse(_))
  expect offer_for(samples, Options { shape_tolerance: 5.5, shape_kinds: [:line, :circle] }) is none
}

test "an arc isn't a circle, however round it is" {
  expect offer_for(around(60.0, each(0.3, 0.5, -0.75, 0.95), 200)) is none
}

test "a circle's gap may be twice the tolerance, less the 1% that its points can cut in" {
  (gap, is_offered) = each((15.8, true), (15.9, false))
  expect (offer_for(around(60.0, 1.0 - gap / 60.0 / tau, 200)) is not none) == is_offered
}

test "a scribble that goes around a clear middle can be a small circle" {
  places = [
    (10.0, 0.0),
    (-2.0, 9.0),
    (3.0, 4.0),
    (-10.0, -5.0),
    (-4.0, 3.0),
    (2.0, -11.0),
    (10.0, 0.0),
  ]
  samples = through(places, 400.0)
  options = Options { shape_tolerance: 6.0, shape_kinds: [:line, :circle] }
  expect offer_for(samples, options)?.shape is some(:circle(_))
  expect_close_if_offered(samples, 6.0, options.shape_kinds)
  expect_close_if_offered(samples, 6.0)
}

test "an arc that's drawn there and back isn't a circle" {
  there = around(60.0, 0.6, 100)
  back = there.reversed().map(sample => Sample { ..sample, time: 2s - sample.time })
  expect offer_for(there + back) is none
}

test "a square isn't a circle, though its only samples all lie on one" {
  square = around(60.0, 1.0, 4)
  expect offer_for(square, Options { shape_kinds: [:line, :circle] }) is none
  expect offer_for(square)?.shape is some(:rectangle(_))
}

test "a shape has the stroke's mean width, however long the pen lingers" {
  var samples = through([(0.0, 0.0), (200.0, 0.0)], 200.0)
  for edit sample in samples {
    sample.pressure = sample.x / 200.0
    if sample.x > 150.0 { sample.time *= 10 }
  }

  expect offer_for(samples) is some(offer) and offer.points[0].width.is_near(2.5, 0.01)
}

test "a caller's own line fits if it's within the tolerance, and all of it was drawn" {
  (start, end, tolerance, does_fit) = each(
    (vec2(0.0, 3.0), vec2(100.0, 3.0), 3.0, true),
    (vec2(0.0, 3.0), vec2(100.0, 3.0), 2.9, false),
    (vec2(0.0, 0.0), vec2(200.0, 0.0), 8.0, false),
  )

  samples = walk([(0.0, 0.0), (100.0, 0.0)])
  expect Shape.line(Line { start, end }).fits(samples, ink_of(samples), tolerance) == does_fit
}

// The claims about the tolerance share these two formulas with the code.
test "the distance to a line agrees with a separate formula" (places: [(i8, i8); 3]) {
  spots = places.map(((x, y)) => vec2(F64(x), F64(y)))
  line: Shape = :line(Line { start: spots[0], end: spots[1] })
  expect line.distance_to(spots[2]).is_near(distance_to_path(spots[2], spots[..2]), 1e-9)
}

test "the distance to a circle agrees with a fine polygon's" (x: i8, y: i8, radius: u8) {
  center = vec2(30.0, -40.0)
  spot = vec2(F64(x), F64(y))
  circle: Shape = :circle(Circle { center, radius: F64(radius) })
  polygon = around(F64(radius), 1.0, 2000).map(sample => center + sample.position())
  expect circle.distance_to(spot).is_near(distance_to_path(spot, polygon), 0.001)
}

test "whatever is offered for a scribble is close to it" (moves: List<Move>, tolerance: u8) {
  if moves.is_empty() { return }
  expect_close_if_offered(scribble(moves), 0.5 + F64(tolerance))
}

test "whatever is offered for a rough loop is close to it" (
  radius: u8,
  turns: u8,
  steps: u8,
  shake: u8,
) {
  loop_samples = around(10.0 + F64(radius), 0.9 + F64(turns) / 1000.0, 3 + Int(steps) % 40)
  expect_close_if_offered(shaken(loop_samples, F64(shake) / 40.0), 8.0)
}

test "a large circle's points keep to a fine tolerance" {
  samples = around(3000.0, 1.0, 3600, 1ms)
  offer = offer_for(samples, Options { shape_tolerance: 0.05 }) else panic("no offer")
  outline = offer.points.map(point => point.position())
  expect largest(samples.map(sample => distance_to_path(sample.position(), outline))) <= 0.05

  :circle(circle) = offer.shape else panic("not a circle")
  expect circle.radius - distance_to_path(circle.center, outline) <= 0.01 * 0.05
}

// The least tolerance that brings an offer, to within a millionth.
fn tightest_tolerance(samples: [Sample]) -> F64 {
  var refused = 0.0, offered = 8.0
  expect offer_for(samples, Options { shape_tolerance: offered }) is not none
  while offered - refused > 1e-6 {
    between = (refused + offered) / 2.0
    if offer_for(samples, Options { shape_tolerance: between }) is none {
      refused = between
    } else {
      offered = between
    }
  }

  offered
}

test "a shape that only just fits is still within the tolerance" {
  seed = each(0..6)
  samples = each(
    shaken(around(60.0, 1.0, 40), 2.0, seed),
    shaken(around(60.0, -0.97, 40), 0.5, seed),
    shaken(through([(0.0, 0.0), (120.0, 160.0)], 600.0), 2.0, seed),
    shaken(around(40.0, 0.97, 40).map(sample => Sample { ..sample, x: 2.0 * sample.x }), 1.0, seed),
    shaken(
      through([(6.0, 0.0), (90.0, 0.0), (90.0, 50.0), (0.0, 50.0), (0.0, 4.0)], 900.0),
      1.0,
      seed,
    ),
    shaken(through([(6.0, 0.0), (90.0, 0.0), (30.0, 70.0), (0.0, 0.0)], 900.0), 2.0, seed),
  )

  expect_close_if_offered(samples, tightest_tolerance(samples))
}
