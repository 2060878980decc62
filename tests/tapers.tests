// The ends of a stroke thin out, and nothing else about it changes.
import ink { Options, Point, Sample }
import vectors { vec2 }
import ./hand {
  around, box, held, holding, ink_of, offer_for, oval, sample_at, shaken, stroke_of, triangle,
  turned, walk, with_pressure,
}

const tapered = Options { taper: 10.0 }

fn line_to(x: F64) -> List<Sample> { walk([(0.0, 0.0), (x, 0.0)]) }

fn leap_to(x: F64) -> List<Sample> {
  [sample_at(vec2(0.0, 0.0), 0s), sample_at(vec2(x, 0.0), 10ms)]
}

fn expect_near(found: [F64], expected: [F64]) {
  expect found.size == expected.size
  for at, number in found { expect (number - expected[at]).abs() <= 0.001 }
}

// The width each time that the ink passes a place.
fn widths_at(points: [Point], x: F64, y: F64 = 0.0) -> List<F64> {
  points
    .filter(point => (point.position() - vec2(x, y)).length() <= 0.001)
    .map(point => point.width)
}

// The points are just these, on the x axis.
fn expect_points(points: [Point], xs: [F64], widths: [F64]) {
  expect points.all(point => point.y == 0.0)
  expect_near(points.map(point => point.x), xs)
  expect_near(points.map(point => point.width), widths)
}

test "a line thins out at both ends" {
  points = ink_of(line_to(200.0), tapered)
  expect points.size == 101
  for x in [0.0, 200.0] { expect_near(widths_at(points, x), [1.0]) }
  for x in [4.0, 196.0] { expect_near(widths_at(points, x), [1.6]) }
  for x in 10..=190 by 2 { expect_near(widths_at(points, F64(x)), [2.5]) }
}

test "there's no taper by default" {
  expect ink_of(line_to(200.0)).map(point => point.width) == List.filled(101, 2.5)
}

test "a taper goes down to the least width" {
  samples = with_pressure(line_to(200.0), 1.0)
  points = ink_of(samples, Options { ..tapered, min_width: 0.0, max_width: 6.0 })
  for x in [0.0, 200.0] { expect widths_at(points, x) == [0.0] }
  for x in [4.0, 196.0] { expect_near(widths_at(points, x), [2.4]) }
  for x in 10..=190 by 2 { expect_near(widths_at(points, F64(x)), [6.0]) }
}

test "a short dash has its full width in the middle" {
  points = ink_of(line_to(8.0), tapered)
  expect_points(points, [0.0, 2.0, 4.0, 6.0, 8.0], [1.0, 1.75, 2.5, 1.75, 1.0])
}

test "ink with no length isn't tapered" {
  tap = holding(sample_at(vec2(5.0, 5.0), 0s), 20)
  expect ink_of(tap, tapered) == [Point { x: 5.0, y: 5.0, width: 2.5 }]
  expect ink_of([], tapered).is_empty()
}

test "a quick stroke gets a point at the reach from each end" {
  var samples = leap_to(100.0)
  expect_points(ink_of(samples, tapered), [0.0, 10.0, 90.0, 100.0], [1.0, 2.5, 2.5, 1.0])

  samples[0].pressure = 0.0
  samples[1].pressure = 1.0
  expect_points(ink_of(samples, tapered), [0.0, 10.0, 90.0, 100.0], [1.0, 1.3, 3.7, 1.0])
}

test "reaches that meet share one added point" {
  length = each(0.3, 8.0, 20.0 - 1e-13, 20.0, 20.0 + 1e-13)
  expect_points(ink_of(leap_to(length), tapered), [0.0, length / 2.0, length], [1.0, 2.5, 1.0])
}

test "a near miss of the reach is more than rounding" {
  expect ink_of(leap_to(20.000001), tapered).size == 4
  expect ink_of(line_to(200.0), Options { taper: each(9.999999, 10.000001) }).size == 103
}

test "rounding adds no point, at any slant or far from the origin" {
  offset = each(0.0, 1e6, 9e11)
  samples = turned(line_to(each(8.0, 20.0, 60.0)), F64(each(0..12)) * 31.0)
    .map(sample => Sample { ..sample, x: sample.x + offset, y: sample.y - offset })
  expect ink_of(samples, tapered).size == ink_of(samples).size
}

test "a taper that's finer than the coordinates doesn't leave a stroke thin all along" {
  points = ink_of(leap_to(1e12), Options { taper: 1e-9 })
  expect_points(points, [0.0, 0.0, 1e12, 1e12], [1.0, 2.5, 2.5, 1.0])
}

test "distances are along the ink, even where it crosses its own start" {
  samples = walk([(0.0, 0.0), (100.0, 0.0), (100.0, 50.0), (4.0, 50.0), (4.0, -50.0)])
  points = ink_of(samples, tapered)
  expect_near(widths_at(points, 4.0), [1.6, 2.5])
  for (x, y) in [(100.0, 0.0), (100.0, 50.0), (4.0, 50.0)] {
    expect_near(widths_at(points, x, y), [2.5])
  }

  for (x, y) in [(0.0, 0.0), (4.0, -50.0)] { expect_near(widths_at(points, x, y), [1.0]) }
}

test "a preview is tapered up to the pen, and its tip stays that thin" {
  stroke = stroke_of(line_to(100.0), tapered)
  preview = stroke.preview(500ms)
  expect_near(widths_at(preview.tail, 96.0), [1.6])
  expect_near(widths_at(preview.tail, 100.0), [1.0])
  expect preview.predicted == 4
  expect_points(preview.tail.last_items(4), [100.8, 101.6, 102.4, 103.2], [1.0; 4])

  blunt_tip = stroke_of(line_to(100.0)).preview(500ms).tail.last_items(4)
  expect preview.tail.last_items(4) == blunt_tip.map(point => Point { ..point, width: 1.0 })
}

test "an offered line isn't tapered" {
  offer = offer_for(line_to(200.0), tapered) else panic("there's no offer")
  expect offer.shape is :line(_)
  expect_points(offer.points, [0.0, 200.0], [2.5, 2.5])
}

test "every kind of offer is the same with any taper" {
  figure = each(
    held(line_to(200.0)),
    leap_to(100.0),
    around(60.0, 1.0, 90),
    oval(100.0, 50.0),
    box(200.0, 100.0),
    triangle(),
  )

  samples = shaken(figure, 1.0)
  offer = offer_for(samples)
  expect offer is not none
  expect offer_for(samples, Options { taper: each(1e-9, 10.0, 75.0, 1e12) }) == offer
}
