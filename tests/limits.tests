// These mark what README.md lists under Limits for shapes, so change the two together.
import ink { Kind, Options, Sample, Stroke }
import vectors { vec2 }
import ./hand { box, held, offer_for, oval, sample_at, triangle, turned, walk, with_tremor }
import ./sketches { recognized, recognized_when_bowed }

test "limit: a small figure is often no shape, or another kind" {
  (kind, low, high, count) = each(
    (Kind.rectangle, 16.0, 20.0, 79),
    (Kind.rectangle, 20.0, 25.0, 100),
    (Kind.triangle, 20.0, 25.0, 83),
    (Kind.triangle, 25.0, 30.0, 100),
    (Kind.circle, 8.0, 10.0, 69),
    (Kind.circle, 12.5, 15.0, 100),
    (Kind.ellipse, 8.0, 10.0, 89),
    (Kind.ellipse, 10.0, 12.5, 100),
  )

  expect recognized(kind, low, high) == count
}

test "limit: a polygon whose corners are far off is often no shape" {
  (kind, slip, count) = each(
    (Kind.rectangle, 4.0, 100),
    (Kind.rectangle, 8.0, 78),
    (Kind.triangle, 4.0, 100),
    (Kind.triangle, 8.0, 85),
  )

  expect recognized(kind, if kind is :rectangle { 60.0 } else { 80.0 }, 300.0, slip) == count
}

test "limit: the fit can miss a figure that bows by most of the tolerance" {
  (kind, samples, count) = each(
    (Kind.rectangle, box(200.0, 100.0), 94),
    (Kind.triangle, triangle(), 73),
    (Kind.ellipse, oval(100.0, 50.0), 83),
  )

  expect recognized_when_bowed(kind, samples, 3.0) == 100
  expect recognized_when_bowed(kind, samples, 5.0) == count
}

test "limit: a corner very near an end is rounded, which can cost a box its offer" {
  fine = Options { shape_tolerance: 1.0 }
  (x, options, kind) = each<(F64, Options, Kind?)>(
    (1.0, fine, :rectangle),
    (2.5, fine, none),
    (3.0, fine, :rectangle),
    (2.5, Options {}, :rectangle),
  )

  samples = walk([(x, 0.0), (200.0, 0.0), (200.0, 100.0), (0.0, 100.0), (0.0, 0.0), (x, 0.0)])
  expect offer_for(samples, options)?.shape.kind() == kind
}

test "limit: a small ring is within the tolerance of a polygon" {
  (kind, widest) = each((Kind.rectangle, 59.0), (Kind.triangle, 38.0))
  (width, is_offered) = each((widest, true), (widest + 1.0, false))
  offer = offer_for(oval(width / 2.0, width / 2.0), Options { shape_kinds: [kind] })
  expect (offer is not none) == is_offered
}

// How many times the offer changes its kind, or whether it's level, in a trembling hold.
fn changes_in_hold(samples: [Sample]) -> Int {
  var stroke = Stroke.new(), looks = List<(Kind, Bool)>()
  for sample in with_tremor(held(samples), 1.5) {
    _ = stroke.add([sample])
    shape = stroke.preview(sample.time).offer?.shape else continue
    looks.push((shape.kind(), shape is :rectangle(rectangle) and rectangle.angle == 0.0))
  }

  expect not looks.is_empty()
  looks.dedup()
  looks.size - 1
}

fn rounded_square(roundness: F64) -> List<Sample> {
  box(50.0, 50.0).map(sample => {
    offset = sample.position() - vec2(25.0, 25.0)
    sample_at(offset.mix(offset * (28.0 / offset.length()), roundness), sample.time)
  })
}

test "limit: a figure that's halfway between two kinds flickers between them" {
  expect changes_in_hold(turned(rounded_square(0.51), 10.0)) > 80
  for roundness in [0.5, 0.53] {
    expect changes_in_hold(turned(rounded_square(roundness), 10.0)) == 0
  }
}

test "limit: an oval that's just long enough to beat a circle flickers between the two" {
  expect changes_in_hold(oval(40.0 * 1.251, 40.0)) > 70
  for ratio in [1.245, 1.255] { expect changes_in_hold(oval(40.0 * ratio, 40.0)) == 0 }
}

test "limit: a box at about 5° flickers between level and tilted" {
  expect changes_in_hold(turned(box(100.0, 50.0), 4.874)) > 80
  for degrees in [4.8, 5.0] {
    expect changes_in_hold(turned(box(100.0, 50.0), degrees)) == 0
  }
}
