// A long, thin figure is offered wherever it's begun.
import ink { Kind, Sample }
import random
import vectors { vec2 }
import ./hand {
  Spot, between, in_turn, offer_for, shaky_hold, stroke_of, through, turned, walk, with_pressure,
  with_tremor,
}

fn thin_triangle() -> List<Sample> {
  walk([(700.0, 0.0), (1500.0, 0.0), (1500.0, 20.0), (0.0, 0.0), (700.0, 0.0)])
}

test "a thin triangle or box is offered from partway along a side" {
  expect offer_for(thin_triangle())?.shape.kind() == Kind.triangle

  places = [(700.0, 0.0), (3000.0, 0.0), (3000.0, 20.0), (0.0, 20.0), (0.0, 0.0), (700.0, 0.0)]
  expect offer_for(walk(places))?.shape.kind() == Kind.rectangle
}

test "a thin triangle's offer stays through a trembling hold" {
  hold = with_pressure(shaky_hold(vec2(700.0, 0.0), 5, 1.0), 0.5)
  samples = in_turn(thin_triangle() + hold)
  var stroke = stroke_of(samples[..samples.size - 440])
  for sample in samples.last_items(440) {
    _ = stroke.add([sample])
    expect stroke.preview(sample.time).offer?.shape.kind() == Kind.triangle
  }
}

// The places that go once around a polygon, from this part of the way along its outline.
fn lap_from(part: F64, corners: [Spot]) -> List<(F64, F64)> {
  twice = corners + corners
  lengths = List.filled_by(corners.size, at => (twice[at + 1] - twice[at]).length())
  var left = part * lengths.sum(), side = 0
  while left >= lengths[side] {
    left -= lengths[side]
    side += 1
  }

  start = twice[side].mix(twice[side + 1], left / lengths[side])
  ([start] + twice[side + 1..=side + corners.size] + [start]).map(spot => (spot.x, spot.y))
}

fn strip(length: F64, width: F64) -> List<Spot> {
  [vec2(0.0, 0.0), vec2(length, 0.0), vec2(length, width), vec2(0.0, width)]
}

fn wedge(length: F64, apex: Spot) -> List<Spot> { [vec2(0.0, 0.0), vec2(length, 0.0), apex] }

test "a thin triangle or box is offered from each of 100 starts" {
  (kind, corners) =
    each((Kind.triangle, wedge(2000.0, vec2(2000.0, 20.0))), (Kind.rectangle, strip(3800.0, 20.0)))

  expect offer_for(walk(lap_from(F64(each(0..100)) / 100.0, corners)))?.shape.kind() == kind
}

test "every corner of a thin figure is found, whatever its length, tilt, start and pace" (
  is_box: Bool,
  seed: u32,
) {
  var rng = random.new(seed)
  length = 200.0 * 100.0.pow(rng.float())
  width = between(edit rng, 20.0, 40.0) * [1.0, -1.0][rng.below(2)]
  apex = vec2(length * (1.0 - rng.float().powi(8)), width)
  corners = if is_box { strip(length, width) } else { wedge(length, apex) }
  speed = max(200.0, length / 5.0) * 100.0.pow(rng.float().powi(3))
  degrees = between(edit rng, 0.0, 360.0)
  samples = turned(through(lap_from(rng.float(), corners), speed), degrees)

  offer = offer_for(with_tremor(samples, 0.5 * F64(rng.below(3)))) else panic("no offer")
  expect offer.points.size == corners.size + 1
  turn = vec2(degrees.to_radians().cos(), degrees.to_radians().sin())
  expect corners.all(corner => offer.shape.distance_to(corner.rotate(turn)) <= 8.0)
}
