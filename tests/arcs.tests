// A corner stays sharp between curved sides too. The tests whose titles begin with "limit" mark
// what README.md lists under Limits, so change the two together.
import ink { Sample }
import math { tau }
import random { Rng }
import vectors { vec2 }
import ./hand {
  Spot, around, between, ink_of, kept_degrees, shaken, turned, turns_over, visiting, with_tremor,
}

test "the edge of a cloud keeps its corners" {
  (radius, degrees, steps, interval) = each(
    (30.0, 90.0, 24, 10ms),
    (30.0, 90.0, 24, 40ms),
    (50.0, 80.0, 35, 10ms),
    (100.0, 70.0, 60, 10ms),
    (15.0, 110.0, 15, 10ms),
  )

  half = degrees.to_radians() / 2.0
  chord = 2.0 * radius * half.sin()
  spots = List.filled_by(5 * steps + 1, at => {
    angle = half * (2.0 * F64(at % steps) / F64(steps) - 1.0)
    middle = vec2(chord * (F64(at / steps) + 0.5), 0.0)
    middle + vec2(angle.sin(), angle.cos() - half.cos()) * radius
  })

  corners = turns_over(kept_degrees, ink_of(visiting(spots, interval)))
  expect corners.size == 4
  for at, corner in corners {
    expect (corner.place - vec2(chord * F64(at + 1), 0.0)).length() <= 0.1
  }
}

// A place on a circle that goes along the x axis at the origin. A negative radius bends it down.
fn on_arc(radius: F64, along: F64) -> Spot {
  vec2((along / radius).sin(), 1.0 - (along / radius).cos()) * radius
}

// Two arcs, about 25 long, with a sample where they meet at the origin. They have any tilt and
// pace.
fn joined(edit rng: Rng, radii: (F64, F64), degrees: F64, step: F64) -> List<Sample> {
  steps = (25.0 / step).ceil().to_int() else panic("too long")
  turn = vec2(degrees.to_radians().cos(), degrees.to_radians().sin())
  spots = List.filled_by(steps, at => on_arc(radii.0, step * F64(at - steps)))
    + List.filled_by(steps + 1, at => on_arc(radii.1, step * F64(at)).rotate(turn))

  turned(visiting(spots, 1ms * (1 + rng.below(40))), between(edit rng, 0.0, 360.0))
}

fn either_sign(edit rng: Rng) -> F64 {
  if rng.below(2) == 0 { 1.0 } else { -1.0 }
}

// The least radius and turn that README.md promises, by how far apart the samples are.
table Sides | radius: F64 | degrees: F64 | least_step: F64 | most_step: F64 {
  tight     | 15.0        | 110.0        | 1.01            | 4.0
  wide      | 30.0        | 80.0         | 1.01            | 4.0
  slow      | 30.0        | 90.0         | 0.1             | 1.0
}

fn keeps_its_corner(samples: [Sample]) -> Bool {
  turns_over(kept_degrees, ink_of(samples)) is [corner] and corner.place.length() <= 1.0
}

test "a corner is kept, however its sides bend" (sides: Sides, seed: u32) {
  var rng = random.new(seed)
  first = either_sign(edit rng) * sides.radius / (1.0 - rng.float().powi(2))
  second = either_sign(edit rng) * sides.radius / (1.0 - rng.float().powi(2))
  degrees = either_sign(edit rng) * (sides.degrees + (180.0 - sides.degrees) * rng.float().powi(2))
  step = between(edit rng, sides.least_step, sides.most_step)
  expect keeps_its_corner(joined(edit rng, (first, second), degrees, step))
}

// How many of 100 corners are sharp, between arcs that bend against them.
fn kept_count(radius: F64, degrees: F64, jitter: F64 = 0.0) -> Int {
  var rng = random.new(8)
  List
    .filled_by(
      100,
      seed => shaken(joined(edit rng, (-radius, -radius), degrees, 2.0), jitter, seed),
    )
    .count(samples => turns_over(kept_degrees, ink_of(samples)).size == 1)
}

test "limit: tighter sides need a sharper corner" {
  (radius, least) =
    each((50.0, 66.0), (30.0, 72.0), (20.0, 86.0), (15.0, 99.0), (10.0, 136.0), (8.0, 148.0))

  expect kept_count(radius, least) == 100 and kept_count(radius, least - 1.0) < 100
}

test "limit: jitter can hide a right angle between curves" {
  (jitter, counts) = each((0.25, [100, 100, 100]), (0.5, [60, 79, 100]), (1.0, [6, 47, 96]))
  expect [20.0, 30.0, 50.0].map(radius => kept_count(radius, 90.0, jitter)) == counts
}

// How many of 100 rings get a corner, at speeds from 50 to 350 units a second.
fn cornered_rings(height: F64) -> Int {
  List.filled_by(100, at => 50.0 + 3.0 * F64(at)).count(speed => {
    steps = (tau * 30.0 / speed / 0.008).round().to_int() else panic("too long")
    not turns_over(kept_degrees, ink_of(with_tremor(around(30.0, 1.0, steps), height))).is_empty()
  })
}

test "limit: a wide tremor on a curve can pass for corners" {
  expect [1.0, 1.4, 2.0].map(cornered_rings) == [0, 0, 49]
}
