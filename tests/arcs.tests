// A corner stays sharp between curved sides too.
import ink { Sample }
import random { Rng }
import vectors { vec2 }
import ./hand { Spot, between, ink_of, turned, turns, visiting }

// Where the ink turns by over 55°.
fn sharp_places(samples: [Sample]) -> List<Spot> {
  points = ink_of(samples)
  var places = List<Spot>()
  for at, turn in turns(points) {
    if turn > 55.0 { places.push(points[at + 1].position()) }
  }

  places
}

test "the edge of a cloud keeps its corners" {
  (radius, degrees, steps, interval) = each(
    (30.0, 90.0, 24, 10ms),
    (30.0, 90.0, 24, 40ms),
    (50.0, 80.0, 35, 10ms),
    (100.0, 70.0, 60, 10ms),
    (15.0, 110.0, 15, 10ms),
  )

  half = degrees.to_radians() / 2.0
  chord = 2.0 * radius * half.sin()
  spots = List.filled_by(5 * steps + 1, at => {
    angle = half * (2.0 * F64(at % steps) / F64(steps) - 1.0)
    middle = vec2(chord * (F64(at / steps) + 0.5), 0.0)
    middle + vec2(angle.sin(), angle.cos() - half.cos()) * radius
  })

  places = sharp_places(visiting(spots, interval))
  expect places.size == 4
  for at, place in places {
    expect (place - vec2(chord * F64(at + 1), 0.0)).length() <= 0.1
  }
}

// A place on a circle that goes along the x axis at the origin. A negative radius bends it down.
fn on_arc(radius: F64, along: F64) -> Spot {
  vec2((along / radius).sin(), 1.0 - (along / radius).cos()) * radius
}

// Two arcs, about 25 long, with a sample where they meet at the origin. They have any tilt and
// pace.
fn joined(edit rng: Rng, radii: (F64, F64), degrees: F64, step: F64) -> List<Sample> {
  steps = (25.0 / step).ceil().to_int() else panic("too long")
  turn = vec2(degrees.to_radians().cos(), degrees.to_radians().sin())
  spots = List.filled_by(steps, at => on_arc(radii.0, step * F64(at - steps)))
    + List.filled_by(steps + 1, at => on_arc(radii.1, step * F64(at)).rotate(turn))

  turned(visiting(spots, 1ms * (1 + rng.below(40))), between(edit rng, 0.0, 360.0))
}

fn either_sign(edit rng: Rng) -> F64 {
  if rng.below(2) == 0 { 1.0 } else { -1.0 }
}

// The least radius and turn that README.md promises, by how far apart the samples are.
table Sides | radius: F64 | degrees: F64 | least_step: F64 | most_step: F64 {
  tight     | 15.0        | 110.0        | 1.01            | 4.0
  wide      | 30.0        | 80.0         | 1.01            | 4.0
  slow      | 30.0        | 90.0         | 0.1             | 1.0
}

fn keeps_its_corner(samples: [Sample]) -> Bool {
  sharp_places(samples) is [place] and place.length() <= 1.0
}

test "a corner is kept, however its sides bend" (sides: Sides, seed: u32) {
  var rng = random.new(seed)
  first = either_sign(edit rng) * sides.radius / (1.0 - rng.float().powi(2))
  second = either_sign(edit rng) * sides.radius / (1.0 - rng.float().powi(2))
  degrees = either_sign(edit rng) * (sides.degrees + (180.0 - sides.degrees) * rng.float().powi(2))
  step = between(edit rng, sides.least_step, sides.most_step)
  expect keeps_its_corner(joined(edit rng, (first, second), degrees, step))
}
