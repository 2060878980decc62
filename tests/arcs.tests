// A corner stays sharp between curved sides too.
import ink { Sample }
import vectors { vec2 }
import ./hand { Spot, ink_of, turns, visiting }

// Where the ink turns by over 55°.
fn sharp_places(samples: [Sample]) -> List<Spot> {
  points = ink_of(samples)
  var places = List<Spot>()
  for at, turn in turns(points) {
    if turn > 55.0 { places.push(points[at + 1].position()) }
  }

  places
}

test "the edge of a cloud keeps its corners" {
  (radius, degrees, steps, interval) = each(
    (30.0, 90.0, 24, 10ms),
    (30.0, 90.0, 24, 40ms),
    (50.0, 80.0, 35, 10ms),
    (100.0, 70.0, 60, 10ms),
    (15.0, 110.0, 15, 10ms),
  )

  half = degrees.to_radians() / 2.0
  chord = 2.0 * radius * half.sin()
  spots = List.filled_by(5 * steps + 1, at => {
    angle = half * (2.0 * F64(at % steps) / F64(steps) - 1.0)
    middle = vec2(chord * (F64(at / steps) + 0.5), 0.0)
    middle + vec2(angle.sin(), angle.cos() - half.cos()) * radius
  })

  places = sharp_places(visiting(spots, interval))
  expect places.size == 4
  for at, place in places {
    expect (place - vec2(chord * F64(at + 1), 0.0)).length() <= 0.1
  }
}
