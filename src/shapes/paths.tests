import ../geometry { Segment }

fn path_of(places: [(F64, F64)]) -> List<Position> { places.map(((x, y)) => vec2(x, y)) }

test "paths may be exactly the tolerance apart" {
  one = path_of([(0.0, 0.0), (0.0, 0.0), (50.0, 0.0)])
  other = path_of([(50.0, 8.0), (20.0, 8.0), (0.0, 8.0)])
  expect are_near(one, other, 8.0) and not are_near(one, other, 7.999)
}

test "a shortcut counts, though both of its ends are on the other path" {
  corner = path_of([(40.0, 0.0), (0.0, 0.0), (0.0, 40.0)])
  closed = corner + [corner[0]]
  expect are_near(corner, closed, 20.001)
  expect not are_near(corner, closed, 19.999) and not are_near(closed, corner, 19.999)
}

test "a path isn't near nothing" {
  expect not are_near(path_of([(0.0, 0.0), (1.0, 0.0)]), [], 8.0)
}

// How far the path gets from the guide. It's measured at most 1 apart, so it may be 0.5 short.
fn furthest(path: [Position], guide: [Position]) -> F64 {
  var most = 0.0
  for at in 1..path.size {
    for step in 0..=400 {
      place = path[at - 1].mix(path[at], F64(step) / 400.0)
      var least = F64.infinity()
      for piece in 1..guide.size {
        least =
          min(least, Segment { start: guide[piece - 1], end: guide[piece] }.distance_to(place))
      }

      most = max(most, least)
    }
  }

  most
}

type Places = List<(i8, i8)> where 2 <= it.size <= 12

test "the walk agrees with measuring all along the path" (one: Places, other: Places) {
  path = one.map(((x, y)) => vec2(F64(x), F64(y)))
  guide = other.map(((x, y)) => vec2(F64(x), F64(y)))
  distance = furthest(path, guide)
  expect keeps_near(path, guide, distance + 0.5)
  if distance >= 1e-6 { expect not keeps_near(path, guide, distance - 1e-6) }
}
