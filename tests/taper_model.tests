// Compares the taper with a slow model, which tapers a whole finished stroke at once.
import ink { Length, Options, Point, Sample }
import vectors { vec2 }
import ./hand { Move, held, ink_of, rounding, sample_at, scribble, shaken, walk }

// Each point's distance from the first.
fn distances(points: [Point]) -> List<F64> {
  var found: List<F64> = [0.0]
  for at in 1..points.size {
    found.push(found[at - 1] + (points[at].position() - points[at - 1].position()).length())
  }

  found
}

// An added point's width depends on its place, by this slope, and so shares that place's rounding.
data Modeled { point: Point, slope: F64 = 0.0 }

// A point that's added just before the one at an index.
data Addition { before: Size, added: Modeled }

fn addition(points: [Point], from_end: [F64], reach: F64) -> Addition? {
  for at, point in points {
    coarseness = 4.0 * F64.epsilon() * max(point.x.abs(), point.y.abs())
    if from_end[at].is_near(reach, max(reach / 1e9, min(coarseness, reach / 1000.0))) {
      return none
    }
  }

  for at in 1..points.size {
    share = (reach - from_end[at - 1]) / (from_end[at] - from_end[at - 1])
    if (from_end[at - 1] < reach) == (from_end[at] < reach) { continue }
    (from, to) = (points[at - 1], points[at])
    point = Point {
      x: from.x * (1.0 - share) + to.x * share,
      y: from.y * (1.0 - share) + to.y * share,
      width: from.width * (1.0 - share) + to.width * share,
    }

    slope = ((to.width - from.width) / (from_end[at] - from_end[at - 1])).abs()
    return Addition { before: at, added: Modeled { point, slope } }
  }

  panic("the ink doesn't get to the reach")
}

fn modeled(blunt: [Point], taper: F64, min_width: F64) -> List<Modeled> {
  from_start = distances(blunt)
  from_end = distances(blunt.reversed()).reversed()
  reach = min(taper, from_end[0] / 2.0)
  do_reaches_meet = from_end[0].is_near(2.0 * reach, reach / 1e9)
  additions = [
    addition(blunt, from_start, reach),
    if do_reaches_meet { none } else { addition(blunt, from_end, reach) },
  ]

  var points = List<Modeled>()
  for at, point in blunt {
    for candidate in additions {
      if candidate is some(found) and found.before == at { points.push(found.added) }
    }

    distance = min(from_start[at], from_end[at])
    share = if distance < reach { distance / reach } else { 1.0 }
    width = min_width + (point.width - min_width) * share
    points.push(Modeled { point: Point { ..point, width } })
  }

  points
}

// This one is exact, and doesn't use the model.
fn expect_no_point_harmed(blunt: [Point], points: [Point], min_width: F64) {
  expect points.size <= blunt.size + 2 and points.all(point => point.width >= min_width)
  var next = 0
  for original in blunt {
    next += 1
      + (points[next..].find_where(point => {
        point.position() == original.position() and point.width <= original.width
      }) else panic("{original} was moved, dropped or widened"))
  }
}

fn expect_as_modeled(samples: [Sample], taper: Length, options: Options = Options {}) {
  if samples.is_empty() { return }
  blunt = ink_of(samples, Options { ..options, taper: none })
  points = ink_of(samples, Options { ..options, taper })
  expect_no_point_harmed(blunt, points, options.min_width)

  expected = modeled(blunt, taper, options.min_width)
  expect points.size == expected.size
  place_error = rounding(samples) + 1e-9 * min(taper, distances(blunt)[blunt.size - 1])
  for at, point in points {
    model = expected[at]
    width_error = 1e-9 * (1.0 + options.max_width) + model.slope * place_error
    expect (point.position() - model.point.position()).length() <= place_error
    expect point.width.is_near(model.point.width, width_error)
  }
}

test "any scribble is tapered as the model says" (moves: List<Move>, quarters: u8) {
  expect_as_modeled(scribble(moves), (F64(quarters) + 1.0) / 4.0)
}

test "a scribble is tapered as the model says, with any options" (
  moves: List<Move>,
  taper: Length,
  options: Options,
) {
  expect_as_modeled(scribble(moves), taper, options)
  expect_as_modeled(scribble(moves), taper)
}

test "no tapered point settles too soon, wherever the pen lifts" (seed: Int, quarters: u8) {
  samples = shaken(walk([(0.0, 0.0), (70.0, 0.0), (60.0, 0.0), (60.0, 50.0)]), 2.0, seed)
  for count in 1..=samples.size {
    expect_as_modeled(samples[..count], (F64(quarters) + 1.0) / 4.0)
  }
}

test "a trembling rest counts for the ink that it leaves" {
  samples = shaken(held(walk([(0.0, 0.0), (100.0, 0.0)])), each(0.3, 2.0, 4.0))
  expect_as_modeled(samples, each(3.0, 10.0, 80.0, 1e12))
}

test "the end of a vast stroke is tapered as finely as a short one's" {
  leaps = List.filled_by(2000, at => sample_at(vec2(F64(at % 2) * 1e12, 0.0), 0s))
  expect_as_modeled(leaps + walk([(0.0, 0.0), (0.0, 30.3)]), each(0.01, 10.0))
}

// A search found these.
test "short steps between leaps aren't lost in a taper's distances" {
  write = Move { x: 0, y: 0, size: :write, pressure: 0, wait: 0 }
  leap = Move { ..write, size: :leap }
  tremble = Move { ..write, size: :tremble }
  moves: List<Move> = each(
    [Move { ..leap, x: 1, y: 2 }, Move { ..write, pressure: 115 }, Move { ..write, x: 1 }],
    [Move { ..leap, y: -9, pressure: 120 }, Move { ..tremble, x: 7, y: 1 }],
    [Move { ..leap, x: -55 }, Move { ..tremble, x: 103, y: -1, pressure: 23, wait: 149 }],
  )

  expect_as_modeled(scribble(moves), each(0.25, 1.0, 212_656_541.0))
}
