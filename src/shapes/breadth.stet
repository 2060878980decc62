// Tells a figure from a blot or a scratching out, whose nearest shape can be wider than it is.

import math { pi }
import ../geometry
import ../pen { Position, Sample }

// This finds the narrowest direction to within a few millionths of a radian.
const bisections = 20

// Whether the samples span more than the limit where they're narrowest. It looks within 45° of the
// guess, which is a unit vector.
pub fn is_over(limit: F64, samples: [Sample], guess: Position) -> Bool {
  var across = guess, turn = pi / 8.0
  for _ in 0..bisections {
    lowest = samples.min_by(sample => sample.position().dot(across)) else return false
    highest = samples.max_by(sample => sample.position().dot(across)) else return false
    span = highest.position() - lowest.position()
    if span.dot(across) <= limit { return false }

    // Turning away from the span makes it count for less.
    across = across.rotate(geometry.direction(turn.copysign(span.cross(across))))
    turn /= 2.0
  }

  true
}
