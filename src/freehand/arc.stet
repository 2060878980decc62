// Recognizes an arm that's one even curve, as the side of a corner may be.

import ../pen { Position }
import ./knots { Knot, Way, arm_end }

// These two are parts of the arm's length. The arches of a tremor are tighter than the first, and
// an arm that turns another corner strays from its arc by more than the second.
const min_radius = 1.0
const max_stray = 1.0 / 16.0

// The direction in which the arm leaves its knot, as a unit vector. Returns none if it's no arc.
pub fn tangent(knots: [Knot], from: Size, way: Way, length: F64) -> Position? {
  require from < knots.size

  start = knots[from].position
  end = arm_end(knots, from, way, length)
  far = knots[end].position - start
  if far.length() < length / 2.0 { return none }

  // The arc is on the circle through the arm's two ends and its middle. With no knot between the
  // ends, it's straight.
  middle = knots[arm_end(knots, from, way, far.length() / 2.0)].position - start
  direction = (middle * far.length_squared() - far * middle.length_squared()).normalize()
    else far.normalize_or_zero()
  curvature = 2.0 * direction.cross(far) / far.length_squared()
  if curvature.abs() * min_radius * length > 1.0 { return none }

  for knot in knots[min(from, end)..=max(from, end)] {
    offset = knot.position - start
    stray = direction.cross(offset) - curvature * offset.length_squared() / 2.0
    if stray.abs() > max_stray * length { return none }
  }

  direction
}
