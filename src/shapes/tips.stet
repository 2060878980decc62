// Least squares places a sharp tip badly, since a slight bow in the sides that meet there moves it
// a long way. So a tip is brought near to where the ink really turned. So is a line's end, if the
// pen swung far beyond it.

import ../pen { Point, Position }

// A tip is left alone if it's within this part of the tolerance. The rest is room to miss sideways.
const slack = 0.75

// How far to move a tip along `outward`, which is the unit vector that it points along.
pub fn correction(tip: Position, outward: Position, ink: [Point], tolerance: F64) -> F64 {
  var reach = -F64.infinity()
  for point in ink { reach = max(reach, (point.position() - tip).dot(outward)) }
  max(reach.abs() - slack * tolerance, 0.0).copysign(reach)
}
