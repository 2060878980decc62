// Brings a shape's ends near to where the ink really turned. Least squares places a triangle's
// corner or a thin ellipse's end badly, since a slight bow in the sides that meet there moves it a
// long way. A line's end needs it too, if the pen swung far beyond it.

import ../pen { Point, Position }

// An end is left alone if it's within this part of the tolerance. The rest is room to miss
// sideways.
const slack = 0.75

// How far to move an end along `outward`, which is the unit vector that it points along.
pub fn correction(end: Position, outward: Position, ink: [Point], tolerance: F64) -> F64 {
  var reach = -F64.infinity()
  for point in ink { reach = max(reach, (point.position() - end).dot(outward)) }
  max(reach.abs() - slack * tolerance, 0.0).copysign(reach)
}
