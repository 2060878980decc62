// Measures distances along the ink, by the straight pieces between its points.

import ../pen { Point }

// A point of the ink, and how far along the ink it is.
pub type Station {
  pub readonly point: Point,
  along: F64 = 0.0,
  // What rounding has left out of `along`. Without it, a long stroke's last short steps would be
  // lost in the total.
  left_out: F64 = 0.0,
}

pub fn Station.after(previous: Station?, point: Point) -> Station {
  before = previous else return Station { point }
  step = (point.position() - before.point.position()).length()
  along = before.along + step

  // This is Neumaier's compensated sum, which relies on the order of the operations.
  error = (max(before.along, step) - along) + min(before.along, step)
  Station { point, along, left_out: before.left_out + error }
}

pub fn Station.distance_from_start(self) -> F64 { @along + @left_out }

pub fn Station.distance_to(self, later: Station) -> F64 {
  (later.along - @along) + (later.left_out - @left_out)
}
