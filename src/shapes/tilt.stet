// The angle of a rectangle or an ellipse.

import math { pi }
import vectors { Vec2, vec2 }
import ../pen { Position }

const max_leveled = 5.0.to_radians()

// A figure that's drawn exactly at a limit can be measured this far past it.
const rounding = 1e-12

pub fn half_angle(offset: Position) -> F64 { offset.y.atan2(offset.x) / 2.0 }

// Takes a size along and across an angle of -90° to 90°. Returns the size and angle that say the
// same, with the angle over -45° and up to 45°.
pub fn reduced(size: Vec2<F64>, angle: F64) -> (Vec2<F64>, F64) {
  limit = pi / 4.0
  swapped = vec2(size.y, size.x)
  if angle > limit + rounding { return (swapped, angle - pi / 2.0) }
  if angle > -limit + rounding { return (size, min(angle, limit)) }
  (swapped, min(angle + pi / 2.0, limit))
}

pub fn is_nearly_level(angle: F64) -> Bool { angle.abs() <= max_leveled + rounding }
