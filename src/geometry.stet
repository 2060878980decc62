// Small pieces of plane geometry that the whole package shares. Angles are in radians, from the x
// axis toward the y axis.

import vectors { vec2 }
import ./pen { Position }

// The unit vector at an angle.
pub fn direction(angle: F64) -> Position { vec2(angle.cos(), angle.sin()) }

// The angle, from -π to π, that turns one direction to the other. Neither has to be a unit vector.
pub fn signed_angle(from: Position, to: Position) -> F64 { from.cross(to).atan2(from.dot(to)) }

pub fn angle_between(one: Position, other: Position) -> F64 { signed_angle(one, other).abs() }

// Shortens an offset to the limit if it's longer, keeping its direction.
pub fn no_longer_than(offset: Position, limit: F64) -> Position {
  length = offset.length()
  if length > limit { offset * (limit / length) } else { offset }
}

pub data Segment { start: Position, end: Position }

pub fn Segment.distance_to(self, position: Position) -> F64 {
  span = @end - @start
  offset = position - @start
  if offset.dot(span) <= 0.0 { return offset.length() }
  if offset.dot(span) >= span.length_squared() { return (position - @end).length() }
  offset.cross(span).abs() / span.length()
}
