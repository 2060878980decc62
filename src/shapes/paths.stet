// Compares two paths along their whole lengths, and not just at their points. A path is a list of
// places that are joined by straight pieces.

import vectors { vec2 }
import ../pen { Point, Position }

// Whether an outline and the ink are near each other, all along both.
pub fn is_inked(outline: [Position], ink: [Point], tolerance: F64) -> Bool {
  are_near(outline, ink.map(point => point.position()), tolerance)
}

// Whether every part of each path is within the tolerance of the other.
fn are_near(one: [Position], other: [Position], tolerance: F64) -> Bool {
  keeps_near(one, other, tolerance) and keeps_near(other, one, tolerance)
}

// Walks along the path, each time as far as one piece of the guide stays near.
fn keeps_near(path: [Position], guide: [Position], tolerance: F64) -> Bool {
  var escort = Escort { piece: 0, until: 0.0 }
  for at in 1..path.size {
    span = path[at] - path[at - 1]
    direction = span.normalize() else vec2(1.0, 0.0)
    leg = Leg { start: path[at - 1], direction, length: span.length() }
    escort.until = 0.0

    // No piece can take the walk further twice.
    for _ in 0..=guide.size {
      escort = leg.next_escort(guide, tolerance, escort) else return false
      if escort.until >= leg.length { break }
    }
  }

  true
}

// One piece of the path that's being walked.
data Leg { start: Position, direction: Position, length: F64 }

// A piece of the guide, and how far along the leg it stays near.
data Escort { piece: Size, until: F64 }

// Finds a piece that takes over where the last one left off. It searches outward from that one, and
// on around past either end, since the next is seldom far away.
fn Leg.next_escort(self, guide: [Position], tolerance: F64, last: Escort) -> Escort? {
  pieces = guide.size - 1
  for attempt in 0..pieces {
    offset = if attempt % 2 == 0 { -attempt / 2 } else { (attempt + 1) / 2 }
    piece = (last.piece + offset).floor_mod(pieces)
    near = near_axis(@seen(guide[piece]), @seen(guide[piece + 1]), tolerance)
    if near.low <= last.until and (near.high > last.until or near.high >= @length) {
      return Escort { piece, until: near.high }
    }
  }

  none
}

// Where the position is, if the leg runs from the origin along the x axis.
fn Leg.seen(self, position: Position) -> Position {
  vec2(@direction.dot(position - @start), @direction.cross(position - @start))
}

// A stretch of the x axis, which starts out empty.
data Interval { low: F64 = F64.infinity(), high: F64 = -F64.infinity() }

fn Interval.include(edit self, x: F64) {
  @low = min(@low, x)
  @high = max(@high, x)
}

// The stretch of the x axis that's within the tolerance of a piece. What's that near is bounded by
// a circle around each end, and an edge along each side.
fn near_axis(start: Position, end: Position, tolerance: F64) -> Interval {
  var near = Interval {}
  for center in [start, end] {
    if center.y.abs() <= tolerance {
      half_chord = (tolerance * tolerance - center.y * center.y).sqrt()
      near.include(center.x - half_chord)
      near.include(center.x + half_chord)
    }
  }

  sideways = (end - start).perpendicular().normalize_or_zero() * tolerance
  for shift in [sideways, -sideways] {
    from = start + shift
    to = end + shift
    if (from.y < 0.0) != (to.y < 0.0) { near.include(from.mix(to, from.y / (from.y - to.y)).x) }
  }

  near
}
