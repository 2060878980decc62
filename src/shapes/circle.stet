import math { pi, tau }
import vectors { vec2 }
import ../geometry { Segment, signed_angle }
import ../pen { Point, Position }
import ./sag { max_sag, min_pieces }
import ./spread { Spread }

// With this many, the pieces are as near the circle as an F64 can tell.
const max_pieces = 1 << 28

pub data Circle { center: Position, radius: F64 }

internal fn Circle.distance_to(self, position: Position) -> F64 {
  ((position - @center).length() - @radius).abs()
}

fn Circle.at_angle(self, angle: F64) -> Position { @center + geometry.direction(angle) * @radius }

// Each of n pieces cuts in by radius * (1 - cos(pi / n)), which is under radius * (pi / n)² / 2.
internal fn Circle.outline(self, sag: F64) -> List<Position> {
  wanted = pi * (@radius / (2.0 * sag)).sqrt()
  pieces = wanted.ceil().to_int_clamped(min_pieces, max_pieces)
  List.filled_by(pieces + 1, piece => @at_angle(tau * F64(piece % pieces) / F64(pieces)))
}

// A place on the ink, and its angle about a circle's center, counting whole turns.
data Bearing { position: Position, angle: F64 }

// The ink has to go all the way around, but for a gap whose middle is near the ink on both sides.
internal fn Circle.is_drawn_by(self, ink: [Point], tolerance: F64) -> Bool {
  // This leaves room for the outline's sag, so that the ink is near that too.
  limit = tolerance * (1.0 - max_sag)
  start = ink.first()?.position() else return false
  var here = Bearing { position: start, angle: (start.y - @center.y).atan2(start.x - @center.x) }
  var lowest = here, highest = here
  for point in ink[1..] {
    // Two points can both be near the circle while the ink between them cuts across it.
    step = Segment { start: here.position, end: point.position() }
    if not (step.distance_to(@center) >= @radius - limit) { return false }

    turn = signed_angle(step.start - @center, step.end - @center)
    here = Bearing { position: step.end, angle: here.angle + turn }
    if here.angle < lowest.angle { lowest = here }
    if here.angle > highest.angle { highest = here }
  }

  gap = tau - (highest.angle - lowest.angle)
  if gap <= 0.0 { return true }
  middle = @at_angle(highest.angle + gap / 2.0)
  [lowest, highest].all(side => (side.position - middle).length() <= limit)
}

// Kåsa's fit, which has a closed form and is accurate when the ink goes most of the way around.
// Returns none if the ink is straight.
pub fn fit(spread: Spread) -> Circle? {
  Spread { middle, xx, xy, yy, skew, .. } = spread
  determinant = xx * yy - xy * xy
  if not (determinant > 0.0) { return none }
  offset = vec2(yy * skew.x - xy * skew.y, xx * skew.y - xy * skew.x) / (2.0 * determinant)
  Circle { center: middle + offset, radius: (offset.length_squared() + xx + yy).sqrt() }
}
