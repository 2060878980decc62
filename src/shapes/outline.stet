// Checks a stroke against the very points that a caller would keep in its place. They can be a
// little off their shape, since they're rounded, and joined by straight pieces.

import ../geometry { Segment }
import ../pen { Point, Position, Sample }

// Whether every sample, and every point of the ink, is within the tolerance of the outline.
pub fn fits(outline: [Point], samples: [Sample], ink: [Point], tolerance: F64) -> Bool {
  claim result == is_near_all(outline, samples, ink, tolerance)

  var piece: Size = 0
  for sample in samples {
    piece = piece_near(outline, sample.position(), tolerance, guess: piece) else return false
  }

  for point in ink {
    piece = piece_near(outline, point.position(), tolerance, guess: piece) else return false
  }

  true
}

// Finds a piece that's within the tolerance. It searches outward from the guess, since the pen is
// seldom far from where it last was, and on around past either end, since a circle's ends meet.
fn piece_near(outline: [Point], position: Position, tolerance: F64, guess: Size) -> Size? {
  claim (result is not none) == is_near(outline, position, tolerance)

  pieces = outline.size - 1
  start = min(guess, pieces - 1)
  for step in 0..pieces {
    invariant every at in max(start - step, 0)..min(start + step, pieces) {
      not (distance_to_piece(outline, at, position) <= tolerance)
    }

    ahead = if start + step < pieces { start + step } else { start + step - pieces }
    if distance_to_piece(outline, ahead, position) <= tolerance { return ahead }
    back = if step < start { start - step - 1 } else { start - step - 1 + pieces }
    if distance_to_piece(outline, back, position) <= tolerance { return back }
  }

  none
}

fn distance_to_piece(outline: [Point], piece: Size, position: Position) -> F64 {
  require piece < outline.size - 1

  segment = Segment { start: outline[piece].position(), end: outline[piece + 1].position() }
  segment.distance_to(position)
}

pub spec fn is_near_all(outline: [Point], samples: [Sample], ink: [Point], tolerance: F64) -> Bool {
  (every sample in samples { is_near(outline, sample.position(), tolerance) })
    and every point in ink { is_near(outline, point.position(), tolerance) }
}

spec fn is_near(outline: [Point], position: Position, tolerance: F64) -> Bool {
  any at in 0..outline.size - 1 {
    Segment { start: outline[at].position(), end: outline[at + 1].position() }.distance_to(position)
      <= tolerance
  }
}
