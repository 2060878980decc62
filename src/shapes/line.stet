import ../geometry { Segment }
import ../pen { Point, Position }
import ./ends
import ./spread { Spread }

pub data Line { start: Position, end: Position }

internal fn Line.distance_to(self, position: Position) -> F64 {
  Segment { start: @start, end: @end }.distance_to(position)
}

// Ink that doubles back is scratching something out, and isn't meant as a line.
internal fn Line.is_drawn_by(self, ink: [Point], tolerance: F64) -> Bool {
  [first, .., last] = ink else return false
  direction = (@end - @start).normalize() else return false
  var furthest = 0.0
  for point in ink {
    progress = (point.position() - @start).dot(direction)
    if progress < furthest - tolerance { return false }
    furthest = max(furthest, progress)
  }

  (first.position() - @start).length() <= tolerance
    and (last.position() - @end).length() <= tolerance
}

// The line along the spread's axis, cut off level with the ink's two ends.
pub fn fit(ink: [Point], spread: Spread) -> Line? {
  [first, .., last] = ink else return none
  middle = spread.middle
  axis = spread.axis()
  Line {
    start: middle + axis * (first.position() - middle).dot(axis),
    end: middle + axis * (last.position() - middle).dot(axis),
  }
}

internal fn Line.with_ends_near(self, ink: [Point], tolerance: F64) -> Line {
  way = (@end - @start).normalize_or_zero()
  Line {
    start: @start - way * ends.correction(@start, -way, ink, tolerance),
    end: @end + way * ends.correction(@end, way, ink, tolerance),
  }
}
