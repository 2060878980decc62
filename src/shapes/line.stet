import ../geometry { Segment }
import ../pauses/steadying { Steadied }
import ../pen { Point, Position }
import ./ends
import ./spread { Spread }

pub data Line { start: Position, end: Position }

internal fn Line.distance_to(self, position: Position) -> F64 {
  Segment { start: @start, end: @end }.distance_to(position)
}

// Whether the points go from one end to the other. Any that double back are scratching something
// out, and aren't meant as a line.
internal fn Line.is_drawn_by(self, points: [Point], tolerance: F64) -> Bool {
  [first, .., last] = points else return false
  direction = (@end - @start).normalize() else return false
  var furthest = 0.0
  for point in points {
    progress = (point.position() - @start).dot(direction)
    if progress < furthest - tolerance { return false }
    furthest = max(furthest, progress)
  }

  (first.position() - @start).length() <= tolerance
    and (last.position() - @end).length() <= tolerance
}

// The line along the spread's axis, cut off level with the steadied ink's two ends.
pub fn fit(steadied: Steadied, spread: Spread) -> Line? {
  [first, .., last] = steadied.points else return none
  middle = spread.middle
  axis = spread.axis()
  Line {
    start: middle + axis * (first.position() - middle).dot(axis),
    end: middle + axis * (last.position() - middle).dot(axis),
  }
}

internal fn Line.with_ends_near(self, ink: [Point], tolerance: F64) -> Line {
  way = (@end - @start).normalize_or_zero()
  Line {
    start: @start - way * ends.correction(@start, -way, ink, tolerance),
    end: @end + way * ends.correction(@end, way, ink, tolerance),
  }
}
