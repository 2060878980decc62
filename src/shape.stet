// The simple shapes, and the test of whether one may stand for a stroke.

import ./pen { Point, Position, Sample }

pub data Line { start: Position, end: Position }

pub type Shape = line(Line)

// The distance to the nearest place on the shape's outline.
pub fn Shape.distance_to(self, position: Position) -> F64 {
  match self {
    :line(line) => line.distance_to(position)
  }
}

// The distance across the shape, where it's widest.
pub fn Shape.extent(self) -> F64 {
  match self {
    :line(line) => (line.end - line.start).length()
  }
}

// Whether all that was drawn is near the shape, and all of the shape was drawn.
pub fn Shape.fits(self, samples: [Sample], ink: [Point], tolerance: F64) -> Bool {
  samples.all(sample => @distance_to(sample.position()) <= tolerance)
    and ink.all(point => @distance_to(point.position()) <= tolerance)
    and @is_traced_by(ink, tolerance)
}

// Given that every point of the ink is near the shape, whether it covers the shape as well.
fn Shape.is_traced_by(self, ink: [Point], tolerance: F64) -> Bool {
  match self {
    :line(line) => line.is_traced_by(ink, tolerance)
  }
}

// Places along the outline, to be joined by straight lines.
pub fn Shape.outline(self) -> List<Position> {
  match self {
    :line(line) => [line.start, line.end]
  }
}

fn Line.distance_to(self, position: Position) -> F64 {
  span = @end - @start
  offset = position - @start
  if offset.dot(span) <= 0.0 { return offset.length() }
  if offset.dot(span) >= span.length_squared() { return (position - @end).length() }
  offset.cross(span).abs() / span.length()
}

// Ink that doubles back is scratching something out, and isn't meant as a line.
fn Line.is_traced_by(self, ink: [Point], tolerance: F64) -> Bool {
  [first, .., last] = ink else return false
  direction = (@end - @start).normalize() else return false
  var furthest = 0.0
  for point in ink {
    progress = (point.position() - @start).dot(direction)
    if progress < furthest - tolerance { return false }
    furthest = max(furthest, progress)
  }

  (first.position() - @start).length() <= tolerance
    and (last.position() - @end).length() <= tolerance
}
