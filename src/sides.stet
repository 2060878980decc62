// Finds the straight sides of a figure, from readings along its ink.

import vectors { vec2 }
import ./pen { Position }
import ./shape { Line }

// How many times a polygon's sides are moved to the readings that are nearest to them.
pub const refinements = 4

// Three of a polygon's corners, roughly. The furthest place from a point or a line is always one.
pub fn far_corners(readings: [Position]) -> [Position; 3]? {
  start = try readings.first()
  first = try readings.max_by(reading => (reading - start).length_squared())
  second = try readings.max_by(reading => (reading - first).length_squared())
  third = try readings.max_by(reading => (reading - first).cross(second - first).abs())
  [first, second, third]
}

// The readings that belong to one side.
pub data Side {
  count: F64 = 0.0,
  middle: Position = Position.zero(),
  // The sum of their offsets from the middle, each squared as a complex number. That doubles its
  // angle, so opposite offsets add up, and those at right angles cancel. The line that fits best
  // has half of this angle.
  stretch: Position = Position.zero(),
}

fn Side.add(edit self, reading: Position) {
  offset = reading - @middle
  squared = vec2(offset.x * offset.x - offset.y * offset.y, 2.0 * offset.x * offset.y)
  @stretch += squared * (@count / (@count + 1.0))
  @count += 1.0
  @middle += offset / @count
}

// Gives each reading to the nearest side of the outline. Returns none if a side gets no reading.
pub fn along(outline: [Position], readings: [Position]) -> List<Side>? {
  var edges = List<Line>()
  for at in 1..outline.size {
    edges.push(Line { start: outline[at - 1], end: outline[at] })
  }

  var sides = List.filled(edges.size, Side {})
  for reading in readings {
    nearest = try edges.find_min_by(edge => edge.distance_to(reading))
    sides[nearest].add(reading)
  }

  if sides.any(side => side.count == 0.0) { return none }
  sides
}
