import vectors { vec2 }
import ../geometry
import ../pen { Position }
import ./readings { Piece }
import ./sides
import ./tilt

// The width lies along the angle. That's in radians, from the x axis toward the y axis, and in an
// offer it's over -45° and up to 45°.
pub data Rectangle { center: Position, width: F64, height: F64, angle: F64 }

internal fn Rectangle.distance_to(self, position: Position) -> F64 {
  beyond =
    (position - @center).rotate(geometry.direction(-@angle)).abs() - vec2(@width, @height) / 2.0
  if beyond.x > 0.0 and beyond.y > 0.0 { beyond.length() } else { max(beyond.x, beyond.y).abs() }
}

internal fn Rectangle.outline(self) -> List<Position> {
  axis = geometry.direction(@angle)
  [(-0.5, -0.5), (0.5, -0.5), (0.5, 0.5), (-0.5, 0.5), (-0.5, -0.5)].map(
    ((x, y)) => @center + vec2(x * @width, y * @height).rotate(axis)
  )
}

// Starts from a box around the pieces, and moves its sides onto them by least squares.
pub fn fit(pieces: [Piece]) -> Rectangle? {
  // One of these directions is a diagonal, and gives a larger box.
  [a, b, c] = try sides.far_corners(pieces)
  boxes = [b - a, c - b, a - c].map(way => box_around(pieces, way.y.atan2(way.x)))
  var rectangle = try boxes.min_by(box => box.width * box.height)
  for _ in 0..sides.refinements { rectangle = try rectangle.refined(pieces) }
  rectangle
}

fn box_around(pieces: [Piece], angle: F64) -> Rectangle {
  back = geometry.direction(-angle)
  var low = vec2(F64.infinity(), F64.infinity()), high = -low
  for piece in pieces {
    low = low.min(piece.end.rotate(back))
    high = high.max(piece.end.rotate(back))
  }

  center = low.mix(high, 0.5).rotate(geometry.direction(angle))
  Rectangle { center, width: high.x - low.x, height: high.y - low.y, angle }
}

fn Rectangle.refined(self, pieces: [Piece]) -> Rectangle? {
  found = try sides.along(@outline(), pieces)
  [top, right, bottom, left] = found else return none
  top_angle = tilt.half_angle(top.stretch + bottom.stretch - left.stretch - right.stretch)
  along = geometry.direction(top_angle)
  across = along.perpendicular()
  center = @center
    + along * (left.middle.mix(right.middle, 0.5) - @center).dot(along)
    + across * (top.middle.mix(bottom.middle, 0.5) - @center).dot(across)

  spans = vec2((right.middle - left.middle).dot(along), (bottom.middle - top.middle).dot(across))
  (size, angle) = tilt.reduced(spans.abs(), top_angle)
  Rectangle { center, width: size.x, height: size.y, angle }
}
