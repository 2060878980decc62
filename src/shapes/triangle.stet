import ../geometry { Segment, no_longer_than }
import ../pen { Point, Position }
import ./ends
import ./readings { Piece }
import ./sides { Side }
import ./tilt

// Moving a corner may shift its sides by this part of the tolerance. With more, a corner that was
// cut off could pass for one that's drawn.
const max_side_shift = 0.5

pub data Triangle { corners: [Position; 3] }

internal fn Triangle.distance_to(self, position: Position) -> F64 {
  var nearest = F64.infinity()
  for at, start in @corners {
    nearest = min(nearest, Segment { start, end: @corners[(at + 1) % 3] }.distance_to(position))
  }

  nearest
}

internal fn Triangle.longest_side(self) -> F64 {
  [a, b, c] = @corners
  max((b - a).length(), max((c - b).length(), (a - c).length()))
}

internal fn Triangle.least_height(self) -> F64 {
  [a, b, c] = @corners
  (b - a).cross(c - a).abs() / @longest_side()
}

internal fn Triangle.outline(self) -> List<Position> {
  [a, b, c] = @corners
  [a, b, c, a]
}

// Starts from the furthest pieces, and moves the sides onto the rest by least squares.
pub fn fit(pieces: [Piece]) -> Triangle? {
  var triangle = Triangle { corners: try sides.far_corners(pieces) }
  for _ in 0..sides.refinements {
    found = try sides.along(triangle.outline(), pieces)
    [a, b, c] = found else return none
    triangle.corners = [try crossing(c, a), try crossing(a, b), try crossing(b, c)]
  }

  triangle
}

// Returns none if the sides are parallel.
fn crossing(one: Side, other: Side) -> Position? {
  way = geometry.direction(tilt.half_angle(one.stretch))
  other_way = geometry.direction(tilt.half_angle(other.stretch))
  distance = (other.middle - one.middle).cross(other_way) / way.cross(other_way)
  if distance.is_finite() { one.middle + way * distance } else { none }
}

internal fn Triangle.with_ends_near(self, ink: [Point], tolerance: F64) -> Triangle {
  var corners = @corners
  for at, corner in @corners {
    from_next = (corner - @corners[(at + 1) % 3]).normalize_or_zero()
    from_previous = (corner - @corners[(at + 2) % 3]).normalize_or_zero()
    outward = (from_next + from_previous).normalize_or_zero()
    wanted = outward * ends.correction(corner, outward, ink, tolerance)
    limit = max_side_shift * tolerance / outward.cross(from_next).abs()
    corners[at] += no_longer_than(wanted, limit)
  }

  Triangle { corners }
}
