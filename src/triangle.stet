import ./pen { Position }
import ./shape { Line }
import ./sides { Side }
import ./tilt
import ./waist { Waist }

pub data Triangle { corners: [Position; 3] }

internal fn Triangle.distance_to(self, position: Position) -> F64 {
  var nearest = F64.infinity()
  for at, start in @corners {
    nearest = min(nearest, Line { start, end: @corners[(at + 1) % 3] }.distance_to(position))
  }

  nearest
}

// The offset from one end of it to the other.
internal fn Triangle.longest_side(self) -> Position {
  [a, b, c] = @corners
  longer(b - a, longer(c - b, a - c))
}

fn longer(one: Position, other: Position) -> Position {
  if one.length() < other.length() { other } else { one }
}

internal fn Triangle.waist(self) -> Waist {
  [a, b, c] = @corners
  base = @longest_side()
  Waist {
    direction: base.perpendicular() / base.length(),
    length: (b - a).cross(c - a).abs() / base.length(),
  }
}

internal fn Triangle.outline(self) -> List<Position> {
  [a, b, c] = @corners
  [a, b, c, a]
}

// Starts from the furthest readings, and moves the sides onto the rest by least squares.
pub fn fit(readings: [Position]) -> Triangle? {
  var triangle = Triangle { corners: try sides.far_corners(readings) }
  for _ in 0..sides.refinements {
    found = try sides.along(triangle.outline(), readings)
    [a, b, c] = found else return none
    triangle.corners = [try crossing(c, a), try crossing(a, b), try crossing(b, c)]
  }

  triangle
}

// Returns none if the sides are parallel.
fn crossing(one: Side, other: Side) -> Position? {
  way = tilt.direction(tilt.half_angle(one.stretch))
  other_way = tilt.direction(tilt.half_angle(other.stretch))
  distance = (other.middle - one.middle).cross(other_way) / way.cross(other_way)
  if distance.is_finite() { one.middle + way * distance } else { none }
}
