// The statistics that a line, a circle and an ellipse are fitted from.

import vectors { vec2 }
import ../geometry
import ../pauses/steadying { Steadied }
import ../pen { Position }
import ./tilt

// The steadied ink's means: of its position, its width, and products of the offsets from that
// position. Each point counts for the length of ink around it, so a slow part counts no more than a
// fast one.
pub data Spread {
  middle: Position,
  width: F64,
  xx: F64 = 0.0,
  xy: F64 = 0.0,
  yy: F64 = 0.0,
  // The mean of each offset times its squared length.
  skew: Position = Position.zero(),
}

// Returns none if the ink has no length.
pub fn Spread.of(steadied: Steadied) -> Spread? {
  Steadied { points, steps } = steadied
  origin = (try points.first()).position()
  lengths = lengths_around(steps)
  var total = 0.0, offsets = Position.zero(), widths = 0.0
  for at, point in points {
    length = lengths[at]
    total += length
    offsets += (point.position() - origin) * length
    widths += point.width * length
  }

  if total == 0.0 { return none }
  var spread = Spread { middle: origin + offsets / total, width: widths / total }
  for at, point in points {
    share = lengths[at] / total
    offset = point.position() - spread.middle
    spread.xx += share * offset.x * offset.x
    spread.xy += share * offset.x * offset.y
    spread.yy += share * offset.y * offset.y
    spread.skew += offset * (share * offset.length_squared())
  }

  spread
}

// Half of the step to each point, and half of the step from it.
fn lengths_around(steps: [F64]) -> List<F64> {
  claim result.size == steps.size

  var lengths = steps.map(step => step / 2.0)
  for at in 1..steps.size { lengths[at - 1] += steps[at] / 2.0 }
  lengths
}

// The direction in which the ink spreads most.
pub fn Spread.axis(self) -> Position {
  geometry.direction(tilt.half_angle(vec2(@xx - @yy, 2.0 * @xy)))
}

// For a thin figure, this is about its width over its length.
pub fn Spread.stoutness(self) -> F64 { (@xx * @yy - @xy * @xy).abs().sqrt() / (@xx + @yy) }
