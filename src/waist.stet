import ./pen { Position, Sample }
import ./tilt

// The way across a shape where it's narrowest, and the distance.
pub data Waist { direction: Position, length: F64 }

pub fn Waist.of_box(width: F64, height: F64, angle: F64) -> Waist {
  axis = tilt.direction(angle)
  direction = if width < height { axis } else { axis.perpendicular() }
  Waist { direction, length: min(width, height) }
}

// The samples have to be that wide too, since the shape that's nearest a blot can be the wider.
pub fn Waist.is_over(self, limit: F64, samples: [Sample]) -> Bool {
  if not (@length > limit) { return false }
  var low = F64.infinity(), high = -F64.infinity()
  for sample in samples {
    low = min(low, sample.position().dot(@direction))
    high = max(high, sample.position().dot(@direction))
  }

  high - low > limit
}
