// Measures how far the pen has gone, by towing a point behind it on a slack rope. A tremor mostly
// just takes up the slack, while a loop pulls the trailer all the way around.

import ../pen { Position }

// This is a part of the smoothing radius. With a longer rope the trailer stalls in small writing,
// and with a shorter one it follows more of a tremor.
const rope = 1.0 / 8.0

pub data Trailer { position: Position, traveled: F64 = 0.0 }

pub fn Trailer.towed_to(self, pen: Position, radius: F64) -> Trailer {
  offset = pen - @position
  pull = max(offset.length() - rope * radius, 0.0)
  Trailer { position: @position + offset.normalize_or_zero() * pull, traveled: @traveled + pull }
}
