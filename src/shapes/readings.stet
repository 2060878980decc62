// Picks places and pieces along the steadied ink, so that a slow part counts no more than a fast
// one.

import random
import ../pauses/steadying { Steadied }
import ../pen { Position }

// Taking a fixed number keeps the cost of a fit the same for a longer stroke.
const reading_count = 512

// A figure that's thinner than this, for its length, needs more pieces to show its short sides.
const min_stoutness = 1.0 / 8.0

// Cuts the ink into parts of equal length, and returns a place from each. Evenly spaced ones could
// all fall on one spot of a figure that's drawn many times over, so they're scattered, in the same
// way on every call.
pub fn along(steadied: Steadied) -> List<Position> {
  Steadied { points, steps } = steadied
  var total = 0.0
  for step in steps { total += step }
  part = total / F64(reading_count)

  var readings = List<Position>(), rng = random.new(0)
  var done = 0.0, next = part * rng.float()
  for at in 1..points.size {
    while readings.size < reading_count and next < done + steps[at] {
      readings.push(points[at - 1].position().mix(points[at].position(), (next - done) / steps[at]))
      next = part * (F64(readings.size) + rng.float())
    }

    done += steps[at]
  }

  readings
}

// A straight piece of the ink, and the length of ink that it stands for.
pub data Piece { start: Position, end: Position, weight: F64 }

pub fn Piece.middle(self) -> Position { @start.mix(@end, 0.5) }

// Picks scattered pieces, enough for every side of a polygon to get some. The stoutness is about
// the figure's width over its length, and at 0 every piece that counts is picked.
pub fn pieces(steadied: Steadied, stoutness: F64) -> List<Piece> {
  Steadied { points, steps } = steadied
  part = steps.sum() / F64(reading_count) * min(stoutness / min_stoutness, 1.0)
  var picked = List<Piece>(), rng = random.new(0), weight = 0.0, gap = 0.0
  for at in 1..points.size {
    weight += steps[at]
    if weight > gap {
      picked.push(Piece { start: points[at - 1].position(), end: points[at].position(), weight })
      weight = 0.0
      gap = 2.0 * part * rng.float()
    }
  }

  picked
}
