// Measures the ink along its length, so that a slow part counts no more than a fast one.

import random
import ../pen { Point, Position }

// Taking a fixed number keeps the cost of a fit the same for a longer stroke.
const reading_count = 512

// A figure that's thinner than this, for its length, needs more pieces to show its short sides.
const min_stoutness = 1.0 / 8.0

// The length of the step to each point, leaving out any small doubling back. A step only
// counts for how much further it gets from an anchor, which moves up once the ink has left it.
pub fn step_lengths(ink: [Point], still_radius: F64) -> List<F64> {
  claim result.size == ink.size

  var anchor = ink.first()?.position() else return []
  var steps = List.filled(ink.size, 0.0), furthest = 0.0
  for at in 1..ink.size {
    distance = (ink[at].position() - anchor).length()
    if distance <= furthest { continue }
    steps[at] = distance - furthest
    furthest = distance
    if distance > still_radius {
      anchor = ink[at].position()
      furthest = 0.0
    }
  }

  steps
}

// Cuts the ink into parts of equal length, and returns a place from each. Evenly spaced ones could
// all fall on one spot of a figure that's drawn many times over, so they're scattered, in the same
// way on every call.
pub fn along(ink: [Point], steps: [F64]) -> List<Position> {
  require steps.size == ink.size

  var total = 0.0
  for step in steps { total += step }
  part = total / F64(reading_count)

  var readings = List<Position>(), rng = random.new(0)
  var done = 0.0, next = part * rng.float()
  for at in 1..ink.size {
    while readings.size < reading_count and next < done + steps[at] {
      readings.push(ink[at - 1].position().mix(ink[at].position(), (next - done) / steps[at]))
      next = part * (F64(readings.size) + rng.float())
    }

    done += steps[at]
  }

  readings
}

// A straight piece of the ink, and the length of ink that it stands for.
pub data Piece { start: Position, end: Position, weight: F64 }

pub fn Piece.middle(self) -> Position { @start.mix(@end, 0.5) }

// Picks scattered pieces, enough for every side of a polygon to get some. The stoutness is about
// the figure's width over its length, and at 0 every piece that counts is picked.
pub fn pieces(ink: [Point], steps: [F64], stoutness: F64) -> List<Piece> {
  require steps.size == ink.size

  part = steps.sum() / F64(reading_count) * min(stoutness / min_stoutness, 1.0)
  var picked = List<Piece>(), rng = random.new(0), weight = 0.0, gap = 0.0
  for at in 1..ink.size {
    weight += steps[at]
    if weight > gap {
      picked.push(Piece { start: ink[at - 1].position(), end: ink[at].position(), weight })
      weight = 0.0
      gap = 2.0 * part * rng.float()
    }
  }

  picked
}
