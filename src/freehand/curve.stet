// Joins smoothed knots with cubic curves, so that a fast stroke with few samples doesn't look like
// a polygon.

import ../options { Options }
import ../pen { Position, point_at }
import ./knots { Knot }
import ./trace { Trace }

// These two are parts of the smoothing radius. A handle sticks out no further than the first from
// the straight line between two knots, and a curve is cut into pieces that are flat to within the
// second.
const max_bulge = 1.0 / 3.0
const flatness = 0.01

// This is enough for two handles at their limit. Only rounding, in a huge leap, could ask for more.
const max_pieces = (2.0 * max_bulge / flatness).sqrt().ceil().to_int_clamped()

// A handle is the offset from a knot to the control point that follows it. The control point
// before it is as far the other way. A pinned knot's handle is zero, which lets the ink turn there.
data Joint { knot: Knot, handle: Position }

pub type Curve {
  // The ink has been drawn up to here.
  drawn: Joint? = none,
  // The knot after that, whose direction isn't known until the next one comes.
  waiting: Knot? = none,
}

pub fn Curve.new() -> Curve { Curve {} }

pub spec fn Curve.is_blank(self) -> Bool { @drawn is none }

// Takes the next knot, and adds to `ink` as much of the curve as is now known. The first and
// last knots of a stroke have to be pinned.
pub fn Curve.extend(edit self, knot: Knot, options: Options, edit ink: Trace) {
  if @waiting.take() is some(middle) and @drawn is some(before) {
    handle = handle_between(before.knot, middle, knot, max_bulge * options.smoothing)
    @draw_to(Joint { knot: middle, handle }, options, edit ink)
  }

  if knot.is_pinned {
    @draw_to(Joint { knot, handle: Position.zero() }, options, edit ink)
  } else {
    @waiting = knot
  }
}

// The shorter side sets the length, or a long leap would throw a short step into a loop.
fn handle_between(before: Knot, knot: Knot, after: Knot, bulge_limit: F64) -> Position {
  arriving = (knot.position - before.position).normalize_or_zero()
  leaving = (after.position - knot.position).normalize_or_zero()
  length = min(knot.distance_to(before), knot.distance_to(after)) / 3.0
  handle = (arriving + leaving).normalize_or_zero() * length
  bulge = handle.cross(leaving).abs()
  if bulge > bulge_limit { handle * (bulge_limit / bulge) } else { handle }
}

fn Curve.draw_to(edit self, to: Joint, options: Options, edit ink: Trace) {
  if @drawn is some(from) {
    chord = to.knot.position - from.knot.position
    direction = chord.normalize_or_zero()
    bulge = from.handle.cross(direction).abs() + to.handle.cross(direction).abs()
    pieces = (bulge / (flatness * options.smoothing)).sqrt().ceil().to_int_clamped(1, max_pieces)

    for piece in 1..pieces {
      t = F64(piece) / F64(pieces)
      u = 1.0 - t
      offset = (from.handle * u + (chord - to.handle) * t) * (3.0 * u * t) + chord * (t * t * t)
      pressure = from.knot.pressure * u + to.knot.pressure * t
      ink.push(point_at(from.knot.position + offset, options.width_at(pressure)), to.knot.source)
    }
  }

  ink.push(point_at(to.knot.position, options.width_at(to.knot.pressure)), to.knot.source)
  @drawn = to
}
