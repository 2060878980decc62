// The pen's path as a chain of knots. A knot is a sample that's far enough from the latest knots to
// say something new.

import ../pen { Position }
import ./disk { Disk }
import ./trailer { Trailer }

// A straight path has at most this many knots to a smoothing radius.
pub const knots_per_radius = 12.0

// These two are parts of the smoothing radius. A sample says nothing new if it's within the first
// of a knot, and every sample stays within the second of the knot that stands for it.
const knot_spacing = 1.0 / knots_per_radius
pub const max_miss = 1.0 / 3.0

// An arm gives up after this many knots, so that a pen that trembles on one spot costs a bounded
// amount of work for each sample.
pub const max_arm_knots = 64

pub data Knot {
  position: Position,
  pressure: F64,
  time: Duration,
  // The index of the first sample that the knot stands for.
  source: Size,
  // The length of the path from the start of the stroke.
  along: F64,
  trailer: Trailer,
  // The ink passes exactly through a pinned knot, and isn't smoothed across it.
  is_pinned: Bool,
  // Holds every sample that the knot stands for.
  cover: Disk,
}

pub table Way | step: Int {
  back        | -1
  ahead       | 1
}

pub fn Knot.distance_to(self, other: Knot) -> F64 { (other.position - @position).length() }

// How far the pen got between two knots. The path's length would count a tremor, and the straight
// distance alone would shrink again as the pen came around a loop.
pub fn Knot.progress_to(self, other: Knot) -> F64 {
  max(@distance_to(other), (other.trailer.traveled - @trailer.traveled).abs())
}

// Whether the last knot can stand for a sample at this position too. A jittery pen hops among the
// knots around it, and if each hop made another, a slow stroke's arms would get nowhere. So the
// sample may be near any knot that was made since the pen came near.
pub fn can_merge(knots: [Knot], position: Position, radius: F64) -> Bool {
  last = knots.last() else return false
  limit = max_miss * radius
  for knot in reverse knots.last_items(max_arm_knots) {
    distance = (position - knot.position).length()
    if distance > limit { break }
    if distance < knot_spacing * radius {
      return last.cover.grown_to(position).furthest_from(last.position) <= limit
    }
  }

  false
}

// An arm is the path on one side of a knot, out to a given straight distance. This returns the
// index of its far end, which is nearer if it meets a pin or runs out of knots.
pub fn arm_end(knots: [Knot], from: Size, way: Way, length: F64) -> Size {
  require from < knots.size
  claim result < knots.size
  claim if way is :back { result <= from } else { result >= from }

  start = knots[from].position
  walk_until(knots, from, way, knot => (knot.position - start).length_squared() >= length * length)
}

// The index of the first knot that's far enough, or of a nearer one where an arm has to end.
pub fn walk_until(knots: [Knot], from: Size, way: Way, is_far: pure fn(Knot) -> Bool) -> Size {
  require from < knots.size
  claim result < knots.size
  claim if way is :back { result <= from } else { result >= from }

  var end: Size = from
  for _ in 0..max_arm_knots {
    next = end + way.step
    if not (0 <= next < knots.size) { break }
    end = next
    if knots[end].is_pinned or is_far(knots[end]) { break }
  }

  end
}
