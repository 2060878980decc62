// Tells a corner that the hand meant from a wobble or a tight curve.

import ../geometry { angle_between }
import ../pen { Position }
import ./arc
import ./knots { Knot, arm_end, knots_per_radius }

// A wobble on a curve often looks like a gentler corner than this.
const min_degrees = 65.0

// Small writing turns again before a whole arm ends, so it's judged by shorter arms. Those are
// noisier, so they have to show more of a turn.
const min_degrees_when_small = 90.0

// Curved sides may bend back until whole arms show only this much of the turn. With less, the
// arches that a tremor makes along a curve would have corners between them.
const min_degrees_when_curved = 45.0

// The pen has to turn this far at once, which is most of the gentlest corner's turn. With less, a
// small loop with few samples would get corners.
const min_abrupt_degrees = 52.0

// A corner turns about as far between half-length arms as between whole ones, while a curve turns
// half as far.
const min_sharpness = 0.8

// If half of an arm points further than this from the whole of it, the arm has gone around a loop,
// and its direction means nothing.
const max_curl_degrees = 60.0

// Whether the knot is the point of a sharp corner, judging by the path within `radius` of it.
// Earlier corners have to be pinned already.
pub fn is_corner(knots: [Knot], at: Size, radius: F64) -> Bool {
  require at < knots.size

  if not is_abrupt(knots, at) { return false }

  // This is the knots' spacing. They can't place a corner's point any more finely than that.
  slack = radius / knots_per_radius
  turns_sharply(knots, at, radius, min_degrees, slack)
    or turns_sharply(knots, at, radius / 2.0, min_degrees_when_small, slack)
    or joins_arcs(knots, at, radius, slack)
}

// A corner does most of its turning at one knot, or at two if its point fell between them. From
// further off, a tight curve between straight sides looks just the same.
fn is_abrupt(knots: [Knot], at: Size) -> Bool {
  for (first, last) in [(at, at), (at - 1, at), (at, at + 1)] {
    if not (0 < first <= last < knots.size - 1) { continue }
    arriving = knots[first].position - knots[first - 1].position
    leaving = knots[last + 1].position - knots[last].position
    if angle_between(arriving, leaving) >= min_abrupt_degrees.to_radians() { return true }
  }

  false
}

fn turns_sharply(knots: [Knot], at: Size, arm_length: F64, degrees: F64, slack: F64) -> Bool {
  require at < knots.size

  wide = Bend.of(knots, at, arm_length) else return false
  if wide.turn() < degrees.to_radians() { return false }
  close = Bend.of(knots, at, arm_length / 2.0) else return false
  curl =
    max(angle_between(close.arriving, wide.arriving), angle_between(close.leaving, wide.leaving))
  curl <= max_curl_degrees.to_radians()
    and close.turn() >= min_sharpness * wide.turn()
    and wide.has_apex(knots, at, slack)
}

// Judges a corner between curved sides by their directions where they meet.
fn joins_arcs(knots: [Knot], at: Size, arm_length: F64, slack: F64) -> Bool {
  require at < knots.size

  wide = Bend.of(knots, at, arm_length) else return false
  if wide.turn() < min_degrees_when_curved.to_radians() { return false }
  back = arc.tangent(knots, at, :back, arm_length) else return false
  ahead = arc.tangent(knots, at, :ahead, arm_length) else return false
  close = Bend.of(knots, at, arm_length / 4.0) else return false
  angle_between(-back, ahead) >= min_degrees.to_radians() and close.has_apex(knots, at, slack)
}

// The two arms of a knot: the indexes of their ends, and the pen's direction along each.
data Bend { first: Size, last: Size, arriving: Position, leaving: Position }

// Returns none if an arm is cut too short for its direction to be more than noise.
fn Bend.of(knots: [Knot], at: Size, length: F64) -> Bend? {
  require at < knots.size
  claim if result is some(bend) { bend.first <= at <= bend.last < knots.size }

  first = arm_end(knots, at, :back, length)
  last = arm_end(knots, at, :ahead, length)
  arriving = knots[at].position - knots[first].position
  leaving = knots[last].position - knots[at].position
  if min(arriving.length(), leaving.length()) < length / 2.0 { return none }
  Bend { first, last, arriving: try arriving.normalize(), leaving: try leaving.normalize() }
}

fn Bend.turn(self) -> F64 { angle_between(@arriving, @leaving) }

// Whether the knot is the one that sticks out furthest. Two neighbors can each find that the other
// sticks out a little further, so the slack lets the later one win.
fn Bend.has_apex(self, knots: [Knot], at: Size, slack: F64) -> Bool {
  require @first <= at <= @last < knots.size

  outward = (@arriving - @leaving).normalize_or_zero()
  apex = knots[at].position
  knots[@first..at].all(knot => (knot.position - apex).dot(outward) <= slack)
    and knots[at + 1..=@last].all(knot => (knot.position - apex).dot(outward) <= 0.0)
}
