// The shape of a taper: how ink of a known length thins toward its ends.

import ../pen { Point, point_at }
import ./station { Station }
import ./taper_proofs { is_thinned }

// These two are parts of the reach, and bound how far from it a point can be put by rounding alone.
// The first allows for adding up the distance. The second keeps a thin point from standing in for a
// full one, where the coordinates are too coarse for the taper.
const min_slack = 1e-9
const max_slack = 1e-3

pub type Profile { end: Station, pub readonly reach: F64, min_width: F64 }

pub fn Profile.ending_at(end: Station, taper: F64, min_width: F64) -> Profile {
  Profile { end, reach: min(taper, end.distance_from_start() / 2.0), min_width }
}

// A point of the untapered ink, and its distance from one of the ends.
data Measured { point: Point, distance: F64 }

fn from_start(station: Station) -> Measured {
  Measured { point: station.point, distance: station.distance_from_start() }
}

fn Profile.from_end(self, station: Station) -> Measured {
  Measured { point: station.point, distance: station.distance_to(@end) }
}

// Adds the station's point to `points` at its tapered width, after any that are needed on the way.
pub fn Profile.draw_to(self, to: Station, previous: Station?, edit points: List<Point>) {
  claim points.size > old points.size and identical(points[..old points.size], old points)
  claim is_thinned(points[points.size - 1], to.point, @min_width)
  claim if previous is none { points.size == old points.size + 1 }

  if previous is some(from) { @mark_reaches(from, to, edit points) }
  points.push(@thinned(to.point, min(from_start(to).distance, @from_end(to).distance)))
}

fn Profile.thinned(self, point: Point, distance: F64) -> Point {
  if distance >= @reach { return point }
  width = @min_width + (point.width - @min_width) * distance / @reach

  // Rounding could take the sum just past the point's own width.
  Point { ..point, width: width.clamp(@min_width, point.width) }
}

// Adds a point wherever the reach from an end falls between these two neighbors.
fn Profile.mark_reaches(self, from: Station, to: Station, edit points: List<Point>) {
  if @point_between(from_start(from), from_start(to)) is some(point) {
    points.push(point)

    // In a short stroke, the same point is at the reach from both ends.
    if @is_at_reach(Measured { point, distance: @end.distance_from_start() - @reach }) { return }
  }

  if @point_between(@from_end(to), @from_end(from)) is some(point) { points.push(point) }
}

// The point at the reach, if that's between the two and neither is there already.
fn Profile.point_between(self, near: Measured, far: Measured) -> Point? {
  if not (near.distance < @reach < far.distance) or @is_at_reach(near) or @is_at_reach(far) {
    return none
  }

  fraction = (@reach - near.distance) / (far.distance - near.distance)
  place = near.point.position().mix(far.point.position(), fraction)
  width = near.point.width + (far.point.width - near.point.width) * fraction
  point_at(place, width)
}

fn Profile.is_at_reach(self, measured: Measured) -> Bool {
  rounding = 4.0 * F64.epsilon() * measured.point.position().max_abs_component()
  (measured.distance - @reach).abs() <= rounding.clamp(min_slack * @reach, max_slack * @reach)
}
