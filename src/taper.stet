// Tapers the tracer's ink as it comes. It holds back each point that later ink could still change.

import ./options { Options }
import ./pen { Point }
import ./profile { Profile }
import ./station { Station }

pub type Taper {
  // Every point that the tracer has settled, at its untapered width.
  pub readonly ink: List<Point> = [],
  // The points before this index have been tapered for good.
  released: Size = 0,
}
  claim @released <= @ink.size

pub fn Taper.new() -> Taper { Taper {} }

// Takes the tracer's newly settled points, and adds to `settled` those whose taper is now known.
pub fn Taper.follow(edit self, points: [Point], options: Options, edit settled: List<Point>) {
  @ink.extend(points)
  if options.taper is none {
    settled.extend(points)
    @released = @ink.size
  }
}

// The points that are still held back and then `rest`, tapered as if the ink ended there.
pub fn Taper.remainder(self, rest: [Point], options: Options) -> List<Point> {
  held = @ink[@released..] + rest
  taper = options.taper else return held

  var stations = List<Station>()
  for point in held { stations.push(Station.after(stations.last(), point)) }
  end = stations.last() else return []
  ending = Profile.ending_at(end, taper, options.min_width)

  var points = List<Point>()
  for at, station in stations { ending.draw_to(station, stations.get(at - 1), edit points) }
  points
}
