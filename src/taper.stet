// Tapers the tracer's ink as it comes. It holds back each point that later ink could still change.

import ./options { Options }
import ./pen { Point }
import ./profile { Profile }
import ./station { Station }

pub type Taper {
  // Every point that the tracer has settled, at its untapered width.
  pub readonly ink: List<Point> = [],
  // The points before this index have been tapered for good.
  released: Size = 0,
  // The last of those, and the last point of all. They're only measured if there's a taper.
  last_released: Station? = none,
  end: Station? = none,
}
  claim @released <= @ink.size

pub fn Taper.new() -> Taper { Taper {} }

// Takes the tracer's next settled point, and adds to `settled` any whose taper is now known.
pub fn Taper.extend(edit self, point: Point, options: Options, edit settled: List<Point>) {
  @ink.push(point)
  length = options.taper else {
    settled.push(point)
    @released += 1
    return
  }

  // The tracer's provisional ink can shrink, so only this much is sure to be in the stroke.
  end = Station.after(@end, point)
  @end = end
  shortest = Profile.ending_at(end, length, options.min_width)
  if shortest.reach < length { return }

  while @released < @ink.size {
    next = Station.after(@last_released, @ink[@released])
    if next.distance_to(end) < length { break }
    shortest.draw_to(next, @last_released, edit settled)
    @last_released = next
    @released += 1
  }
}

// The points that are still held back and then `rest`, tapered as if the ink ended there.
pub fn Taper.remainder(self, rest: [Point], options: Options) -> List<Point> {
  held = @ink[@released..] + rest
  length = options.taper else return held

  var stations = List<Station>()
  for point in held {
    stations.push(Station.after(stations.last() else @last_released, point))
  }

  end = stations.last() else return []
  whole = Profile.ending_at(end, length, options.min_width)

  var points = List<Point>()
  for at, next in stations {
    whole.draw_to(next, stations.get(at - 1) else @last_released, edit points)
  }

  points
}
