// Tapers the tracer's ink as it comes. It holds back each point that later ink could still change.

import ../options { Options }
import ../pen { Point }
import ./profile { Profile }
import ./station { Station }
import ./taper_proofs { end_alike, keeps_all, start_alike }

pub type Taper {
  // Every point that the tracer has settled, at its untapered width.
  pub readonly ink: List<Point> = [],
  // The points before this index have been tapered for good.
  released: Size = 0,
  // The last of those, and the last point of all. They're only measured if there's a taper.
  last_released: Station? = none,
  end: Station? = none,
}
  claim @released <= @ink.size
  claim if @released == 0 { @last_released is none }

pub fn Taper.new() -> Taper { Taper {} }

// Takes the tracer's newly settled points, and adds to `settled` any whose taper is now known.
pub fn Taper.follow(edit self, points: [Point], options: Options, edit settled: List<Point>) {
  proved require @agrees_with(settled, options), @is_replayable(settled, options)
  claim @agrees_with(settled, options) and @is_replayable(settled, options)
  claim identical(@ink, old @ink + points)

  for point in points { @extend(point, options, edit settled) }
}

fn Taper.extend(edit self, point: Point, options: Options, edit settled: List<Point>) {
  spec agreed = (old self).agrees_with(old settled, options)

  claim if agreed { @agrees_with(settled, options) }
  claim identical(@ink, old @ink + [point])

  @ink.push(point)
  length = options.taper else {
    settled.push(point)
    @released += 1
    return
  }

  // The tracer's provisional ink can shrink, so only this much is sure to be in the stroke.
  end = Station.after(@end, point)
  @end = end
  shortest = Profile.ending_at(end, length, options.min_width)
  if shortest.reach < length { return }

  while @released < @ink.size {
    invariant if agreed { @agrees_with(settled, options) }

    next = Station.after(@last_released, @ink[@released])
    if next.distance_to(end) < length { break }
    shortest.draw_to(next, @last_released, edit settled)
    @last_released = next
    @released += 1
  }
}

// The points that are still held back and then the tracer's provisional ones, tapered as if the ink
// ended there.
pub fn Taper.remainder(self, provisional: [Point], options: Options) -> List<Point> {
  claim @leaves(result, provisional, options)

  held = @ink[@released..] + provisional
  proof taper_proofs.keeps_itself(held, options.min_width)
  length = options.taper else return held

  var stations = List<Station>()
  for at, point in held {
    invariant stations.size == at
      and every done in 0..at { identical(stations[done].point, held[done]) }

    stations.push(Station.after(stations.last() else @last_released, point))
  }

  end = stations.last() else return []
  whole = Profile.ending_at(end, length, options.min_width)

  var points = List<Point>()
  for at, next in stations {
    invariant keeps_all(points, held[..at], options.min_width)

    whole.draw_to(next, stations.get(at - 1) else @last_released, edit points)
  }

  points
}

// The rest of this file is only for proofs.

// Whether the settled points stand for just the ink that has been released.
pub spec fn Taper.agrees_with(self, settled: [Point], options: Options) -> Bool {
  @released <= @ink.size
    and keeps_all(settled, @ink[..@released], options.min_width)
    and start_alike(settled, @ink[..@released])
    and (options.taper is not none or (@released == @ink.size and identical(settled, @ink)))
}

// The settled points and the remainder together stand for all of the ink.
pub proof fn completes(
  taper: Taper,
  settled: [Point],
  provisional: [Point],
  tail: [Point],
  options: Options,
) {
  require taper.agrees_with(settled, options), taper.leaves(tail, provisional, options)
  claim keeps_all(settled + tail, taper.ink + provisional, options.min_width)
  claim start_alike(settled + tail, taper.ink + provisional)
  claim if options.taper is none { identical(settled + tail, taper.ink + provisional) }

  done = taper.ink[..taper.released]
  held = taper.ink[taper.released..] + provisional
  taper_proofs.keeps_both(settled, done, tail, held, options.min_width)
}

// Whether the tail stands for the ink that's held back, and then the provisional points.
pub spec fn Taper.leaves(self, tail: [Point], provisional: [Point], options: Options) -> Bool {
  if @released > @ink.size { return false }
  held = @ink[@released..] + provisional
  keeps_all(tail, held, options.min_width)
    and end_alike(tail, held)
    and (@released > 0 or start_alike(tail, held))
    and (options.taper is not none or identical(tail, held))
}

// Whether this taper and its settled points depend only on the options and the ink.
pub spec fn Taper.is_replayable(self, settled: [Point], options: Options) -> Bool {
  replay(options, @ink) is some(again)
    and identical(again.taper, self)
    and identical(again.settled, settled)
}

data Replay { taper: Taper, settled: List<Point> }

// What comes of giving a new taper these points one by one. It's none if that wouldn't return.
spec fn replay(options: Options, ink: [Point]) -> Replay? {
  last = ink.last() else return Replay { taper: Taper.new(), settled: [] }
  before = try replay(options, ink[..ink.size - 1])
  (taper, settled) = try before.taper.extended(last, options, before.settled)
  Replay { taper, settled }
}

// `extend` in a form that a claim can call.
pub fn Taper.extended(
  self,
  point: Point,
  options: Options,
  settled: [Point],
) -> (Taper, List<Point>)? {
  claim never panics
  claim terminates

  var taper = copy self, points = copy settled
  taper.extend(point, options, edit points)
  (taper, points)
}
