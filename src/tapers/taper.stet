// Tapers the tracer's ink as it comes. It holds back each point that later ink could still change.
// The stroke keeps that ink, and passes all that has been traced for good as `traced`.

import ../options { Options }
import ../pen { Point }
import ./profile { Profile }
import ./station { Station }
import ./taper_proofs { end_alike, keeps_all, start_alike }

pub type Taper {
  // How many traced points there were when the taper last kept up.
  seen: Size = 0,
  // The points before this index have been tapered for good.
  released: Size = 0,
  // The last of those, and the last point of all. They're only measured if there's a taper.
  last_released: Station? = none,
  end: Station? = none,
}
  claim @released <= @seen
  claim if @released == 0 { @last_released is none }

pub fn Taper.new() -> Taper { Taper {} }

// Takes in the newly traced points, and adds to `settled` any whose taper is now known.
pub fn Taper.keep_up(edit self, traced: [Point], options: Options, edit settled: List<Point>) {
  require @seen <= traced.size
  proved require @agrees_with(traced[..@seen], settled, options)
  proved require @is_replayable(traced[..@seen], settled, options)
  claim @agrees_with(traced, settled, options) and @is_replayable(traced, settled, options)

  for count in @seen..traced.size { @extend(traced[..=count], options, edit settled) }
}

// Takes in the last traced point, which is the only new one.
fn Taper.extend(edit self, traced: [Point], options: Options, edit settled: List<Point>) {
  require traced.size == @seen + 1
  spec agreed = (old self).agrees_with(traced[..traced.size - 1], old settled, options)

  claim if agreed { @agrees_with(traced, settled, options) }
  claim @seen == traced.size

  point = traced[@seen]
  @seen += 1
  length = options.taper else {
    settled.push(point)
    @released += 1
    return
  }

  // The tracer's provisional ink can shrink, so only this much is sure to be in the stroke.
  end = Station.after(@end, point)
  @end = end
  shortest = Profile.ending_at(end, length, options.min_width)
  if shortest.reach < length { return }

  while @released < traced.size {
    next = Station.after(@last_released, traced[@released])
    if next.distance_to(end) < length { break }
    shortest.draw_to(next, @last_released, edit settled)
    @last_released = next
    @released += 1
  }
}

// The points that are still held back and then the tracer's provisional ones, tapered as if the ink
// ended there.
pub fn Taper.remainder(
  self,
  traced: [Point],
  provisional: [Point],
  options: Options,
) -> List<Point> {
  require traced.size == @seen
  claim @leaves(result, traced, provisional, options)

  held = traced[@released..] + provisional
  proof taper_proofs.keeps_itself(held, options.min_width)
  length = options.taper else return held

  var stations = List<Station>()
  for at, point in held {
    invariant stations.size == at
      and every done in 0..at { identical(stations[done].point, held[done]) }

    stations.push(Station.after(stations.last() else @last_released, point))
  }

  end = stations.last() else return []
  whole = Profile.ending_at(end, length, options.min_width)

  var points = List<Point>()
  for at, next in stations {
    invariant keeps_all(points, held[..at], options.min_width)

    whole.draw_to(next, stations.get(at - 1) else @last_released, edit points)
  }

  points
}

// The rest of this file is only for proofs.

// Whether the settled points stand for just the ink that has been released.
pub spec fn Taper.agrees_with(self, traced: [Point], settled: [Point], options: Options) -> Bool {
  @released <= @seen
    and @seen == traced.size
    and keeps_all(settled, traced[..@released], options.min_width)
    and start_alike(settled, traced[..@released])
    and (options.taper is not none or (@released == traced.size and identical(settled, traced)))
}

// The settled points and the remainder together stand for all of the ink.
pub proof fn completes(
  taper: Taper,
  traced: [Point],
  settled: [Point],
  provisional: [Point],
  tail: [Point],
  options: Options,
) {
  require taper.agrees_with(traced, settled, options),
    taper.leaves(tail, traced, provisional, options)
  claim keeps_all(settled + tail, traced + provisional, options.min_width)
  claim start_alike(settled + tail, traced + provisional)
  claim if options.taper is none { identical(settled + tail, traced + provisional) }

  done = traced[..taper.released]
  held = traced[taper.released..] + provisional
  taper_proofs.keeps_both(settled, done, tail, held, options.min_width)
}

// Whether the tail stands for the ink that's held back, and then the provisional points.
pub spec fn Taper.leaves(
  self,
  tail: [Point],
  traced: [Point],
  provisional: [Point],
  options: Options,
) -> Bool {
  if @released > traced.size { return false }
  held = traced[@released..] + provisional
  keeps_all(tail, held, options.min_width)
    and end_alike(tail, held)
    and (@released > 0 or start_alike(tail, held))
    and (options.taper is not none or identical(tail, held))
}

// Whether this taper and its settled points depend only on the options and the ink.
pub spec fn Taper.is_replayable(self, traced: [Point], settled: [Point], options: Options) -> Bool {
  replay(options, traced) is some(again)
    and identical(again.taper, self)
    and identical(again.settled, settled)
}

data Replay { taper: Taper, settled: List<Point> }

// What comes of giving a new taper these points one by one. It's none if that wouldn't return.
spec fn replay(options: Options, traced: [Point]) -> Replay? {
  if traced.is_empty() { return Replay { taper: Taper.new(), settled: [] } }
  before = try replay(options, traced[..traced.size - 1])
  (taper, settled) = try before.taper.extended(traced, options, before.settled)
  Replay { taper, settled }
}

// `extend` in a form that a claim can call.
pub fn Taper.extended(
  self,
  traced: [Point],
  options: Options,
  settled: [Point],
) -> (Taper, List<Point>)? {
  claim never panics
  claim terminates

  if traced.size != @seen + 1 { return none }
  var taper = copy self, points = copy settled
  taper.extend(traced, options, edit points)
  (taper, points)
}
