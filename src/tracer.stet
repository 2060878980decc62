// Turns samples into ink, one sample at a time. It holds back each point until no later sample
// could change it, and keeps only the last stretch of the path, so it's cheap to copy.

import ./knots { Knot, arm_end, max_arm_knots }
import ./options { Options }
import ./pen { Point, Sample }
import ./smoothing

// Knots are at least this part of the smoothing radius apart.
const knot_spacing = 1.0 / 12.0

pub type Tracer {
  options: Options,
  knots: List<Knot> = [],
  // The knots before this index have been turned into ink.
  inked: Size = 0,
  // The latest sample, if it was too close to the last knot to become one.
  stray: Sample? = none,
}

pub fn Tracer.new(options: Options) -> Tracer { Tracer { options } }

// Follows the pen to one more sample, and returns the points that this settles.
pub fn Tracer.follow(edit self, sample: Sample) -> List<Point> {
  if edit @knots.last() is some(last)
      and (sample.position() - last.position).length() < @options.smoothing * knot_spacing {
    // Pressing harder on one spot spreads the ink, and easing off doesn't take it back.
    last.pressure = max(last.pressure, sample.pressure)
    @stray = sample
    return []
  }

  @add_knot(sample)
  points = @ink_ready_knots(is_lifted: false)
  @forget_old_knots()
  points
}

// The points that are still held back, as they would be if the pen lifted now.
pub fn Tracer.remainder(self) -> List<Point> {
  var lifted = copy self
  lifted.lift()
}

fn Tracer.lift(edit self) -> List<Point> {
  if @stray is some(sample) and @knots.last() is some(last) and sample.position() != last.position {
    @add_knot(Sample { ..sample, pressure: last.pressure })
  }

  edit end = @knots.last() else return []
  end.is_pinned = true
  @ink_ready_knots(is_lifted: true)
}

fn Tracer.add_knot(edit self, sample: Sample) {
  position = sample.position()
  along = @knots.last().map(last => last.along + (position - last.position).length()) else 0.0
  is_pinned = @knots.is_empty()
  @knots.push(Knot { position, pressure: sample.pressure, time: sample.time, along, is_pinned })
  @stray = none
}

fn Tracer.ink_ready_knots(edit self, is_lifted: Bool) -> List<Point> {
  // While the pen is down, the last knot's pressure can still change.
  known = if is_lifted { @knots.size } else { @knots.size - 1 }
  var points = List<Point>()
  while @inked < known and arm_end(@knots, @inked, :ahead, @options.smoothing) < known {
    knot = smoothing.smoothed(@knots, @inked, @options.smoothing)
    width = @options.width_at(knot.pressure)
    points.push(Point { x: knot.position.x, y: knot.position.y, width })
    @inked += 1
  }

  points
}

// Drops the knots that no arm can reach any more, many at a time.
fn Tracer.forget_old_knots(edit self) {
  if @inked < 2 * max_arm_knots { return }
  @knots.remove_range(0, @inked - max_arm_knots)
  @inked = max_arm_knots
}
