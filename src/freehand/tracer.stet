// Turns samples into ink, one sample at a time. It holds back each point until no later sample
// could change it, and keeps only the last stretch of the path, so it's cheap to copy.

import ../options { Options }
import ../pen { Point, Position, Sample, ends_at, starts_at }
import ./corners
import ./curve { Curve }
import ./disk { Disk }
import ./knots { Knot, arm_end, can_merge, max_arm_knots }
import ./smoothing
import ./trace { Trace }
import ./trailer { Trailer }

pub type Tracer {
  options: Options,
  knots: List<Knot> = [],
  // The knots before this index have been pinned if they're corners.
  judged: Size = 0,
  // The knots before this index have been smoothed and given to the curve.
  inked: Size = 0,
  // The latest sample and its index, if it was merged into the last knot.
  stray: (Sample, Size)? = none,
  curve: Curve = Curve.new(),
}
  claim @inked <= @judged <= @knots.size

pub fn Tracer.new(options: Options) -> Tracer { Tracer { options } }

// Follows the pen to the stroke's next sample, and returns the ink that's now traced for good.
pub fn Tracer.follow(edit self, sample: Sample, index: Size) -> Trace {
  claim if (old @knots).is_empty() or (old self).is_holding_back() { @is_holding_back() }
  claim if (old self).is_blank() {
    @begins_at((old @knots).first()?.position else sample.position(), result.points)
  }

  if can_merge(@knots, sample.position(), @options.smoothing) and edit @knots.last() is some(last) {
    last.cover = last.cover.grown_to(sample.position())

    // Pressing harder on one spot spreads the ink, and easing off doesn't take it back.
    last.pressure = max(last.pressure, sample.pressure)
    @stray = (sample, index)
    return Trace.new()
  }

  @add_knot(sample, index)
  @pin_corners(known: @knots.size - 1)  // The last knot's pressure can still change.
  ink = @ink_judged_knots()
  @forget_old_knots()
  ink
}

// The provisional ink: what's still held back, as it would be if the pen lifted now.
pub fn Tracer.remainder(self) -> Trace {
  claim if @is_holding_back() { @pen() is some(pen) and ends_at(result.points, pen) }
  claim if @is_blank() and @knots.first() is some(first) {
    starts_at(result.points, first.position)
  }

  var lifted = copy self
  lifted.lift()
}

fn Tracer.lift(edit self) -> Trace {
  if @stray is some((sample, index))
      and @knots.last() is some(last)
      and sample.position() != last.position {
    @add_knot(Sample { ..sample, pressure: last.pressure }, index)
  }

  edit end = @knots.last() else return Trace.new()
  end.is_pinned = true
  @pin_corners(known: @knots.size)
  @ink_judged_knots()
}

fn Tracer.add_knot(edit self, sample: Sample, source: Size) {
  position = sample.position()
  along = @knots.last().map(last => last.along + (position - last.position).length()) else 0.0
  trailer = @knots.last()?.trailer.towed_to(position, @options.smoothing) else Trailer { position }
  is_pinned = @knots.is_empty()
  cover = Disk { center: position, radius: 0.0 }
  knot = Knot {
    position,
    pressure: sample.pressure,
    time: sample.time,
    source,
    along,
    trailer,
    is_pinned,
    cover,
  }

  @knots.push(knot)
  @stray = none
}

// Whether the knot and its whole arm ahead come before the index `limit`.
fn Tracer.has_arm_before(self, at: Size, limit: Int) -> Bool {
  require limit <= @knots.size
  claim if result { at < limit }

  at < limit and arm_end(@knots, at, :ahead, @options.smoothing) < limit
}

fn Tracer.pin_corners(edit self, known: Int) {
  require known <= @knots.size
  claim every at, knot in old @knots {
    identical(@knots[at].position, knot.position) and (@knots[at].is_pinned or not knot.is_pinned)
  }

  while @has_arm_before(@judged, known) {
    if corners.is_corner(@knots, @judged, @options.smoothing) { @knots[@judged].is_pinned = true }
    @judged += 1
  }
}

fn Tracer.ink_judged_knots(edit self) -> Trace {
  claim if old @inked < @judged == @knots.size and @knots.last() is some(last) and last.is_pinned {
    ends_at(result.points, last.position)
  }

  var ink = Trace.new()
  while @has_arm_before(@inked, @judged) {
    knot = smoothing.smoothed(@knots, @inked, @options.smoothing)
    @curve.extend(knot, @options, edit ink)
    @inked += 1
  }

  ink
}

// Drops the knots that no arm can reach any more, many at a time.
fn Tracer.forget_old_knots(edit self) {
  if @inked < 2 * max_arm_knots { return }
  forgotten = @inked - max_arm_knots
  @knots.remove_range(0, forgotten)
  @inked -= forgotten
  @judged -= forgotten
}

// The rest of this file is only for proofs.

// Where the latest sample was.
pub spec fn Tracer.pen(self) -> Position? {
  if @stray is some((sample, _)) { sample.position() } else { @knots.last()?.position }
}

// Whether the last knot is still open, so that lifting the pen can end the ink on it.
pub spec fn Tracer.is_holding_back(self) -> Bool { @judged < @knots.size }

// Whether nothing has been inked yet.
pub spec fn Tracer.is_blank(self) -> Bool {
  @inked == 0 and @curve.is_blank() and (@knots.is_empty() or @knots[0].is_pinned)
}

// Whether the ink so far starts at the position, or will once there is some.
pub spec fn Tracer.begins_at(self, position: Position, traced: [Point]) -> Bool {
  if traced.is_empty() {
    @is_blank() and identical(@knots.first()?.position, some(position))
  } else {
    starts_at(traced, position)
  }
}

pub spec data Replay { tracer: Tracer, traced: Trace }

// What comes of giving a new tracer these samples one by one. It's none if that wouldn't return.
pub spec fn replay(options: Options, samples: [Sample]) -> Replay? {
  last = samples.last() else return Replay { tracer: Tracer.new(options), traced: Trace.new() }
  before = try replay(options, samples[..samples.size - 1])
  (tracer, ink) = try before.tracer.followed(last, samples.size - 1)
  Replay { tracer, traced: before.traced.followed_by(ink) }
}

// `follow` in a form that a claim can call.
pub fn Tracer.followed(self, sample: Sample, index: Size) -> (Tracer, Trace)? {
  claim never panics
  claim terminates

  var tracer = copy self
  ink = tracer.follow(sample, index)
  (tracer, ink)
}
