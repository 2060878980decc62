// Turns shaky pen samples into steady ink.
//
// Make a Stroke when the pen goes down, `add` samples as they arrive, draw a `preview` on each
// frame, and `finish` when the pen lifts.

pub module

// A panic would cost the user their stroke.
must not panic

import ./src/freehand/prediction
import ./src/freehand/trace { Trace }
import ./src/freehand/tracer { Tracer }
import ./src/options
import ./src/pauses/pause
import ./src/pauses/steadying { Steadied }
import ./src/pen
import ./src/shapes/choice
import ./src/shapes/circle
import ./src/shapes/ellipse
import ./src/shapes/fitting
import ./src/shapes/line
import ./src/shapes/outline
import ./src/shapes/rectangle
import ./src/shapes/shape
import ./src/shapes/triangle
import ./src/tapers/taper { Taper }
import ./src/tapers/taper_proofs

pub type Options = options.Options
pub type Length = options.Length
pub type Width = options.Width
pub type Delay = options.Delay
pub type Sample = pen.Sample
pub type Point = pen.Point
pub type BadSample = pen.BadSample
pub type Flaw = pen.Flaw
pub type Offer = fitting.Offer
pub type Shape = shape.Shape
pub type Kind = shape.Kind
pub type Line = line.Line
pub type Circle = circle.Circle
pub type Ellipse = ellipse.Ellipse
pub type Rectangle = rectangle.Rectangle
pub type Triangle = triangle.Triangle

// What to draw after the settled points, for one frame only.
pub data Preview {
  // The provisional ink, which carries on from the last settled point.
  tail: List<Point>,
  // How many points at the end of the tail are a guess at where the pen is going.
  predicted: Size,
  // During a pause, a shape that fits the stroke, if there is one. To accept it, keep its points
  // in place of the stroke's.
  offer: Offer?,
}

// One stroke, from pen down to pen up.
pub type Stroke {
  pub readonly options: Options,
  // Every sample that `add` has accepted, in order.
  pub readonly samples: List<Sample>,
  tracer: Tracer,
  // The ink that the tracer has drawn for good. The taper makes the settled points from it.
  traced: Trace,
  taper: Taper,
  checkpoint: pause.Checkpoint,
  // Every point that `add` has returned so far, in order.
  pub readonly settled: List<Point>,
}
  // The ink depends only on the options and the samples, and not on how those were batched.
  claim identical(
    tracer.replay(for_tracing(@options), @samples),
    some(tracer.Replay { tracer: @tracer, traced: @traced }),
  )

  claim @taper.is_replayable(@traced.points, @settled, @options)
  claim @taper.agrees_with(@traced.points, @settled, @options)

  // The same goes for the pause, whose search relies on the samples being in order.
  claim pen.is_in_order(@samples)
  claim @checkpoint.agrees_with(@samples, @options)

  // The tracer keeps track of both ends of the pen's path.
  claim if @samples.first() is some(first) and @samples.last() is some(last) {
    @tracer.begins_at(first.position(), @traced.points)
      and @tracer.is_holding_back()
      and identical(@tracer.pen(), some(last.position()))
  }

pub fn Stroke.new(options: Options = Options {}) -> Stroke {
  claim identical(result.options, options) and result.samples.is_empty()

  Stroke {
    options,
    samples: [],
    tracer: Tracer.new(for_tracing(options)),
    traced: Trace.new(),
    taper: Taper.new(),
    checkpoint: pause.Checkpoint.new(),
    settled: [],
  }
}

// Tracing and steadying aren't told of the taper or the allowed kinds, so the ink that shapes are
// fitted to can't depend on either.
fn for_tracing(options: Options) -> Options { Options { ..options, taper: none, shape_kinds: [] } }

// Adds a batch of samples, and returns the points that have newly settled. If any sample is bad,
// the whole batch is refused and the stroke is left as it was.
pub fn Stroke.add(edit self, batch: [Sample]) -> List<Point> fails BadSample {
  claim fails == not pen.can_follow(old @samples.last(), batch)
  claim if fails BadSample { index, .. } {
    index < batch.size
      and pen.can_follow(old @samples.last(), batch[..index])
      and not pen.can_follow(old @samples.last(), batch[..=index])
  }

  claim if fails { identical(self, old self) }
  claim if succeeds { identical(@settled, old @settled + result) }
  claim if succeeds { identical(@samples, old @samples + batch) }
  claim identical(@options, old @options)
  claim prediction.tip never called
  claim terminates

  for index, sample in batch {
    previous = if index == 0 { @samples.last() } else { batch[index - 1] }
    if sample.flaw(previous) is some(flaw) { fail BadSample { index, flaw } }
  }

  already_settled = @settled.size
  for sample in batch {
    @samples.push(sample)
    @checkpoint.keep_up(@samples, @options)
    @traced.extend(@tracer.follow(sample, @samples.size - 1))
    @taper.keep_up(@traced.points, @options, edit @settled)
  }

  copy @settled[already_settled..]
}

// Returns what to draw for this frame. `now` is on the samples' clock, and may be a little behind
// the last of them.
pub fn Stroke.preview(self, now: Duration) -> Preview {
  claim terminates

  // All that finishing adds to the settled points is the tail without its predicted points.
  claim result.predicted <= result.tail.size
  claim if @finish() returns whole {
    identical(whole, @settled + result.tail[..result.tail.size - result.predicted])
  }

  claim if result.offer is some(offer) {
    pause.has_paused(@samples, now, @options)
      and @options.shape_kinds.has(offer.shape.kind())
      and @options.shape_tolerance is some(tolerance)
      and offer.shape.has_every_side_in(@untapered().points, tolerance)
      and offer.shape.is_near_all(@samples, @untapered().points, tolerance)
      and outline.is_near_all(offer.points, @samples, @untapered().points, tolerance)
  }

  // Whatever fits is offered for as long as the pause lasts.
  claim if pause.has_paused(@samples, now, @options) {
    identical(
      result.offer,
      choice.offer(@samples, @untapered().points, @steadied(@untapered()), @options),
    )
  }

  drawn = @remainder()
  end = drawn.last() else return Preview { tail: [], predicted: 0, offer: none }
  tip = prediction.tip(@samples, now, @options).map(ahead => pen.point_at(ahead, end.width))
  Preview { tail: drawn + tip, predicted: tip.size, offer: @offer(now) }
}

fn Stroke.offer(self, now: Duration) -> Offer? {
  if @options.shape_tolerance is none or not @checkpoint.is_paused(@samples, now, @options) {
    return none
  }

  ink = @untapered()
  choice.offer(@samples, ink.points, @steadied(ink), @options)
}

// Returns the whole stroke as it was drawn: the settled points, and then the rest of the way to the
// last sample.
pub fn Stroke.finish(self) -> List<Point> {
  claim result.size >= @settled.size and identical(result[..@settled.size], @settled)
  claim if @samples.first() is some(first) { pen.starts_at(result, first.position()) }
  claim if @samples.last() is some(last) { pen.ends_at(result, last.position()) }
  claim taper_proofs.keeps_all(result, @untapered().points, @options.min_width)
  claim if @options.taper is none { identical(result, @untapered().points) }
  claim prediction.tip never called
  claim never panics
  claim terminates

  tail = @remainder()
  proof taper.completes(
    @taper,
    @traced.points,
    @settled,
    @tracer.remainder().points,
    tail,
    @options,
  )
  @settled + tail
}

// The ink after the settled points, as it would be if the pen lifted now.
fn Stroke.remainder(self) -> List<Point> {
  @taper.remainder(@traced.points, @tracer.remainder().points, @options)
}

// Its points are what `finish` would return with no taper. Shapes are checked against them.
internal fn Stroke.untapered(self) -> Trace { @traced.followed_by(@tracer.remainder()) }

internal fn Stroke.steadied(self, ink: Trace) -> Steadied {
  Steadied.of(ink, @samples, for_tracing(@options))
}
