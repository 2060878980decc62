// Turns shaky pen samples into steady ink.
//
// Make a Stroke when the pen goes down, `add` samples as they arrive, and `finish` when it lifts.

pub module

import ./src/options
import ./src/pen

pub type Options = options.Options
pub type Length = options.Length
pub type Width = options.Width
pub type Sample = pen.Sample
pub type Point = pen.Point
pub type BadSample = pen.BadSample
pub type Flaw = pen.Flaw

// One stroke, from pen down to pen up.
pub type Stroke {
  options: Options,
  samples: List<Sample>,
  // Every point that `add` has returned so far, in order.
  pub readonly settled: List<Point>,
}

pub fn Stroke.new(options: Options = Options {}) -> Stroke {
  Stroke { options, samples: [], settled: [] }
}

// Adds a batch of samples, and returns the points that have newly settled. If any sample is bad,
// the whole batch is refused and the stroke is left as it was.
pub fn Stroke.add(edit self, batch: [Sample]) -> List<Point> fails BadSample {
  for index, sample in batch {
    previous = if index == 0 { @samples.last() } else { batch[index - 1] }
    if sample.flaw(previous) is some(flaw) { fail BadSample { index, flaw } }
  }

  already_settled = @settled.size
  for sample in batch {
    @samples.push(sample)
    @settled.push(Point { x: sample.x, y: sample.y, width: @options.width_at(sample.pressure) })
  }

  copy @settled[already_settled..]
}

// Returns the whole stroke as it was drawn.
pub fn Stroke.finish(self) -> List<Point> { @settled }
