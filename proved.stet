// This file is only here for its proofs. It has no "pub module" line, so the package's users can't
// import it.
import ./ink { Stroke }

// `add` claims that a stroke's samples are just its batches joined together. So this compares two
// strokes that were batched in any two ways, with any frames drawn in between.
pub proof fn batching_is_ignored(one: Stroke, other: Stroke, now: Duration) {
  require identical(one.options, other.options), identical(one.samples, other.samples)

  claim identical(one.settled, other.settled)
  claim identical(one.finish(), other.finish())
  claim identical(one.preview(now).offer, other.preview(now).offer)
}
