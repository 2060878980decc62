// This file is only here for its proofs. It has no "pub module" line, so the package's users can't
// import it.
import ./ink { Options, Stroke }
import ./src/tapers/taper_proofs

// `add` claims that a stroke's samples are just its batches joined together. So this compares two
// strokes that were batched in any two ways, with any frames drawn in between.
pub proof fn batching_is_ignored(one: Stroke, other: Stroke, now: Duration) {
  require identical(one.options, other.options), identical(one.samples, other.samples)

  claim identical(one.settled, other.settled)
  claim identical(one.finish(), other.finish())
  claim identical(one.preview(now).offer, other.preview(now).offer)
}

// The two strokes differ only in the kinds that they allow.
pub proof fn more_kinds_keep_an_offer(fewer: Stroke, more: Stroke, now: Duration) {
  require identical(more.options, Options {
    ..fewer.options,
    shape_kinds: more.options.shape_kinds,
  })

  require every kind in fewer.options.shape_kinds { more.options.shape_kinds.has(kind) }
  require identical(fewer.samples, more.samples)

  claim if fewer.preview(now).offer is not none { more.preview(now).offer is not none }
}

// The two strokes differ only in their tapers.
pub proof fn offers_ignore_the_taper(one: Stroke, other: Stroke, now: Duration) {
  require identical(other.options, Options { ..one.options, taper: other.options.taper })
  require identical(one.samples, other.samples)

  claim identical(one.preview(now).offer, other.preview(now).offer)
}

pub proof fn a_taper_only_thins(tapered: Stroke, blunt: Stroke) {
  require identical(blunt.options, Options { ..tapered.options, taper: none })
  require identical(tapered.samples, blunt.samples)

  claim taper_proofs.keeps_all(tapered.finish(), blunt.finish(), tapered.options.min_width)
}
