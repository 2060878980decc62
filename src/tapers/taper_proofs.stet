// This file is only for proofs. It says what a taper may do to ink, without saying how.

import ../pen { Point }

// Whether every point of the ink is among `points`, in order, and has at most been thinned.
pub spec fn keeps_all(points: [Point], ink: [Point], min_width: F64) -> Bool {
  original = ink.last() else return true
  last = points.last() else return false
  earlier = points[..points.size - 1]
  keeps_all(earlier, ink, min_width)
    or (is_thinned(last, original, min_width)
      and keeps_all(earlier, ink[..ink.size - 1], min_width))
}

// That the original's width is at least `min_width`, and that no width is NaN, is left to tests.
pub spec fn is_thinned(point: Point, original: Point, min_width: F64) -> Bool {
  identical(point.position(), original.position())
    and not (min_width <= original.width
      and (point.width < min_width or point.width > original.width))
}

pub spec fn start_alike(one: [Point], other: [Point]) -> Bool {
  identical(one.first()?.position(), other.first()?.position())
}

pub spec fn end_alike(one: [Point], other: [Point]) -> Bool {
  identical(one.last()?.position(), other.last()?.position())
}

pub proof fn keeps_itself(ink: [Point], min_width: F64) {
  claim keeps_all(ink, ink, min_width)

  if not ink.is_empty() { keeps_itself(ink[..ink.size - 1], min_width) }
}

pub proof fn keeps_both(
  points: [Point],
  ink: [Point],
  more: [Point],
  more_ink: [Point],
  min_width: F64,
) {
  require keeps_all(points, ink, min_width), keeps_all(more, more_ink, min_width)
  claim keeps_all(points + more, ink + more_ink, min_width)

  if more.is_empty() { return }
  earlier = more[..more.size - 1]
  if keeps_all(earlier, more_ink, min_width) {
    keeps_both(points, ink, earlier, more_ink, min_width)
  } else {
    keeps_both(points, ink, earlier, more_ink[..more_ink.size - 1], min_width)
  }
}
