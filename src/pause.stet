import ./options { Options }
import ./pen { Position, Sample }

// Whether the pen has stayed near where it is for the whole hold time. A pen that reports nothing
// is taken to be where it was last seen.
pub fn is_holding(samples: [Sample], now: Duration, options: Options) -> Bool {
  claim result == is_still(samples, now, options)

  last = samples.last() else return false
  for sample in reverse samples {
    if not ((sample.position() - last.position()).length() <= options.still_radius) { return false }
    if max(now, last.time) - sample.time >= options.hold_time { return true }
  }

  false
}

// Some sample is at least the hold time old, and it and all that follow it are near the last one.
spec fn is_still(samples: [Sample], now: Duration, options: Options) -> Bool {
  samples.last() is some(last) and any since in 0..samples.size {
    max(now, last.time) - samples[since].time >= options.hold_time
      and every at in since..samples.size {
        (samples[at].position() - last.position()).length() <= options.still_radius
      }
  }
}

// A pause begins when the pen is still, and lasts for as long as it has a spot.
pub spec fn has_paused(samples: [Sample], now: Duration, options: Options) -> Bool {
  is_still(samples, now, options) or spot_after(samples, options) is not none
}

// Where the pen was last still before the latest sample came, unless a sample has since landed more
// than twice the still radius from there.
spec fn spot_after(samples: [Sample], options: Options) -> Position? {
  [.., previous, last] = samples else return none
  earlier = samples[..samples.size - 1]
  spot = if is_still(earlier, last.time, options) {
    previous.position()
  } else {
    try spot_after(earlier, options)
  }

  if (last.position() - spot).length() <= 2.0 * options.still_radius { spot } else { none }
}
