import ./options { Options }
import ./pen { Sample }

// Whether the pen has stayed near where it is for the whole hold time. A pen that reports nothing
// is taken to be where it was last seen.
pub fn is_holding(samples: [Sample], now: Duration, options: Options) -> Bool {
  claim result == has_paused(samples, now, options)

  last = samples.last() else return false
  for sample in reverse samples {
    if not ((sample.position() - last.position()).length() <= options.still_radius) { return false }
    if max(now, last.time) - sample.time >= options.hold_time { return true }
  }

  false
}

// Some sample is at least the hold time old, and it and all that follow it are near the last one.
pub spec fn has_paused(samples: [Sample], now: Duration, options: Options) -> Bool {
  samples.last() is some(last) and any since in 0..samples.size {
    max(now, last.time) - samples[since].time >= options.hold_time
      and every at in since..samples.size {
        (samples[at].position() - last.position()).length() <= options.still_radius
      }
  }
}
