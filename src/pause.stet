import ./options { Options }
import ./pen { Sample }

// Whether the pen has stayed near where it is for the whole hold time. A pen that reports nothing
// is taken to be where it was last seen.
pub fn is_holding(samples: [Sample], now: Duration, options: Options) -> Bool {
  last = samples.last() else return false
  for sample in reverse samples {
    if not ((sample.position() - last.position()).length() <= options.still_radius) { return false }
    if max(now, last.time) - sample.time >= options.hold_time { return true }
  }

  false
}
