// Says whether the pen is still, and finds when it last was.

import ../options { Options }
import ../pen { Sample, is_in_order }

// Whether the pen has stayed near where it is for the whole hold time. A pen that reports nothing
// is taken to be where it was last seen.
pub fn is_holding(samples: [Sample], now: Duration, options: Options) -> Bool {
  claim result == is_still(samples, now, options)

  last = samples.last() else return false
  for sample in reverse samples {
    if not is_near(sample, last, options) { return false }
    if max(now, last.time) - sample.time >= options.hold_time { return true }
  }

  false
}

// How many samples there were when the pen was last still, counting each silence up to the next
// sample's time. It only tries counts from `least` on, and leaves out the silence at the end.
pub fn last_still_count(samples: [Sample], least: Size, options: Options) -> Size? {
  require least <= samples.size
  proved require is_in_order(samples)
  claim if result is some(count) {
    least <= count < samples.size and was_still(samples, count, options)
  }

  claim every count in least..samples.size {
    if was_still(samples, count, options) { result is some(last) and count <= last }
  }

  var is_ruled_out = List.filled(samples.size - least, false)
  for count in reverse least..samples.size {
    invariant every other in least..samples.size {
      if other >= count or is_ruled_out[other - least] { not was_still(samples, other, options) }
    }

    if is_ruled_out[count - least] { continue }
    since = try hold_start(samples[..count], samples[count].time, options)

    // A drifting pen may be too far from just the oldest sample, which a search would reach last.
    if not is_near(samples[since], samples[count - 1], options) { continue }
    outlier = find_outlier(samples[..count], since, options) else return count

    // Without this, each of these would have to search all the way back to the same outlier.
    for earlier in max(least, outlier + 1)..count {
      if not is_near(samples[outlier], samples[earlier - 1], options) {
        is_ruled_out[earlier - least] = true
      }
    }
  }

  none
}

// The index of the latest sample that's at least the hold time old.
fn hold_start(samples: [Sample], now: Duration, options: Options) -> Size? {
  proved require is_in_order(samples)
  claim if result is some(since) { since < samples.size }
  claim every at, sample in samples {
    (now - sample.time >= options.hold_time) == (result is some(since) and at <= since)
  }

  Size.of(samples.partition_point(sample => now - sample.time >= options.hold_time) - 1)
}

// The index of a sample, from `since` on, that's too far from the last one. Having met one, it
// looks as far back again and takes the furthest, which is likely to rule out the most.
fn find_outlier(samples: [Sample], since: Size, options: Options) -> Size? {
  require since < samples.size
  claim match result {
    some(at) => since <= at < samples.size and any far in since..samples.size {
      not is_near(samples[far], samples[samples.size - 1], options)
    }
    none => every at in since..samples.size {
      is_near(samples[at], samples[samples.size - 1], options)
    }
  }

  last = samples[samples.size - 1]
  latest =
    since + try samples[since..].find_last_where(sample => not is_near(sample, last, options))
  var furthest = latest
  for at in max(since, 2 * latest - samples.size)..latest {
    if distance(samples[at], last) > distance(samples[furthest], last) { furthest = at }
  }

  furthest
}

fn is_near(sample: Sample, latest: Sample, options: Options) -> Bool {
  distance(sample, latest) <= options.still_radius
}

fn distance(one: Sample, other: Sample) -> F64 { (one.position() - other.position()).length() }

// Some sample is at least the hold time old, and it and all that follow it are near the last one.
pub spec fn is_still(samples: [Sample], now: Duration, options: Options) -> Bool {
  samples.last() is some(last) and any since in 0..samples.size {
    max(now, last.time) - samples[since].time >= options.hold_time
      and every at in since..samples.size {
        (samples[at].position() - last.position()).length() <= options.still_radius
      }
  }
}

// Whether the pen was still after this many samples, by the time that the next one came.
pub spec fn was_still(samples: [Sample], count: Int, options: Options) -> Bool {
  0 < count < samples.size and is_still(samples[..count], samples[count].time, options)
}
