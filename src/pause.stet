// Decides whether the pen has paused. It takes more movement to end a pause than to prevent one, so
// that a shaky hand keeps its offer.

import ./options { Options }
import ./pen { Position, Sample }

// The pause's spot as it was after a stroke's first `count` samples. Only the pen's last stillness
// matters, and it takes a whole hold time's samples to confirm one. So the later samples are judged
// many at a time, newest first.
pub type Checkpoint { count: Size = 0, spot: Position? = none }

pub fn Checkpoint.new() -> Checkpoint { Checkpoint {} }

// Call this after each new sample.
pub fn Checkpoint.keep_up(edit self, samples: [Sample], options: Options) {
  require @count <= samples.size

  if @is_far_behind(samples, options) {
    self = Checkpoint { count: samples.size, spot: @latest_spot(samples, options) }
  }
}

// This only affects speed: moving up sooner costs `add` more, and later costs each preview more.
// The limit on the number of samples grows with the stroke, since one hold time may span all of it.
fn Checkpoint.is_far_behind(self, samples: [Sample], options: Options) -> Bool {
  require @count <= samples.size

  [oldest, .., last] = samples[@count..] else return false
  last.time - oldest.time >= options.hold_time
    or has_left(last, oldest.position(), options)
    or samples.size - @count > @count / 64
}

pub fn Checkpoint.is_paused(self, samples: [Sample], now: Duration, options: Options) -> Bool {
  is_holding(samples, now, options) or @latest_spot(samples, options) is not none
}

fn Checkpoint.latest_spot(self, samples: [Sample], options: Options) -> Position? {
  (count, spot) = match last_still_count(samples, @count, options) {
    some(still) => (still, samples[still - 1].position())
    none => (@count, try @spot)
  }

  if samples[count..].any(sample => has_left(sample, spot, options)) { none } else { spot }
}

fn has_left(sample: Sample, spot: Position, options: Options) -> Bool {
  not ((sample.position() - spot).length() <= 2.0 * options.still_radius)
}

// The most samples, and at least `least`, after which the pen was still when the next one came.
fn last_still_count(samples: [Sample], least: Size, options: Options) -> Size? {
  require least <= samples.size

  var is_ruled_out = List.filled(samples.size - least, false)
  for count in reverse least..samples.size {
    if is_ruled_out[count - least] { continue }
    since = try hold_start(samples[..count], samples[count].time, options)

    // A pen that drifts may be too far from just the oldest sample, which a search would reach
    // last.
    if not is_near(samples[since], samples[count - 1], options) { continue }
    outlier = find_outlier(samples[..count], since, options) else return count

    // Without this, each of these would have to search all the way back to the same outlier.
    for earlier in max(least, outlier + 1)..count {
      if not is_near(samples[outlier], samples[earlier - 1], options) {
        is_ruled_out[earlier - least] = true
      }
    }
  }

  none
}

// The index of the latest sample that's at least the hold time old.
fn hold_start(samples: [Sample], now: Duration, options: Options) -> Size? {
  Size.of(samples.partition_point(sample => now - sample.time >= options.hold_time) - 1)
}

// The index of a sample, from `since` on, that's too far from the last one. Having met one, it
// looks as far back again and takes the furthest, since that will be too far from more of the
// others.
fn find_outlier(samples: [Sample], since: Size, options: Options) -> Size? {
  require since < samples.size

  last = samples[samples.size - 1]
  latest =
    since + try samples[since..].find_last_where(sample => not is_near(sample, last, options))
  var furthest = latest
  for at in max(since, 2 * latest - samples.size)..latest {
    if distance(samples[at], last) > distance(samples[furthest], last) { furthest = at }
  }

  furthest
}

fn is_near(sample: Sample, latest: Sample, options: Options) -> Bool {
  distance(sample, latest) <= options.still_radius
}

fn distance(one: Sample, other: Sample) -> F64 { (one.position() - other.position()).length() }

// Whether the pen has stayed near where it is for the whole hold time. A pen that reports nothing
// is taken to be where it was last seen.
fn is_holding(samples: [Sample], now: Duration, options: Options) -> Bool {
  claim result == is_still(samples, now, options)

  last = samples.last() else return false
  for sample in reverse samples {
    if not is_near(sample, last, options) { return false }
    if max(now, last.time) - sample.time >= options.hold_time { return true }
  }

  false
}

// Some sample is at least the hold time old, and it and all that follow it are near the last one.
spec fn is_still(samples: [Sample], now: Duration, options: Options) -> Bool {
  samples.last() is some(last) and any since in 0..samples.size {
    max(now, last.time) - samples[since].time >= options.hold_time
      and every at in since..samples.size {
        (samples[at].position() - last.position()).length() <= options.still_radius
      }
  }
}

// A pause begins when the pen is still, and lasts for as long as it has a spot.
pub spec fn has_paused(samples: [Sample], now: Duration, options: Options) -> Bool {
  is_still(samples, now, options) or spot_after(samples, options) is not none
}

// Where the pen was last still before the latest sample came, unless a sample has since landed more
// than twice the still radius from there.
spec fn spot_after(samples: [Sample], options: Options) -> Position? {
  [.., previous, last] = samples else return none
  earlier = samples[..samples.size - 1]
  spot = if is_still(earlier, last.time, options) {
    previous.position()
  } else {
    try spot_after(earlier, options)
  }

  if (last.position() - spot).length() <= 2.0 * options.still_radius { spot } else { none }
}
