// Decides whether the pen has paused. It takes more movement to end a pause than to prevent one, so
// that a shaky hand keeps its offer.

import ./options { Options }
import ./pen { Position, Sample, is_in_order }

// The pause's spot as it was after a stroke's first `count` samples. Only the pen's last stillness
// matters, and it takes a whole hold time's samples to confirm one. So the later samples are judged
// many at a time, newest first.
pub type Checkpoint { count: Size = 0, spot: Position? = none }

pub fn Checkpoint.new() -> Checkpoint { Checkpoint {} }

// Call this after each new sample.
pub fn Checkpoint.keep_up(edit self, samples: [Sample], options: Options) {
  require @count <= samples.size
  proved require is_in_order(samples), @agrees_with(samples, options)
  claim @agrees_with(samples, options)

  if @is_far_behind(samples, options) {
    self = Checkpoint { count: samples.size, spot: @latest_spot(samples, options) }
  }
}

// This only affects speed: moving up sooner costs `add` more, and later costs each preview more.
// The limit on the number of samples grows with the stroke, since one hold time may span all of it.
fn Checkpoint.is_far_behind(self, samples: [Sample], options: Options) -> Bool {
  require @count <= samples.size

  [oldest, .., last] = samples[@count..] else return false
  last.time - oldest.time >= options.hold_time
    or has_left(last, oldest.position(), options)
    or samples.size - @count > @count / 64
}

pub fn Checkpoint.is_paused(self, samples: [Sample], now: Duration, options: Options) -> Bool {
  require @count <= samples.size
  proved require is_in_order(samples), @agrees_with(samples, options)
  claim result == has_paused(samples, now, options)

  is_holding(samples, now, options) or @latest_spot(samples, options) is not none
}

fn Checkpoint.latest_spot(self, samples: [Sample], options: Options) -> Position? {
  require @count <= samples.size
  proved require is_in_order(samples), @agrees_with(samples, options)
  claim identical(result, spot_after(samples, options))

  (count, spot) = match last_still_count(samples, @count, options) {
    some(still) => (still, some(samples[still - 1].position()))
    none => (@count, @spot)
  }

  proof spot_stays_until_left(samples, count, samples.size, spot, options)
  place = try spot
  if samples[count..].any(sample => has_left(sample, place, options)) { none } else { place }
}

fn has_left(sample: Sample, spot: Position, options: Options) -> Bool {
  not ((sample.position() - spot).length() <= 2.0 * options.still_radius)
}

// The most samples, and at least `least`, after which the pen was still when the next one came.
fn last_still_count(samples: [Sample], least: Size, options: Options) -> Size? {
  require least <= samples.size
  proved require is_in_order(samples)
  claim if result is some(count) {
    least <= count < samples.size and was_still(samples, count, options)
  }

  claim every count in least..samples.size {
    if was_still(samples, count, options) { result is some(last) and count <= last }
  }

  var is_ruled_out = List.filled(samples.size - least, false)
  for count in reverse least..samples.size {
    invariant every other in least..samples.size {
      if other >= count or is_ruled_out[other - least] { not was_still(samples, other, options) }
    }

    if is_ruled_out[count - least] { continue }
    since = try hold_start(samples[..count], samples[count].time, options)

    // A pen that drifts may be too far from just the oldest sample, which a search would reach
    // last.
    if not is_near(samples[since], samples[count - 1], options) { continue }
    outlier = find_outlier(samples[..count], since, options) else return count

    // Without this, each of these would have to search all the way back to the same outlier.
    for earlier in max(least, outlier + 1)..count {
      if not is_near(samples[outlier], samples[earlier - 1], options) {
        is_ruled_out[earlier - least] = true
      }
    }
  }

  none
}

// The index of the latest sample that's at least the hold time old.
fn hold_start(samples: [Sample], now: Duration, options: Options) -> Size? {
  proved require is_in_order(samples)
  claim if result is some(since) { since < samples.size }
  claim every at, sample in samples {
    (now - sample.time >= options.hold_time) == (result is some(since) and at <= since)
  }

  Size.of(samples.partition_point(sample => now - sample.time >= options.hold_time) - 1)
}

// The index of a sample, from `since` on, that's too far from the last one. Having met one, it
// looks as far back again and takes the furthest, since that will be too far from more of the
// others.
fn find_outlier(samples: [Sample], since: Size, options: Options) -> Size? {
  require since < samples.size
  claim match result {
    some(at) => since <= at < samples.size and any far in since..samples.size {
      not is_near(samples[far], samples[samples.size - 1], options)
    }
    none => every at in since..samples.size {
      is_near(samples[at], samples[samples.size - 1], options)
    }
  }

  last = samples[samples.size - 1]
  latest =
    since + try samples[since..].find_last_where(sample => not is_near(sample, last, options))
  var furthest = latest
  for at in max(since, 2 * latest - samples.size)..latest {
    if distance(samples[at], last) > distance(samples[furthest], last) { furthest = at }
  }

  furthest
}

fn is_near(sample: Sample, latest: Sample, options: Options) -> Bool {
  distance(sample, latest) <= options.still_radius
}

fn distance(one: Sample, other: Sample) -> F64 { (one.position() - other.position()).length() }

// Whether the pen has stayed near where it is for the whole hold time. A pen that reports nothing
// is taken to be where it was last seen.
fn is_holding(samples: [Sample], now: Duration, options: Options) -> Bool {
  claim result == is_still(samples, now, options)

  last = samples.last() else return false
  for sample in reverse samples {
    if not is_near(sample, last, options) { return false }
    if max(now, last.time) - sample.time >= options.hold_time { return true }
  }

  false
}

// Some sample is at least the hold time old, and it and all that follow it are near the last one.
spec fn is_still(samples: [Sample], now: Duration, options: Options) -> Bool {
  samples.last() is some(last) and any since in 0..samples.size {
    max(now, last.time) - samples[since].time >= options.hold_time
      and every at in since..samples.size {
        (samples[at].position() - last.position()).length() <= options.still_radius
      }
  }
}

// A pause begins when the pen is still, and lasts for as long as it has a spot.
pub spec fn has_paused(samples: [Sample], now: Duration, options: Options) -> Bool {
  is_still(samples, now, options) or spot_after(samples, options) is not none
}

// Where the pen was last still before the latest sample came, unless a sample has since landed more
// than twice the still radius from there.
spec fn spot_after(samples: [Sample], options: Options) -> Position? {
  [.., previous, last] = samples else return none
  earlier = samples[..samples.size - 1]
  spot = if is_still(earlier, last.time, options) {
    previous.position()
  } else {
    try spot_after(earlier, options)
  }

  if (last.position() - spot).length() <= 2.0 * options.still_radius { spot } else { none }
}

// Whether the pen was still after this many samples, by the time that the next one came.
spec fn was_still(samples: [Sample], count: Int, options: Options) -> Bool {
  0 < count < samples.size and is_still(samples[..count], samples[count].time, options)
}

pub spec fn Checkpoint.agrees_with(self, samples: [Sample], options: Options) -> Bool {
  @count <= samples.size and identical(@spot, spot_after(samples[..@count], options))
}

// If the pen isn't still again, the spot that it had when `samples[from]` came can only be lost.
proof fn spot_stays_until_left(
  samples: [Sample],
  from: Int,
  to: Int,
  spot: Position?,
  options: Options,
) {
  require 0 <= from <= to <= samples.size
  require every count in from + 1..to { not was_still(samples, count, options) }
  require if was_still(samples, from, options) {
    from < to and identical(spot, some(samples[from - 1].position()))
  } else {
    identical(spot, spot_after(samples[..from], options))
  }

  claim identical(
    spot_after(samples[..to], options),
    if spot is some(place) and any at in from..to { has_left(samples[at], place, options) } {
      none
    } else {
      spot
    },
  )

  if to > from {
    prove identical(samples[..to][..to - 1], samples[..to - 1])
    if to > from + 1 { spot_stays_until_left(samples, from, to - 1, spot, options) }
  }
}
