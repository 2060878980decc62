// Decides whether the pen has paused. It takes more movement to end a pause than to prevent one, so
// that a shaky hand keeps its offer.

import ../options { Options }
import ../pen { Position, Sample, is_in_order }
import ./stillness

// The pause's spot as it was after a stroke's first `count` samples. Only the pen's last stillness
// matters, and it takes a whole hold time's samples to confirm one. So the later samples are judged
// many at a time, newest first.
pub type Checkpoint { count: Size = 0, spot: Position? = none }

pub fn Checkpoint.new() -> Checkpoint { Checkpoint {} }

// Call this after each new sample.
pub fn Checkpoint.keep_up(edit self, samples: [Sample], options: Options) {
  require @count <= samples.size
  proved require is_in_order(samples), @agrees_with(samples, options)
  claim @agrees_with(samples, options)

  if @is_far_behind(samples, options) {
    self = Checkpoint { count: samples.size, spot: @latest_spot(samples, options) }
  }
}

// This only affects speed: moving up sooner costs `add` more, and later costs each preview more.
// The limit on the number of samples grows with the stroke, since one hold time may span all of it.
fn Checkpoint.is_far_behind(self, samples: [Sample], options: Options) -> Bool {
  require @count <= samples.size

  [oldest, .., last] = samples[@count..] else return false
  last.time - oldest.time >= options.hold_time
    or has_left(last, oldest.position(), options)
    or samples.size - @count > @count / 64
}

pub fn Checkpoint.is_paused(self, samples: [Sample], now: Duration, options: Options) -> Bool {
  require @count <= samples.size
  proved require is_in_order(samples), @agrees_with(samples, options)
  claim result == has_paused(samples, now, options)

  stillness.is_holding(samples, now, options) or @latest_spot(samples, options) is not none
}

fn Checkpoint.latest_spot(self, samples: [Sample], options: Options) -> Position? {
  require @count <= samples.size
  proved require is_in_order(samples), @agrees_with(samples, options)
  claim identical(result, spot_after(samples, options))

  (count, spot) = match stillness.last_still_count(samples, @count, options) {
    some(still) => (still, some(samples[still - 1].position()))
    none => (@count, @spot)
  }

  proof spot_stays_until_left(samples, count, samples.size, spot, options)
  place = try spot
  if samples[count..].any(sample => has_left(sample, place, options)) { none } else { place }
}

// How far the pen may go from a pause's spot without ending the pause.
pub fn radius(options: Options) -> F64 { 2.0 * options.still_radius }

pub fn has_left(sample: Sample, spot: Position, options: Options) -> Bool {
  not ((sample.position() - spot).length() <= radius(options))
}

// A pause begins when the pen is still, and lasts for as long as it has a spot.
pub spec fn has_paused(samples: [Sample], now: Duration, options: Options) -> Bool {
  stillness.is_still(samples, now, options) or spot_after(samples, options) is not none
}

// Where the pen was last still before the latest sample came, unless a sample has since landed more
// than twice the still radius from there.
spec fn spot_after(samples: [Sample], options: Options) -> Position? {
  [.., previous, last] = samples else return none
  earlier = samples[..samples.size - 1]
  spot = if stillness.is_still(earlier, last.time, options) {
    previous.position()
  } else {
    try spot_after(earlier, options)
  }

  if (last.position() - spot).length() <= 2.0 * options.still_radius { spot } else { none }
}

pub spec fn Checkpoint.agrees_with(self, samples: [Sample], options: Options) -> Bool {
  @count <= samples.size and identical(@spot, spot_after(samples[..@count], options))
}

// If the pen isn't still again, the spot that it had when `samples[from]` came can only be lost.
proof fn spot_stays_until_left(
  samples: [Sample],
  from: Int,
  to: Int,
  spot: Position?,
  options: Options,
) {
  require 0 <= from <= to <= samples.size
  require every count in from + 1..to { not stillness.was_still(samples, count, options) }
  require if stillness.was_still(samples, from, options) {
    from < to and identical(spot, some(samples[from - 1].position()))
  } else {
    identical(spot, spot_after(samples[..from], options))
  }

  claim identical(
    spot_after(samples[..to], options),
    if spot is some(place) and any at in from..to { has_left(samples[at], place, options) } {
      none
    } else {
      spot
    },
  )

  if to > from + 1 { spot_stays_until_left(samples, from, to - 1, spot, options) }
}
