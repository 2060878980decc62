// Moves a knot to a weighted mean of the path around it. The mean looks as far ahead as it looks
// back, so the ink doesn't lag, and it looks less far as the pen speeds up.

import ../geometry { no_longer_than }
import ../pen { Position }
import ./knots { Knot, max_miss, walk_until }

// Smoothing is halved when the pen covers one smoothing radius in this time.
const brisk_time = 40ms

// The path is probed at this many evenly spaced places on each side of the knot.
const probes_per_side = 16

// No knot moves further than this part of the smoothing radius, so that a detail which wasn't
// recognized as a corner can't be wiped out.
const max_shift = 0.25

data Probe { position: Position, pressure: F64 }

pub fn smoothed(knots: [Knot], at: Size, radius: F64) -> Knot {
  require at < knots.size

  knot = knots[at]
  if knot.is_pinned { return knot }

  // Neighbors need about the same reach, or the one that's pulled in further makes a dent.
  first = walk_until(knots, at, :back, other => knot.progress_to(other) >= radius)
  last = walk_until(knots, at, :ahead, other => knot.progress_to(other) >= radius)
  around = knots[first..=last]
  reach = reach_along(around, knot, radius)

  // Summing offsets from the knot keeps precision far from the origin.
  var shift = Position.zero(), pressure_shift = 0.0, total = 0.0
  for step in 1 - probes_per_side..probes_per_side {
    fraction = F64(step) / F64(probes_per_side)
    weight = (1.0 - fraction * fraction).powi(2)
    probe = probe_mirrored(around, knot.along + reach * fraction)
    shift += (probe.position - knot.position) * weight
    pressure_shift += (probe.pressure - knot.pressure) * weight
    total += weight
  }

  shifted = knot.position + no_longer_than(shift / total, max_shift * radius)
  Knot {
    ..knot,
    position: knot.cover.keep_near(shifted, max_miss * radius),
    pressure: knot.pressure + pressure_shift / total,
  }
}

// How far along the path the mean reaches on each side of the knot.
fn reach_along(around: [Knot], knot: Knot, radius: F64) -> F64 {
  require not around.is_empty()

  first = around[0]
  last = around[around.size - 1]
  path = last.along - first.along

  // Speed comes from progress, since a tremor makes a slow pen's path long.
  progress = knot.progress_to(first) + knot.progress_to(last)
  if progress == 0.0 { return 0.0 }
  seconds = (last.time - first.time).float_seconds()
  slowness = seconds / (seconds + brisk_time.float_seconds() * progress / radius)
  wanted = radius * slowness * path / progress

  // The path is mirrored beyond a pin, so the mean can reach past one.
  room_back = if first.is_pinned { path } else { knot.along - first.along }
  room_ahead = if last.is_pinned { path } else { last.along - knot.along }
  min(wanted, min(room_back, room_ahead))
}

// Beyond an end, this probes the path turned half a turn about that end. That lets the ink run
// smoothly right up to a pin without pulling away from it.
fn probe_mirrored(path: [Knot], along: F64) -> Probe {
  require not path.is_empty()

  first = path[0]
  last = path[path.size - 1]
  if first.along <= along <= last.along { return probe_at(path, along) }

  end = if along < first.along { first } else { last }
  inside = probe_at(path, 2.0 * end.along - along)
  Probe {
    position: end.position * 2.0 - inside.position,
    pressure: end.pressure * 2.0 - inside.pressure,
  }
}

fn probe_at(path: [Knot], along: F64) -> Probe {
  require not path.is_empty()

  next = path.partition_point(knot => knot.along <= along)
  before = path[max(next - 1, 0)]
  if next == 0 or next == path.size {
    return Probe { position: before.position, pressure: before.pressure }
  }

  after = path[next]
  fraction = (along - before.along) / (after.along - before.along)
  Probe {
    position: before.position.mix(after.position, fraction),
    pressure: before.pressure + (after.pressure - before.pressure) * fraction,
  }
}
