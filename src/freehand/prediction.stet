// Guesses where the pen is about to be, to hide the delay between the hand and the screen.

import ../geometry { signed_angle }
import ../options { Options }
import ../pen { Position, Sample }

// The pen's motion is judged from its last two strides, each of this long.
const stride_time = 16ms

// Many devices report nothing while they're still, so a silence this long means a stop.
const max_silence = 50ms

const tip_points = 4

// Returns a short arc that carries on from the last sample, or nothing if the pen is slow, has
// stopped or has just turned sharply. A tip that overshoots looks worse than one that falls short.
pub fn tip(samples: [Sample], now: Duration, options: Options) -> List<Position> {
  last = samples.last() else return []
  stride = min(stride_time, (last.time - samples[0].time) / 2)
  if stride <= 0s or now - last.time > max_silence { return [] }

  middle = position_at(samples, last.time - stride)
  earlier = middle - position_at(samples, last.time - stride * 2)
  recent = last.position() - middle
  if (earlier + recent).length() <= options.still_radius { return [] }
  heading = recent.normalize() else return []

  // A stride is too long to show that the pen has only just stopped or doubled back.
  latest = last.position() - position_at(samples, last.time - max(stride / 4, 1us))
  if latest.dot(heading) <= 0.0 { return [] }

  turn = signed_angle(earlier, recent)

  // A young stroke's strides are short, and taking more of them would magnify its jitter.
  strides = options.prediction.float_seconds() / stride_time.float_seconds()
  distance = distance_ahead(earlier.length(), recent.length(), strides)
  length = min(distance * turn.cos(), options.max_tip_length)
  if not (length > 0.0) { return [] }

  var positions = List<Position>(), position = last.position()
  step = length / F64(tip_points)
  for index in 0..tip_points {
    // The heading is the pen's direction half a stride ago, and it goes on turning at that rate.
    angle = turn * (0.5 + step * (F64(index) + 0.5) / recent.length())
    position += heading.rotate(geometry.direction(angle)) * step
    positions.push(position)
  }

  positions
}

// How far the pen goes in the next `strides`, given the lengths of the last two. A pen that's
// braking is expected to go on braking until it stops, but one that's speeding up isn't trusted to.
fn distance_ahead(earlier: F64, recent: F64, strides: F64) -> F64 {
  braking = max(earlier - recent, 0.0)
  speed = recent - braking / 2.0
  if speed <= 0.0 { return 0.0 }
  moving = if braking * strides > speed { speed / braking } else { strides }
  (speed - braking * moving / 2.0) * moving
}

// Where the pen was at an earlier time. Samples that share a time are taken to be spread evenly
// since the time before.
fn position_at(samples: [Sample], time: Duration) -> Position {
  require not samples.is_empty(), samples[0].time <= time < samples[samples.size - 1].time

  next = samples.partition_point(sample => sample.time <= time)
  start = samples[next - 1].time
  end = samples[next].time
  steps = 1 + samples[next + 1..].partition_point(sample => sample.time <= end)
  progress = F64(steps) * (time - start).float_seconds() / (end - start).float_seconds()
  step = progress.floor().to_int_clamped(0, steps - 1)
  samples[next + step - 1].position().mix(samples[next + step].position(), progress - F64(step))
}
