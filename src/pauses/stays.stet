// Finds every place where the pen has paused, and not just the latest.

import ../options { Options }
import ../pen { Position, Sample, is_in_order }
import ./pause { has_left }
import ./stillness

// An unbroken run of samples, none of which is far enough from the spot to end a pause there.
pub data Stay { spot: Position, from: Size, to: Size }

// The stays are in order, and take in each pause and the hold time that began it. A creeping pen
// has one after another. The last sample is always in one, since a silence may follow it.
pub fn find(samples: [Sample], options: Options) -> List<Stay> {
  proved require is_in_order(samples)
  claim every stay in result { stay.from < stay.to <= samples.size }

  var stays = List<Stay>(), searched: Size = 0, taken: Size = 0
  while max(searched, taken) < samples.size {
    decreases samples.size - searched

    // Within one hold time, the stay around the last stillness takes in any earlier one's hold.
    until = hold_end(samples, max(searched, taken), options)
    if stillness.last_still_count(samples[..until], searched, options) is some(count) {
      stay = Stay.around(count - 1, samples, taken, options)
      if stay.from < stay.to { stays.push(stay) }
      taken = stay.to
    }

    searched = until
  }

  if taken < samples.size {
    stays.push(Stay.around(samples.size - 1, samples, taken, options))
  }

  stays
}

// The index of the first later sample that's a whole hold time later, or else the size.
fn hold_end(samples: [Sample], start: Size, options: Options) -> Size {
  require start < samples.size
  claim start < result <= samples.size

  began = samples[start].time
  later = samples[start + 1..]
  start + 1 + later.partition_point(sample => sample.time - began < options.hold_time)
}

// Leaves out the samples before `taken`, even if the spot's own is among them.
fn Stay.around(at: Size, samples: [Sample], taken: Size, options: Options) -> Stay {
  require at < samples.size, taken < samples.size
  claim taken <= result.from <= result.to <= samples.size
  claim if taken <= at { result.from < result.to }

  spot = samples[at].position()
  var from: Size = max(at, taken), to: Size = max(at + 1, taken)
  while from > taken and not has_left(samples[from - 1], spot, options) { from -= 1 }
  while to < samples.size and not has_left(samples[to], spot, options) { to += 1 }
  Stay { spot, from, to }
}
