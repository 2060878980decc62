// Tapers strokes far longer than a real one. It checks that no taper makes adding samples slow, and
// that a usual one keeps the tail short.
import ink { Length, Options, Sample, Stroke }
import random

const sample_count = 200_000

// Each is drawn at 1,000 samples a second.
table Manner | step: F64 | jitter: F64 {
  line       | 2.0       | 1.0
  slow_line  | 0.1       | 4.0
  rest       | 0.0       | 4.0
  wild_rest  | 0.0       | 30.0
}

fn Manner.samples(self) -> List<Sample> {
  var rng = random.new(1)
  List.filled_by(sample_count, at => {
    x = @step * F64(at) + @jitter * rng.float()
    Sample { x, y: @jitter * rng.float(), pressure: 0.5, time: 1ms * at }
  })
}

data Outcome { adding: Duration, previewing: Duration, tail_size: Size }

// Adds the samples one by one, and previews once.
fn draw(samples: [Sample], taper: Length?) -> Outcome {
  start = Clock.monotonic()
  var stroke = Stroke.new(Options { taper, shape_tolerance: none })
  for sample in samples { _ = stroke.add([sample]) }
  added = Clock.monotonic()
  tail_size = stroke.preview(0s).tail.size
  Outcome { adding: added - start, previewing: Clock.monotonic() - added, tail_size }
}

fn main() {
  for manner in Manner.all {
    samples = manner.samples()
    blunt = draw(samples, none)
    Console.print("{manner.name}, no taper: {blunt}")
    for taper in [1e-9, 10.0, 100.0, 1e5, 1e12] {
      outcome = draw(samples, taper)
      name = "{manner.name}, taper {taper}"
      Console.print("{name}: {outcome}")
      if taper <= 100.0 and outcome.tail_size > 1000 { panic("{name}: the tail is long") }

      // A cost that grew with the held ink would be hundreds of times as much. The factor leaves
      // room for a busy machine.
      if outcome.adding > blunt.adding * 20 { panic("{name}: far slower than with no taper") }
    }
  }
}
