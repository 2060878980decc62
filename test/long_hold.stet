// Holds the pen at the end of a line for far more samples than a real hold has. It checks the
// offer, and that no way of holding costs much more than drawing does, however the samples are
// timed.
import ink { Sample, Stroke }

const sample_count = 200_000

table Timing           | start: Duration | interval: Duration {
  steady               | 500ms           | 1ms
  dense                | 500ms           | 5us
  stuck_before_a_pause | 500ms           | 0s
  stuck_in_a_pause     | 1100ms          | 0s
}

// None of these goes far enough to end a pause that has begun.
type Sway = narrow | orbit | wide_orbit | spiral | drift | two_jolts

// The pen's offset from the end of the line.
fn Sway.offset(self, at: Int) -> (F64, F64) {
  angle = F64(at)
  progress = F64(at) / F64(sample_count)
  match self {
    :narrow => (angle.sin(), (1.3 * angle).cos())
    :orbit => on_circle(1.999, angle)
    :wide_orbit => on_circle(2.001, angle)
    :spiral => on_circle(2.1 + progress, angle)
    :drift => (8.001 * (progress - 0.5), 0.0)
    // Each of the other samples is too far from just one of the jolts.
    :two_jolts => match at % 80_000 {
      0 => (0.0, 3.5)
      30_000 => (0.0, -3.5)
      else => (0.0, if at % 2 == 0 { 1.0 } else { -1.0 })
    }
  }
}

fn on_circle(radius: F64, angle: F64) -> (F64, F64) { (radius * angle.cos(), radius * angle.sin()) }

fn line(count: Size) -> List<Sample> {
  List.filled_by(count, at => Sample { x: 4.0 * F64(at), y: 0.0, pressure: 0.5, time: 10ms * at })
}

fn held_line(sway: Sway, timing: Timing) -> List<Sample> {
  line(51) + List.filled_by(sample_count, at => {
    (x, y) = sway.offset(at)
    Sample { x: 200.0 + x, y, pressure: 0.5, time: timing.start + timing.interval * at }
  })
}

table is_paused_at_end(sway: Sway, timing: Timing) -> Bool {
  _                           | :stuck_before_a_pause => false
  _                           | :stuck_in_a_pause     => true
  :narrow or :orbit or :drift | _                     => true
  :two_jolts                  | :steady               => true
  _                           | _                     => false
}

data Outcome { is_line_offered: Bool, cost: Duration }

// Adds the samples one by one and previews. Then the pen leaves, so that no work stays put off.
fn draw(samples: [Sample]) -> Outcome {
  start = Clock.monotonic()
  var stroke = Stroke.new()
  for sample in samples { _ = stroke.add([sample]) }
  last = samples[samples.size - 1]
  is_line_offered = stroke.preview(last.time).offer?.shape is some(:line(_))
  _ = stroke.add([Sample { ..last, y: 100.0 }])
  Outcome { is_line_offered, cost: Clock.monotonic() - start }
}

fn main() {
  drawing = draw(line(sample_count)).cost
  Console.print("drawing: {drawing}")
  for sway in Sway.all {
    for timing in Timing.all {
      outcome = draw(held_line(sway, timing))
      name = "{sway.name}, {timing.name}"
      Console.print("{name}: {outcome.cost}")
      if outcome.is_line_offered != is_paused_at_end(sway, timing) { panic("{name}: wrong offer") }

      // A cost that grew with the hold would be hundreds of times the drawing's. The factor leaves
      // room for a busy machine.
      if outcome.cost > drawing * 40 { panic("{name}: far slower than drawing") }
    }
  }
}
