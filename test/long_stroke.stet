// Draws strokes far longer than a real one, checks that the tail stays short and that a pause still
// brings the right offer, and prints what each frame costs.
import ink { Sample, Stroke }
import math { tau }
import random

const sample_count = 200_000
const samples_per_frame = 16

// Draws at 1,000 samples a second with a shaky hand, and returns whether a pause brings an offer.
fn is_offered_after(name: Str, position_at: fn(F64) -> (F64, F64)) -> Bool {
  var rng = random.new(1), samples = List<Sample>()
  for at in 0..sample_count {
    (x, y) = position_at(F64(at) / 1000.0)
    shaken_x = x + 4.0 * rng.float()
    samples.push(Sample { x: shaken_x, y: y + 4.0 * rng.float(), pressure: 0.5, time: 1ms * at })
  }

  var stroke = Stroke.new(), adding = 0s, previewing = 0s, longest_tail = 0
  for batch in samples.chunks(samples_per_frame) {
    start = Clock.monotonic()
    _ = stroke.add(batch) catch error { panic("{error}") }
    added = Clock.monotonic()
    longest_tail = max(longest_tail, stroke.preview(batch[0].time).tail.size)
    adding += added - start
    previewing += Clock.monotonic() - added
  }

  if longest_tail > 1000 { panic("the tail grew to {longest_tail} points") }

  pause_start = Clock.monotonic()
  offer = stroke.preview(1h).offer
  pausing = Clock.monotonic() - pause_start
  frames = sample_count / samples_per_frame
  Console.print(
    "{name}: {adding / frames} to add and {previewing / frames} to preview a frame, {pausing} to fit"
  )

  // A fit is cheaper than the drawing, unless its cost grows faster than the stroke. The factor
  // leaves room for a busy machine.
  if pausing > (adding + previewing) * 20 { panic("one fit took far longer than the drawing") }
  offer is not none
}

// Goes once around a huge circle, and then hops to and fro along it where it began.
fn lap_and_hop(seconds: F64, start: F64) -> (F64, F64) {
  radius = 1e7
  hop = 20.0 * (500.0 * tau * seconds).cos()
  angle = if seconds < 100.0 { tau * seconds / 100.0 } else { hop / radius }
  (radius * (start + angle).cos(), radius * (start + angle).sin())
}

fn main() -> u8 {
  is_line = is_offered_after("line", seconds => (100.0 * seconds, 0.0))
  is_circle = is_offered_after("laps", seconds => (300.0 * seconds.cos(), 300.0 * seconds.sin()))
  is_blot_a_shape = is_offered_after("trembling", _ => (0.0, 0.0))
  is_huge_circle = [90.0, 180.0, 270.0, 0.0].all(degrees => {
    is_offered_after("hopping at {degrees}°", seconds => lap_and_hop(seconds, degrees.to_radians()))
  })

  if is_line and is_circle and is_huge_circle and not is_blot_a_shape { 0 } else { 1 }
}
