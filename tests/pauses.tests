// When a pause begins and ends, as seen by whether a straight line is offered.
import ink { BadSample, Options, Sample, Stroke }
import math { tau }
import random
import vectors { vec2 }
import ./hand { is_still_at, sample_at, shaky_hold, stroke_of, with_pressure }

// It ends at (200, 0) at 500 ms, and its sample before that is just within the still radius.
fn line() -> List<Sample> { List.filled_by(51, at => on_axis(4.0 * F64(at), 10ms * at)) }

fn on_axis(x: F64, time: Duration) -> Sample { sample_at(vec2(x, 0.0), time) }

fn is_line_offered(stroke: Stroke, now: Duration) -> Bool {
  offer = stroke.preview(now).offer else return false
  expect offer.shape is :line(_)
  true
}

test "a shaky hold brings an offer once, and it stays" {
  height = each(2.0, 1.5, 2.5)
  var stroke = stroke_of(line())
  for sample in with_pressure(shaky_hold(vec2(200.0, 0.0), 5, height), 0.5) {
    time = 500ms + sample.time
    _ = stroke.add([Sample { ..sample, time }])
    expect is_line_offered(stroke, time) == (time >= 990ms)
  }
}

test "a pause begins when the pen is still" {
  stroke = stroke_of(line())
  expect not is_line_offered(stroke, 989ms) and is_line_offered(stroke, 990ms)
}

test "a pause lasts out to exactly twice the still radius, though nobody previewed it" {
  expect is_line_offered(stroke_of(line() + [on_axis(208.0, 1100ms)]), 1100ms)

  further = stroke_of(line() + [on_axis(208.5, 1100ms)])
  expect not is_line_offered(further, each(1100ms, 1599ms))
  expect is_line_offered(further, 1600ms)
}

test "a move that wouldn't end a pause does prevent one" {
  stroke = stroke_of(line() + [on_axis(206.0, 900ms)])
  expect not is_line_offered(stroke, each(1000ms, 1399ms))
  expect is_line_offered(stroke, 1400ms)
}

test "a silence counts up to and including the next sample's time" {
  (time, is_offered) = each((990ms - 1us, false), (990ms, true))
  expect is_line_offered(stroke_of(line() + [on_axis(206.0, time)]), time) == is_offered
}

test "coming back doesn't revive a pause" {
  stroke = stroke_of(line() + [on_axis(209.0, 1100ms), on_axis(204.0, 1110ms)])
  expect not is_line_offered(stroke, each(1110ms, 1609ms))
  expect is_line_offered(stroke, 1610ms)
}

test "the spot only moves when the pen is still again" {
  (time, is_offered) = each((1200ms, false), (1700ms, true))
  stroke = stroke_of(line() + [on_axis(206.0, 1100ms), on_axis(212.0, time)])
  expect is_line_offered(stroke, time) == is_offered
}

test "the samples of a pause have to be within the tolerance too" {
  samples = line() + [sample_at(vec2(200.0, 7.0), 1100ms)]
  expect is_line_offered(stroke_of(samples), 1100ms)
  expect not is_line_offered(stroke_of(samples, Options { shape_tolerance: 2.0 }), 1100ms)
}

test "a sample from far in the future ends a long silence, and the clock has to catch up" {
  var stroke = stroke_of(line() + [on_axis(206.0, 1000h)])
  expect is_line_offered(stroke, 510ms)
  expect stroke.add([on_axis(212.0, 520ms)]) fails BadSample { index: 0, flaw: :time_went_backward }
  _ = stroke.add([on_axis(212.0, 1000h)])
  expect stroke.finish().last()?.x == 212.0
}

test "a sample that's delivered late can show that a silence was no pause" {
  var stroke = stroke_of(line())
  expect is_line_offered(stroke, 1000ms)
  _ = stroke.add([on_axis(206.0, 900ms)])
  expect not is_line_offered(stroke, 1000ms)
}

test "slow tracing is never a pause" {
  var stroke = Stroke.new()
  for at in 0..=1000 {
    _ = stroke.add([on_axis(0.1 * F64(at), 10ms * at)])
    expect not is_line_offered(stroke, 10ms * at)
  }
}

// The rule in README.md and NOTES.md, worked out slowly from the whole stroke.
fn is_paused_at(now: Duration, samples: [Sample], options: Options) -> Bool {
  for at, spot in reverse samples {
    silence_end = samples.get(at + 1)?.time else max(now, spot.time)
    if is_still_at(silence_end, samples[..=at], options) {
      return not samples[at..].any(sample => {
        (sample.position() - spot.position()).length() > 2.0 * options.still_radius
      })
    }
  }

  false
}

// Adds the samples to the line in batches, and previews before, at and after the end of each.
fn expect_offer_just_in_pauses(samples: [Sample], batch_size: Size, options: Options) {
  var stroke = stroke_of(line(), options)
  for batch in samples.chunks(batch_size) {
    _ = stroke.add(batch)
    fitted = stroke.preview(24h).offer
    for wait in [-10ms, 0s, 250ms] {
      now = batch[batch.size - 1].time + wait
      expected = if is_paused_at(now, stroke.samples, options) { fitted } else { none }
      expect stroke.preview(now).offer == expected
    }
  }
}

table Wait    | length: Duration {
  instant     | 0s
  report      | 10ms
  slow_report | 50ms
  half_hold   | 250ms
  hold        | 500ms
}

// Whole places and round times often land exactly on a limit.
test "a shape is offered just during a pause, wherever the pen hops" (
  hops: List<(i8, i8, Wait)>,
  hold: Wait,
  batch: u8,
) {
  var samples = List<Sample>(), time = 500ms
  for (x, y, wait) in hops {
    time += wait.length
    samples.push(sample_at(vec2(200.0 + F64(x % 10), F64(y % 4)), time))
  }

  options = Options { hold_time: hold.length, shape_tolerance: 40.0 }
  expect_offer_just_in_pauses(samples, 1 + Int(batch) % 4, options)
}

test "a shape is offered just during a pause, however the pen trembles and drifts" (seed: u32) {
  var rng = random.new(seed), samples = List<Sample>(), middle = vec2(200.0, 0.0), time = 500ms
  radius = 1.0 + 4.0 * rng.float()
  for _ in 0..6 {
    height = 0.8 * radius * rng.float()
    drift = vec2(rng.float() - 0.5, rng.float() - 0.5) * (0.1 * radius * rng.float())
    for _ in 0..rng.below(60) {
      time += 10ms * rng.below(4)
      middle += drift
      angle = tau * rng.float()
      samples.push(sample_at(middle + vec2(angle.cos(), angle.sin()) * height * rng.float(), time))
    }
  }

  options = Options { still_radius: radius, shape_tolerance: 40.0 }
  expect_offer_just_in_pauses(samples, 1 + rng.below(4), options)
}
