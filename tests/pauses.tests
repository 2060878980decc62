// When a pause begins and ends, as seen by whether a straight line is offered.
import ink { Options, Sample, Stroke }
import math { tau }
import vectors { vec2 }
import ./hand { sample_at, stroke_of }

// It ends at (200, 0) at 500 ms, and its sample before that is just within the still radius.
fn line() -> List<Sample> { List.filled_by(51, at => on_axis(4.0 * F64(at), 10ms * at)) }

fn on_axis(x: F64, time: Duration) -> Sample { sample_at(vec2(x, 0.0), time) }

fn is_line_offered(stroke: Stroke, now: Duration) -> Bool {
  offer = stroke.preview(now).offer else return false
  expect offer.shape is :line(_)
  true
}

test "a shaky hold brings an offer once, and it stays" {
  height = each(2.0, 1.5, 2.5)
  var stroke = stroke_of(line())
  for report in 1..=500 {
    angle = tau * F64(report) / 100.0
    sway = vec2((8.3 * angle).sin(), (9.4 * angle).sin()) * height
    time = 500ms + 10ms * report
    _ = stroke.add([sample_at(vec2(200.0, 0.0) + sway, time)])
    expect is_line_offered(stroke, time) == (time >= 990ms)
  }
}

test "a pause begins when the pen is still" {
  stroke = stroke_of(line())
  expect not is_line_offered(stroke, 989ms) and is_line_offered(stroke, 990ms)
}

test "a pause lasts out to exactly twice the still radius, though nobody previewed it" {
  expect is_line_offered(stroke_of(line() + [on_axis(208.0, 1100ms)]), 1100ms)

  further = stroke_of(line() + [on_axis(208.5, 1100ms)])
  expect not is_line_offered(further, each(1100ms, 1599ms))
  expect is_line_offered(further, 1600ms)
}

test "a move that wouldn't end a pause does prevent one" {
  stroke = stroke_of(line() + [on_axis(206.0, 900ms)])
  expect not is_line_offered(stroke, each(1000ms, 1399ms))
  expect is_line_offered(stroke, 1400ms)
}

test "a silence counts up to and including the next sample's time" {
  (time, is_offered) = each((990ms - 1us, false), (990ms, true))
  expect is_line_offered(stroke_of(line() + [on_axis(206.0, time)]), time) == is_offered
}

test "coming back doesn't revive a pause" {
  stroke = stroke_of(line() + [on_axis(209.0, 1100ms), on_axis(204.0, 1110ms)])
  expect not is_line_offered(stroke, each(1110ms, 1609ms))
  expect is_line_offered(stroke, 1610ms)
}

test "the spot only moves when the pen is still again" {
  (time, is_offered) = each((1200ms, false), (1700ms, true))
  stroke = stroke_of(line() + [on_axis(206.0, 1100ms), on_axis(212.0, time)])
  expect is_line_offered(stroke, time) == is_offered
}

test "the samples of a pause have to be within the tolerance too" {
  samples = line() + [sample_at(vec2(200.0, 7.0), 1100ms)]
  expect is_line_offered(stroke_of(samples), 1100ms)
  expect not is_line_offered(stroke_of(samples, Options { shape_tolerance: 2.0 }), 1100ms)
}

test "slow tracing is never a pause" {
  var stroke = Stroke.new()
  for at in 0..=1000 {
    _ = stroke.add([on_axis(0.1 * F64(at), 10ms * at)])
    expect not is_line_offered(stroke, 10ms * at)
  }
}
