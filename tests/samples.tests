// Which samples are accepted, and what a refusal leaves behind.
import ink { BadSample, Options, Point, Sample, Stroke }

const first = Sample { x: 1.0, y: 2.0, pressure: 0.5, time: 10ms }

test "a stroke with no samples is empty" {
  var stroke = Stroke.new()
  expect stroke.add([]).is_empty() and stroke.finish().is_empty()
}

test "pressure sets the width" {
  (pressure, width) = each((0.0, 2.0), (0.25, 4.0), (1.0, 10.0))
  var stroke = Stroke.new(Options { min_width: 2.0, max_width: 10.0 })
  _ = stroke.add([Sample { ..first, pressure }])
  expect stroke.finish() == [Point { x: 1.0, y: 2.0, width }]
}

test "a batch with a bad sample is refused whole, and the stroke can go on" {
  good = Sample { x: 50.0, y: 2.0, pressure: 0.5, time: 20ms }
  (bad, flaw) = each(
    (Sample { ..good, x: F64.nan() }, ink.Flaw.position_out_of_range),
    (Sample { ..good, y: F64.infinity() }, ink.Flaw.position_out_of_range),
    (Sample { ..good, x: -1.1e12 }, ink.Flaw.position_out_of_range),
    (Sample { ..good, pressure: F64.nan() }, ink.Flaw.pressure_out_of_range),
    (Sample { ..good, pressure: -0.01 }, ink.Flaw.pressure_out_of_range),
    (Sample { ..good, pressure: 1.01 }, ink.Flaw.pressure_out_of_range),
    (Sample { ..good, time: 19ms }, ink.Flaw.time_went_backward),
  )

  var stroke = Stroke.new()
  _ = stroke.add([first])
  before = stroke.finish()
  expect stroke.add([good, bad]) fails BadSample { index: 1, flaw }
  expect stroke.finish() == before

  _ = stroke.add([good])
  expect stroke.finish().last()?.x == 50.0
}

test "time can repeat between batches, but can't go back" {
  var stroke = Stroke.new()
  _ = stroke.add([first])
  _ = stroke.add([first])
  expect stroke.add([Sample { ..first, time: 9ms }]) fails BadSample {
    index: 0,
    flaw: :time_went_backward,
  }
}

test "a refusal names a bad coordinate first, then a bad pressure, and then a bad time" {
  (x, pressure, message) = each(
    (2e12, 2.0, "sample 1 has a coordinate that isn't from -1e12 to 1e12"),
    (0.0, 2.0, "sample 1 has a pressure that isn't from 0 to 1"),
    (0.0, 0.5, "sample 1 is earlier than the one before it"),
  )

  var stroke = Stroke.new()
  _ = stroke.add([first, Sample { x, y: 0.0, pressure, time: 0s }]) catch failure {
    expect "{failure}" == message
    return
  }

  panic("the batch was accepted")
}

expect "{BadSample { index: 3, flaw: :pressure_out_of_range }}"
  == "sample 3 has a pressure that isn't from 0 to 1"
