// The rules that hold for any stroke at all.
import ink { Options, Point, Sample, Stroke }
import vectors { vec2 }
import ./hand { Move, box, distance_to_path, ink_of, scribble, shaken, stroke_of, through }

fn expect_batching_ignored(samples: [Sample], sizes: [u8], options: Options) {
  var stroke = Stroke.new(options), returned = List<Point>(), done = 0
  for size in sizes {
    batch = samples[done..].first_items(Int(size) % 9)
    returned.append(stroke.add(batch))
    done += batch.size
    _ = stroke.preview(batch.last()?.time else 1h)
  }

  returned.append(stroke.add(samples[done..]))
  whole = stroke_of(samples, options)
  expect returned == whole.settled and stroke.settled == whole.settled
  expect stroke.finish() == whole.finish()
  expect stroke.finish()[..returned.size] == returned
}

test "batching and frames change nothing" (moves: List<Move>, sizes: List<u8>) {
  expect_batching_ignored(scribble(moves), sizes, Options {})
}

test "batching and frames change nothing in a tapered stroke" (
  moves: List<Move>,
  sizes: List<u8>,
  taper: u8,
) {
  expect_batching_ignored(scribble(moves), sizes, Options { taper: F64(taper) + 0.5 })
}

test "finishing changes nothing, and the stroke can go on" {
  samples = box(200.0, 100.0)
  var stroke = stroke_of(samples[..101])
  first_side = stroke.finish()
  expect stroke.finish() == first_side and first_side.last()?.position() == vec2(200.0, 0.0)

  _ = stroke.add(samples[101..])
  whole = stroke_of(samples)
  expect stroke.settled == whole.settled and stroke.finish() == whole.finish()
}

test "the ink starts and ends at the pen, and stays near its path" (moves: List<Move>) {
  samples = scribble(moves)
  points = ink_of(samples)
  expect points.first()?.position() == samples.first()?.position()
  expect points.last()?.position() == samples.last()?.position()

  path = samples.map(sample => sample.position())
  for point in points {
    expect 1.0 <= point.width <= 4.0
    expect distance_to_path(point.position(), path) <= 7.0
  }
}

test "the tail reaches the pen, and the settled ink keeps up" {
  var stroke = Stroke.new()
  for sample in shaken(through([(0.0, 0.0), (600.0, 0.0)], 200.0), 0.5) {
    _ = stroke.add([sample])
    preview = stroke.preview(sample.time)
    tail = preview.tail[..preview.tail.size - preview.predicted]
    expect tail.last()?.position() == sample.position()
    expect sample.x - tail[0].x < 32.0
    expect stroke.finish() == stroke.settled + tail
  }
}

test "a taper holds ink back by just its own length, once the reach is known" {
  taper = each(0.5, 11.0, 99.5)
  var stroke = Stroke.new(Options { taper }), blunt = Stroke.new()
  for sample in through([(0.0, 0.0), (300.0, 0.0)], 200.0) {
    _ = stroke.add([sample])
    _ = blunt.add([sample])
    sure = blunt.settled.last()?.x else 0.0
    clear = blunt.settled.filter(point => sure >= 2.0 * taper and sure - point.x >= taper)
    expect stroke.settled.last()?.x == clear.last()?.x

    preview = stroke.preview(sample.time)
    expect stroke.finish() == stroke.settled + preview.tail[..preview.tail.size - preview.predicted]
  }
}

test "a pen that trembles on one spot doesn't grow the tail without end" {
  samples = shaken(through([(0.0, 0.0), (1.0, 0.0)], 0.05), 2.0)
  expect samples.size > 2000 and stroke_of(samples).preview(1h).tail.size < 400
  expect stroke_of(samples, Options { taper: 10.0 }).preview(1h).tail.size < 400
}
