// A long, thin figure is offered wherever it's begun.
import ink { Kind, Sample }
import vectors { vec2 }
import ./hand { in_turn, offer_for, shaky_hold, stroke_of, walk }

fn thin_triangle() -> List<Sample> {
  walk([(700.0, 0.0), (1500.0, 0.0), (1500.0, 20.0), (0.0, 0.0), (700.0, 0.0)])
}

test "a thin triangle or box is offered from partway along a side" {
  expect offer_for(thin_triangle())?.shape.kind() == Kind.triangle

  places = [(700.0, 0.0), (3000.0, 0.0), (3000.0, 20.0), (0.0, 20.0), (0.0, 0.0), (700.0, 0.0)]
  expect offer_for(walk(places))?.shape.kind() == Kind.rectangle
}

test "a thin triangle's offer stays through a trembling hold" {
  hold = shaky_hold(vec2(700.0, 0.0), 5, 1.0).map(sample => Sample { ..sample, pressure: 0.5 })
  samples = in_turn(thin_triangle() + hold)
  var stroke = stroke_of(samples[..samples.size - 440])
  for sample in samples.last_items(440) {
    _ = stroke.add([sample])
    expect stroke.preview(sample.time).offer?.shape.kind() == Kind.triangle
  }
}
