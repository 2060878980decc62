// Trembling during a pause barely changes an offer, and creeping still draws one.
import ink { Kind, Offer, Options, Sample }
import math { tau }
import vectors { vec2 }
import ./hand { Spot, around, offer_for, stroke_of, visiting, walk }

// The light pressure gives a width of 1.6, and the hard one 4.
fn light(samples: [Sample]) -> List<Sample> {
  samples.map(sample => Sample { ..sample, pressure: 0.2 })
}

fn hard(samples: [Sample]) -> List<Sample> {
  samples.map(sample => Sample { ..sample, pressure: 1.0 })
}

// Stamps the samples 10 ms apart.
fn in_turn(samples: [Sample]) -> List<Sample> {
  List.filled_by(samples.size, at => Sample { ..samples[at], time: 10ms * at })
}

fn shaky_hold(spot: Spot, seconds: Size, height: F64) -> List<Sample> {
  hard(visiting(List.filled_by(100 * seconds, at => {
    angle = tau * F64(at + 1) / 100.0
    spot + vec2((8.3 * angle).sin(), (9.4 * angle).sin()) * height
  })))
}

fn is_light(offer: Offer?, kind: Kind) -> Bool {
  offer is some(found) and found.shape.kind() == kind and found.points[0].width.is_near(1.6, 0.3)
}

test "an offer keeps its width in every frame of a long, shaky hold" {
  set_time_limit(120s)
  line = walk([(0.0, 0.0), (100.0, 0.0)])
  (kind, drawn, height, options) = each(
    (Kind.line, line, 2.5, Options {}),
    (Kind.line, line, 3.0, Options { still_radius: 6.0, shape_tolerance: 9.0 }),
    (Kind.circle, around(30.0, 1.0, 120), 2.5, Options {}),
  )

  samples = in_turn(light(drawn) + shaky_hold(drawn[drawn.size - 1].position(), 30, height))
  var stroke = stroke_of(samples[..drawn.size], options), has_come = false
  for sample in samples[drawn.size..] {
    _ = stroke.add([sample])
    offer = stroke.preview(sample.time).offer
    has_come = has_come or offer is not none
    if has_come { expect is_light(offer, kind) }
  }

  expect has_come
}

test "a line keeps its width after a shaky rest in its middle" {
  samples = light(walk([(0.0, 0.0), (100.0, 0.0)]))
    + shaky_hold(vec2(100.0, 0.0), 10, 2.5)
    + light(walk([(102.0, 0.0), (200.0, 0.0)]))

  expect is_light(offer_for(in_turn(samples)), :line)
}

test "a pen that creeps so slowly that it's paused still draws a line" {
  samples = visiting(List.filled_by(2001, at => vec2(0.05 * F64(at), 0.0)))
  offer = offer_for(samples, wait: each(0s, 1s)) else panic("no offer")
  expect offer.shape is :line(line)
    and line.start.length() < 1e-9
    and (line.end - vec2(100.0, 0.0)).length() < 1e-9

  expect offer.points[0].width.is_near(2.5, 1e-9)
}
