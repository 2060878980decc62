// Which kinds of shape may be offered, and which one wins when several fit.
import ink { Kind, Options, Sample }
import ./hand { around, box, offer_for, oval, through, triangle, turned }

fn kind_among(kinds: [Kind], samples: [Sample]) -> Kind? {
  offer_for(samples, Options { shape_kinds: kinds })?.shape.kind()
}

fn neat(kind: Kind) -> List<Sample> {
  match kind {
    :line => through([(0.0, 0.0), (200.0, 0.0)], 200.0)
    :circle => around(60.0, 1.0, 200)
    :ellipse => oval(100.0, 50.0)
    :rectangle => box(200.0, 100.0)
    :triangle => triangle()
  }
}

test "a kind is offered by default or by itself, and not if it's left out" {
  kind = each(Kind.all)
  samples = neat(kind)
  expect offer_for(samples)?.shape.kind() == kind
  expect kind_among([kind], samples) == kind
  expect kind_among(Kind.all.filter(other => other != kind), samples) != kind
  expect kind_among([], samples) is none
}

test "a small square is only a circle if it can't be a rectangle" {
  square = box(50.0, 50.0)
  expect kind_among([:circle, :rectangle], square) == :rectangle
  expect kind_among([:line], square) is none and kind_among([], square) is none

  offer = offer_for(square, Options { shape_kinds: [:line, :circle] })
  expect offer?.shape is some(:circle(circle)) and circle.radius.is_near(28.8, 0.1)
}

test "a small ring is only a rectangle if it can't be a circle" {
  ring = around(15.0, 1.0, 100)
  expect kind_among([:rectangle, :circle], ring) == :circle
  expect kind_among([:rectangle], ring) == :rectangle
}

test "a nearly round oval is only an ellipse if it can't be a circle" {
  samples = oval(84.0, 80.0)
  offer = offer_for(samples)
  expect offer?.shape is some(:circle(circle)) and circle.radius.is_near(82.0, 0.5)
  expect offer == offer_for(samples, Options { shape_kinds: [:line, :circle] })
  expect offer_for(samples, Options { shape_kinds: [:ellipse] })?.shape is some(:ellipse(ellipse))
    and ellipse.first_radius.is_near(84.0, 0.5)
    and ellipse.second_radius.is_near(80.0, 0.5)
}

test "an ellipse beats a circle once it's 1.25 times as long as it's wide" {
  (long, kind) = each((49.7, Kind.circle), (50.3, Kind.ellipse))
  samples = each(oval(long, 40.0), oval(40.0, long))
  expect kind_among([:circle], samples) == :circle and kind_among(Kind.all, samples) == kind
}

test "lines and triangles are never leveled" {
  samples = turned(neat(each(Kind.line, Kind.triangle)), 2.0)
  offer = offer_for(samples) else panic("no offer")
  for point in offer.points {
    expect samples.any(sample => (sample.position() - point.position()).length() < 0.01)
  }
}
