// Which kinds of shape may be offered, and which one wins when several fit.
import ink { Kind, Options, Sample }
import ./hand { around, offer_for, through }

fn kind_among(kinds: [Kind], samples: [Sample]) -> Kind? {
  offer_for(samples, Options { shape_kinds: kinds })?.shape.kind()
}

fn neat(kind: Kind) -> List<Sample> {
  match kind {
    :line => through([(0.0, 0.0), (200.0, 0.0)], 200.0)
    :circle => around(60.0, 1.0, 200)
  }
}

test "a kind is offered by default or by itself, and not if it's left out" {
  kind = each(Kind.all)
  samples = neat(kind)
  expect offer_for(samples)?.shape.kind() == kind
  expect kind_among([kind], samples) == kind
  expect kind_among(Kind.all.filter(other => other != kind), samples) != kind
  expect kind_among([], samples) is none
}
