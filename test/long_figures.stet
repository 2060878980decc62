// Draws each closed figure with many samples, and checks the offer and what its preview costs.
import ink { Kind, Sample, Stroke }
import math { tau }
import random
import vectors { Vec2, vec2 }

table Load | sample_count: Size | budget: Duration | tries: Int {
  long     | 2000               | 4ms              | 100
  vast     | 200_000            | 1s               | 3
}

type Manner = slowly | in_laps | then_held

// How many times the pen has gone around by this sample.
fn Manner.turns(self, at: Int, sample_count: Size) -> F64 {
  match self {
    :slowly => F64(at) / F64(sample_count)
    :in_laps => F64(at) / 250.0
    :then_held => min(F64(at) / 250.0, 1.0)
  }
}

table Figure | kind: Kind | sides: F64 | height: F64 {
  ring       | :circle    | 1e6        | 300.0
  oval       | :ellipse   | 1e6        | 150.0
  box        | :rectangle | 4.0        | 300.0
  wedge      | :triangle  | 3.0        | 200.0
}

fn Figure.corner(self, index: F64) -> Vec2<F64> {
  angle = tau * index / @sides
  vec2(300.0 * angle.cos(), @height * angle.sin())
}

fn Figure.samples(self, manner: Manner, count: Size) -> List<Sample> {
  var rng = random.new(1)
  List.filled_by(count, at => {
    side = @sides * manner.turns(at, count)
    place = @corner(side.floor()).mix(@corner(side.floor() + 1.0), side - side.floor())
    shaken = place + vec2(rng.float(), rng.float()) * 4.0
    Sample { x: shaken.x, y: shaken.y, pressure: 0.5, time: 4ms * at }
  })
}

// Returns the least cost of several previews, since the machine may be busy.
fn preview_cost(samples: [Sample], expected: Kind, tries: Int) -> Duration {
  var stroke = Stroke.new(), least = 1h
  _ = stroke.add(samples)
  for _ in 0..tries {
    start = Clock.monotonic()
    if stroke.preview(1h).offer?.shape.kind() != expected { panic("no {expected.name} is offered") }
    least = min(least, Clock.monotonic() - start)
  }

  least
}

fn main() {
  for load in Load.all {
    for figure in Figure.all {
      for manner in Manner.all {
        cost = preview_cost(figure.samples(manner, load.sample_count), figure.kind, load.tries)
        name = "{figure.name}, {manner.name}, {load.sample_count} samples"
        Console.print("{name}: {cost}")
        if cost >= load.budget { panic("{name}: over {load.budget}") }
      }
    }
  }
}
