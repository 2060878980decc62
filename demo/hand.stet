// A shaky hand, which stands in for a real pen.
import ink { Sample }
import math { pi, tau }
import random
import vectors { Vec2, vec2 }

const report_interval = 8ms

pub table Figure | duration: Duration | hold: Duration {
  loops          | 2400ms             | 0s
  star           | 3s                 | 0s
  line           | 1500ms             | 700ms
  circle         | 2s                 | 700ms
  ellipse        | 2s                 | 700ms
  rectangle      | 2400ms             | 700ms
  triangle       | 2100ms             | 700ms
}

// Where the hand means to be, as `progress` goes from 0 to 1. Each figure fits in 200 by 140.
fn Figure.position(self, progress: F64) -> Vec2<F64> {
  match self {
    :loops => {
      angle = 4.0 * tau * progress
      vec2(
        20.0 + 160.0 * progress + 20.0 * angle.sin(),
        70.0 + (50.0 - 30.0 * progress) * angle.cos(),
      )
    }
    :star => {
      side = (5.0 * progress).floor()
      on_ring(0.4 * side).mix(on_ring(0.4 * (side + 1.0)), 5.0 * progress - side)
    }
    :line => vec2(20.0 + 160.0 * progress, 110.0 - 80.0 * progress + 3.0 * (tau * progress).sin())
    :circle => on_ring(progress) + vec2(4.0 * (2.0 * tau * progress).sin(), 0.0)
    :ellipse => {
      offset = vec2(80.0 * (tau * progress).cos(), 40.0 * (tau * progress).sin())
      vec2(100.0, 72.0) + offset.rotate(vec2(0.96, -0.28))
    }
    :rectangle => on_polygon([(24.0, 30.0), (174.0, 24.0), (177.0, 114.0), (26.0, 118.0)], progress)
    :triangle => on_polygon([(25.0, 124.0), (85.0, 16.0), (178.0, 112.0)], progress)
  }
}

fn on_polygon(places: [(F64, F64)], turns: F64) -> Vec2<F64> {
  corners = places.map(((x, y)) => vec2(x, y))
  sides = turns * F64(corners.size)
  side = sides.floor().to_int() else panic("too many turns")
  corners[side % corners.size].mix(corners[(side + 1) % corners.size], sides - F64(side))
}

fn on_ring(turns: F64) -> Vec2<F64> {
  vec2(100.0 + 58.0 * (tau * turns).sin(), 72.0 - 58.0 * (tau * turns).cos())
}

// What a pen would report while the figure is drawn, and then held.
pub fn Figure.samples(self) -> List<Sample> {
  var rng = random.new(7), samples = List<Sample>()
  for report in 0..=(@duration + @hold) / report_interval {
    time = report_interval * report
    progress = min(time.float_seconds() / @duration.float_seconds(), 1.0)
    tremor = 0.6 * (9.0 * tau * time.float_seconds()).sin()
    noise = vec2(rng.float() - 0.5, rng.float() - 0.5) * 1.4
    position = @position(progress) + vec2(tremor, tremor) + noise
    pressure = 0.15 + 0.7 * (pi * progress).sin() + 0.1 * rng.float()
    samples.push(Sample { x: position.x, y: position.y, pressure, time })
  }

  samples
}
