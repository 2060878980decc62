// A smooth curve gets no dent or corner that wasn't drawn. The tests whose titles begin with
// "limit" mark what README.md lists under Limits, so change the two together.
import ink { Options, Sample }
import math { tau }
import random { Rng }
import vectors { vec2 }
import ./hand {
  Spot, around, between, ink_of, scaled, shaken, signed_turns, turned, turns_over, visiting,
}

// Four loops, like "eeee".
fn cursive(height: F64, steps: Int) -> List<Spot> {
  List.filled_by(4 * steps + 1, step => {
    angle = tau * F64(step) / F64(steps)
    vec2(angle / 4.0 + angle.sin(), angle.cos()) * (height / 2.0)
  })
}

// A line with a round loop in its middle.
fn looped_line(diameter: F64, steps: Int) -> List<Spot> {
  ring = List.filled_by(steps, step => {
    angle = tau * F64(step) / F64(steps)
    vec2(angle.sin(), 1.0 - angle.cos()) * (diameter / 2.0)
  })

  line = List.filled_by(41, step => vec2(2.0 * F64(step - 20), 0.0))
  line[..20] + ring + line[20..]
}

// For samples that only turn one way. The ink may turn the other way by 20° in all.
fn stays_smooth(samples: [Sample], max_turn: F64 = 45.0, options: Options = Options {}) -> Bool {
  turns = signed_turns(ink_of(samples, options))
  turns.all(turn => turn.abs() <= max_turn)
    and min(turns.sum(turn => max(turn, 0.0)), turns.sum(turn => max(-turn, 0.0))) <= 20.0
}

test "cursive loops have no dents" {
  expect stays_smooth(visiting(cursive(16.0, 40)), 30.0)
  expect stays_smooth(visiting(cursive(32.0, 40)), 30.0, Options { smoothing: 24.0 })
  expect stays_smooth(visiting(cursive(F64(each(12..=20)), each(40, 80, 160))))
}

test "a ring that's about as wide as the smoothing isn't jagged" {
  expect stays_smooth(around(each(5.0, 5.5, 6.0, 6.05), 1.0, 36, 10ms))
}

test "a small loop in a line stays round" {
  expect stays_smooth(visiting(looped_line(10.0, each(20, 24, 32))))
}

// The least size that README.md promises for each, by its height or where it's narrowest.
table Figure | least_size: F64 {
  writing    | 12.0
  lone_loop  | 9.0
  ring       | 9.0
  oval       | 11.0
  bend       | 9.0
}

// Goes either way around, at any tilt and pace, with 24 samples or more to a loop.
fn Figure.drawn(self, edit rng: Rng, size: F64) -> List<Sample> {
  steps = 24 + rng.below(140)
  laps = 1 + rng.below(3)
  spots = match self {
    :writing => cursive(size, steps)
    :lone_loop => looped_line(size, steps)
    :ring => around(size / 2.0, F64(laps), laps * steps).map(at => at.position())
    :oval => around(size / 2.0, F64(laps), 2 * laps * steps).map(at => vec2(at.x, 2.0 * at.y))
    :bend => round_bend(size / 2.0, between(edit rng, 0.0, tau / 2.0), steps)
  }

  mirror = vec2(1.0, if rng.below(2) == 0 { 1.0 } else { -1.0 })
  samples = visiting(spots.map(spot => spot.times(mirror)), 1ms * (1 + rng.below(40)))
  turned(samples, between(edit rng, 0.0, 360.0))
}

// Two straight sides that are joined by an arc.
fn round_bend(radius: F64, angle: F64, steps: Int) -> List<Spot> {
  List.filled_by(2 * steps, step => {
    along = tau * (F64(step) / F64(steps) - 0.75)
    turn = along.clamp(0.0, angle)
    (vec2(turn.sin(), -turn.cos()) + vec2(turn.cos(), turn.sin()) * (along - turn)) * radius
  })
}

test "any smooth curve stays smooth, and bends the way that the pen did" (
  figure: Figure,
  seed: u32,
) {
  var rng = random.new(seed)
  size = figure.least_size * (1.0 + 2.0 * rng.float().powi(3))
  zoom = between(edit rng, 0.5, 3.0)
  samples = scaled(figure.drawn(edit rng, size), zoom)
  expect stays_smooth(samples, options: Options { smoothing: 12.0 * zoom })
}

// How many of 100 stay smooth.
fn smooth_count(figure: Figure, size: F64) -> Int {
  var rng = random.new(8)
  List.filled_by(100, _ => figure.drawn(edit rng, size)).count(samples => stays_smooth(samples))
}

test "limit: a curve of 10 across or less can get a dent or a corner" {
  expect Figure.all.map(figure => smooth_count(figure, 10.0)) == [79, 100, 100, 100, 100]
  expect Figure.all.map(figure => smooth_count(figure, 8.0)) == [1, 100, 100, 47, 98]
  expect Figure.all.map(figure => smooth_count(figure, 6.0)) == [0, 42, 26, 46, 91]
}

// How many of 100 loops get a turn of over 45°, with a jitter of 0.5.
fn kinked_count(diameter: F64) -> Int {
  List
    .filled_by(100, seed => shaken(visiting(looped_line(diameter, 24)), 0.5, seed))
    .count(samples => not turns_over(45.0, ink_of(samples)).is_empty())
}

test "limit: a jittery pen's loop gets no corner, unless it's under 10 across" {
  expect [12.0, 10.0, 9.0, 8.0].map(kinked_count) == [0, 0, 3, 7]
}
