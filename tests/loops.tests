// A smooth curve gets no dent or corner that wasn't drawn.
import ink { Options, Sample }
import math { tau }
import vectors { vec2 }
import ./hand { Spot, around, ink_of, signed_turns, visiting }

// Four loops, like "eeee".
fn cursive(height: F64, steps: Int) -> List<Spot> {
  List.filled_by(4 * steps + 1, step => {
    angle = tau * F64(step) / F64(steps)
    vec2(angle / 4.0 + angle.sin(), angle.cos()) * (height / 2.0)
  })
}

// A line with a round loop in its middle.
fn looped_line(diameter: F64, steps: Int) -> List<Spot> {
  ring = List.filled_by(steps, step => {
    angle = tau * F64(step) / F64(steps)
    vec2(angle.sin(), 1.0 - angle.cos()) * (diameter / 2.0)
  })

  line = List.filled_by(41, step => vec2(2.0 * F64(step - 20), 0.0))
  line[..20] + ring + line[20..]
}

// For samples that only turn one way. The ink may turn the other way by 20° in all.
fn stays_smooth(samples: [Sample], max_turn: F64 = 45.0, options: Options = Options {}) -> Bool {
  turns = signed_turns(ink_of(samples, options))
  turns.all(turn => turn.abs() <= max_turn)
    and min(turns.sum(turn => max(turn, 0.0)), turns.sum(turn => max(-turn, 0.0))) <= 20.0
}

test "cursive loops have no dents" {
  expect stays_smooth(visiting(cursive(16.0, 40)), 30.0)
  expect stays_smooth(visiting(cursive(32.0, 40)), 30.0, Options { smoothing: 24.0 })
  expect stays_smooth(visiting(cursive(F64(each(12..=20)), each(40, 80, 160))))
}

test "a ring that's about as wide as the smoothing isn't jagged" {
  expect stays_smooth(around(each(5.0, 5.5, 6.0, 6.05), 1.0, 36, 10ms))
}

test "a small loop in a line stays round" {
  expect stays_smooth(visiting(looped_line(10.0, each(20, 24, 32))))
}
