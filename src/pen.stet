// What comes in from the pen, and what goes out as ink.

import vectors { Vec2, vec2 }

pub type Position = Vec2<F64>

// Past this, an F64 is too coarse to place ink within a thousandth of a unit.
pub const max_coordinate = 1e12

// One report from the pen. Pressure runs from 0 to 1, and time is counted from any moment, as long
// as it's the same one for the whole stroke.
pub data Sample { x: F64, y: F64, pressure: F64, time: Duration }

// A point on the center line of the ink, and the ink's full width there.
pub data Point { x: F64, y: F64, width: F64 }

pub type Flaw = position_out_of_range | pressure_out_of_range | time_went_backward

// The first sample of a batch that couldn't be used. The index counts from the batch's start.
pub data BadSample { index: Size, flaw: Flaw }

BadSample is Shown {
  fn text(self) -> Text {
    match @flaw {
      :position_out_of_range => "sample {@index} has a coordinate that isn't from -1e12 to 1e12"
      :pressure_out_of_range => "sample {@index} has a pressure that isn't from 0 to 1"
      :time_went_backward => "sample {@index} is earlier than the one before it"
    }
  }
}

pub fn Sample.position(self) -> Position { vec2(@x, @y) }

pub fn Point.position(self) -> Position { vec2(@x, @y) }

// This isn't a method, which the package's users could call.
pub fn point_at(position: Position, width: F64) -> Point {
  Point { x: position.x, y: position.y, width }
}

// Equal times are allowed, since many clocks are coarser than a pen's reports.
pub fn Sample.flaw(self, previous: Sample?) -> Flaw? {
  if not (@x.abs() <= max_coordinate and @y.abs() <= max_coordinate) {
    return :position_out_of_range
  }

  if not (0.0 <= @pressure <= 1.0) { return :pressure_out_of_range }
  if previous is some(before) and @time < before.time { return :time_went_backward }
  none
}

// Whether every sample is in range, and none is earlier than the one before it.
pub spec fn can_follow(previous: Sample?, batch: [Sample]) -> Bool {
  every at, sample in batch {
    -1e12 <= sample.x <= 1e12
      and -1e12 <= sample.y <= 1e12
      and 0.0 <= sample.pressure <= 1.0
      and if at > 0 {
        batch[at - 1].time <= sample.time
      } else {
        if previous is some(before) { before.time <= sample.time } else { true }
      }
  }
}

pub spec fn is_in_order(samples: [Sample]) -> Bool {
  every later in 0..samples.size {
    every earlier in 0..later { samples[earlier].time <= samples[later].time }
  }
}

pub spec fn starts_at(points: [Point], position: Position) -> Bool {
  points.first() is some(first) and is_same_place(first.position(), position)
}

pub spec fn ends_at(points: [Point], position: Position) -> Bool {
  points.last() is some(last) and is_same_place(last.position(), position)
}

// `==` alone would leave each proof to rule out NaN, and `identical` alone tells 0 from -0.
pub spec fn is_same_place(one: Position, other: Position) -> Bool {
  identical(one, other) or one == other
}
