// The simple shapes, and the test of whether one may stand for a stroke. Each kind's own geometry
// is in the file of its name.

import vectors { vec2 }
import ../pen { Point, Position, Sample }
import ./circle { Circle }
import ./ellipse { Ellipse }
import ./line { Line }
import ./paths { is_inked }
import ./rectangle { Rectangle }
import ./sag { max_sag }
import ./tilt
import ./triangle { Triangle }

pub type Shape =
  | line(Line)
  | circle(Circle)
  | ellipse(Ellipse)
  | rectangle(Rectangle)
  | triangle(Triangle)

pub type Kind = line | circle | ellipse | rectangle | triangle

pub fn Shape.kind(self) -> Kind {
  match self {
    :line(_) => :line
    :circle(_) => :circle
    :ellipse(_) => :ellipse
    :rectangle(_) => :rectangle
    :triangle(_) => :triangle
  }
}

// The distance to the nearest place on the shape's outline.
pub fn Shape.distance_to(self, position: Position) -> F64 {
  match self {
    :line(line) => line.distance_to(position)
    :circle(circle) => circle.distance_to(position)
    :ellipse(ellipse) => ellipse.distance_to(position)
    :rectangle(rectangle) => rectangle.distance_to(position)
    :triangle(triangle) => triangle.distance_to(position)
  }
}

// The distance across the shape, where it's widest.
pub fn Shape.extent(self) -> F64 {
  match self {
    :line(line) => (line.end - line.start).length()
    :circle(circle) => 2.0 * circle.radius
    :ellipse(ellipse) => 2.0 * ellipse.long_radius()
    :rectangle(rectangle) => vec2(rectangle.width, rectangle.height).length()
    :triangle(triangle) => triangle.longest_side()
  }
}

// The distance across a closed shape where it's narrowest, or a line's length.
internal fn Shape.least_extent(self) -> F64 {
  match self {
    :line(_) | :circle(_) => @extent()
    :ellipse(ellipse) => 2.0 * min(ellipse.first_radius, ellipse.second_radius)
    :rectangle(rectangle) => min(rectangle.width, rectangle.height)
    :triangle(triangle) => triangle.least_height()
  }
}

// The shape without its tilt, if it's a rectangle or an ellipse that's nearly level.
internal fn Shape.leveled(self) -> Shape? {
  match self {
    :ellipse(oval) if tilt.is_nearly_level(oval.angle) => :ellipse(Ellipse { ..oval, angle: 0.0 })
    :rectangle(box) if tilt.is_nearly_level(box.angle) =>
      :rectangle(Rectangle { ..box, angle: 0.0 })
    else => none
  }
}

// Whether all that was drawn is near the shape, and all of the shape was drawn.
pub fn Shape.fits(self, samples: [Sample], ink: [Point], tolerance: F64) -> Bool {
  claim if result {
    @is_near_all(samples, ink, tolerance) and @has_every_side_in(ink, tolerance)
  }

  @is_near(samples, ink, tolerance) and @is_drawn_by(ink, tolerance)
}

internal fn Shape.is_near(self, samples: [Sample], ink: [Point], tolerance: F64) -> Bool {
  claim result == @is_near_all(samples, ink, tolerance)

  samples.all(sample => @distance_to(sample.position()) <= tolerance)
    and ink.all(point => @distance_to(point.position()) <= tolerance)
}

pub spec fn Shape.is_near_all(self, samples: [Sample], ink: [Point], tolerance: F64) -> Bool {
  (every sample in samples { @distance_to(sample.position()) <= tolerance })
    and every point in ink { @distance_to(point.position()) <= tolerance }
}

// A polygon's sides and the ink are near each other, all along both.
pub spec fn Shape.has_every_side_in(self, ink: [Point], tolerance: F64) -> Bool {
  match self {
    :rectangle(rectangle) => is_inked(rectangle.outline(), ink, tolerance)
    :triangle(triangle) => is_inked(triangle.outline(), ink, tolerance)
    :line(_) | :circle(_) | :ellipse(_) => true
  }
}

// Given that every point of the ink is near the shape, whether it covers the shape as well.
fn Shape.is_drawn_by(self, ink: [Point], tolerance: F64) -> Bool {
  match self {
    :line(line) => line.is_drawn_by(ink, tolerance)
    :circle(circle) => circle.is_drawn_by(ink, tolerance)
    :ellipse(ellipse) => ellipse.is_drawn_by(ink, tolerance)
    :rectangle(_) | :triangle(_) => is_inked(@outline(tolerance), ink, tolerance)
  }
}

// Places along the outline, to be joined by straight lines.
internal fn Shape.outline(self, tolerance: F64) -> List<Position> {
  match self {
    :line(line) => [line.start, line.end]
    :circle(circle) => circle.outline(tolerance * max_sag)
    :ellipse(ellipse) => ellipse.outline(tolerance * max_sag)
    :rectangle(rectangle) => rectangle.outline()
    :triangle(triangle) => triangle.outline()
  }
}
