// The simple shapes, and the test of whether one may stand for a stroke.

import math { pi, tau }
import vectors { vec2 }
import ../geometry { Segment, signed_angle }
import ../pen { Point, Position, Sample }
import ./ellipse { Ellipse }
import ./ends
import ./paths
import ./rectangle { Rectangle }
import ./tilt
import ./triangle { Triangle }

// A circle or an ellipse is drawn as enough straight pieces that they cut into it by no more than
// this part of the tolerance.
const max_sag = 0.01

// The least keeps a circle round under a loose tolerance. With the most, the pieces are as near the
// circle as an F64 can tell.
const min_circle_pieces = 360
const max_circle_pieces = 1 << 28

pub data Line { start: Position, end: Position }
pub data Circle { center: Position, radius: F64 }

pub type Shape =
  | line(Line)
  | circle(Circle)
  | ellipse(Ellipse)
  | rectangle(Rectangle)
  | triangle(Triangle)

pub type Kind = line | circle | ellipse | rectangle | triangle

pub fn Shape.kind(self) -> Kind {
  match self {
    :line(_) => :line
    :circle(_) => :circle
    :ellipse(_) => :ellipse
    :rectangle(_) => :rectangle
    :triangle(_) => :triangle
  }
}

// The distance to the nearest place on the shape's outline.
pub fn Shape.distance_to(self, position: Position) -> F64 {
  match self {
    :line(line) => line.distance_to(position)
    :circle(circle) => ((position - circle.center).length() - circle.radius).abs()
    :ellipse(ellipse) => ellipse.distance_to(position)
    :rectangle(rectangle) => rectangle.distance_to(position)
    :triangle(triangle) => triangle.distance_to(position)
  }
}

// The distance across the shape, where it's widest.
pub fn Shape.extent(self) -> F64 {
  match self {
    :line(line) => (line.end - line.start).length()
    :circle(circle) => 2.0 * circle.radius
    :ellipse(ellipse) => 2.0 * ellipse.long_radius()
    :rectangle(rectangle) => vec2(rectangle.width, rectangle.height).length()
    :triangle(triangle) => triangle.longest_side()
  }
}

// The distance across a closed shape where it's narrowest, or a line's length.
internal fn Shape.least_extent(self) -> F64 {
  match self {
    :line(_) | :circle(_) => @extent()
    :ellipse(ellipse) => 2.0 * min(ellipse.first_radius, ellipse.second_radius)
    :rectangle(rectangle) => min(rectangle.width, rectangle.height)
    :triangle(triangle) => triangle.least_height()
  }
}

// The shape without its tilt, if it's a rectangle or an ellipse that's nearly level.
internal fn Shape.leveled(self) -> Shape? {
  match self {
    :ellipse(oval) if tilt.is_nearly_level(oval.angle) => :ellipse(Ellipse { ..oval, angle: 0.0 })
    :rectangle(box) if tilt.is_nearly_level(box.angle) =>
      :rectangle(Rectangle { ..box, angle: 0.0 })
    else => none
  }
}

// Whether all that was drawn is near the shape, and all of the shape was drawn.
pub fn Shape.fits(self, samples: [Sample], ink: [Point], tolerance: F64) -> Bool {
  claim if result {
    @is_near_all(samples, ink, tolerance) and @has_every_side_in(ink, tolerance)
  }

  @fits_along(ink, samples, ink, tolerance)
}

// The same, but a line only has to be traced by the path, which leaves out the ink's trembling.
internal fn Shape.fits_along(
  self,
  path: [Point],
  samples: [Sample],
  ink: [Point],
  tolerance: F64,
) -> Bool {
  claim if result {
    @is_near_all(samples, ink, tolerance) and @has_every_side_in(ink, tolerance)
  }

  samples.all(sample => @distance_to(sample.position()) <= tolerance)
    and ink.all(point => @distance_to(point.position()) <= tolerance)
    and @is_traced_by(if self is :line(_) { path } else { ink }, tolerance)
}

pub spec fn Shape.is_near_all(self, samples: [Sample], ink: [Point], tolerance: F64) -> Bool {
  (every sample in samples { @distance_to(sample.position()) <= tolerance })
    and every point in ink { @distance_to(point.position()) <= tolerance }
}

// A polygon's sides and the ink are near each other, all along both.
pub spec fn Shape.has_every_side_in(self, ink: [Point], tolerance: F64) -> Bool {
  match self {
    :rectangle(rectangle) => is_inked(rectangle.outline(), ink, tolerance)
    :triangle(triangle) => is_inked(triangle.outline(), ink, tolerance)
    :line(_) | :circle(_) | :ellipse(_) => true
  }
}

// Given that every point of the ink is near the shape, whether it covers the shape as well. A
// circle leaves room for its outline's sag, so that the ink covers that too.
fn Shape.is_traced_by(self, ink: [Point], tolerance: F64) -> Bool {
  match self {
    :line(line) => line.is_traced_by(ink, tolerance)
    :circle(circle) => circle.is_traced_by(ink, tolerance * (1.0 - max_sag))
    :ellipse(ellipse) => is_ellipse_traced(ellipse, ink, tolerance)
    :rectangle(_) | :triangle(_) => is_inked(@outline(tolerance), ink, tolerance)
  }
}

// The ink is compared with the outline, leaving room for its sag so that the ellipse is near too.
fn is_ellipse_traced(ellipse: Ellipse, ink: [Point], tolerance: F64) -> Bool {
  // A huge ellipse's outline could fill the memory, so rougher ones are tried first. Ink that
  // follows one has enough points of its own to be worth the next.
  for part in [1e-4, 1e-6, 1e-8, 1e-10, 1e-12, 1e-14] {
    sag = part * ellipse.long_radius()
    if sag <= tolerance { break }
    rough = ellipse.outline(min_circle_pieces, sag)
    if not is_inked(rough, ink, tolerance + sag) { return false }
  }

  fine = ellipse.outline(min_circle_pieces, tolerance * max_sag)
  is_inked(fine, ink, tolerance * (1.0 - max_sag))
}

fn is_inked(outline: [Position], ink: [Point], tolerance: F64) -> Bool {
  paths.are_near(outline, ink.map(point => point.position()), tolerance)
}

// Places along the outline, to be joined by straight lines.
internal fn Shape.outline(self, tolerance: F64) -> List<Position> {
  match self {
    :line(line) => [line.start, line.end]
    :circle(circle) => circle.outline(tolerance * max_sag)
    :ellipse(ellipse) => ellipse.outline(min_circle_pieces, tolerance * max_sag)
    :rectangle(rectangle) => rectangle.outline()
    :triangle(triangle) => triangle.outline()
  }
}

internal fn Line.distance_to(self, position: Position) -> F64 {
  Segment { start: @start, end: @end }.distance_to(position)
}

internal fn Line.with_ends_near(self, ink: [Point], tolerance: F64) -> Line {
  way = (@end - @start).normalize_or_zero()
  Line {
    start: @start - way * ends.correction(@start, -way, ink, tolerance),
    end: @end + way * ends.correction(@end, way, ink, tolerance),
  }
}

// Ink that doubles back is scratching something out, and isn't meant as a line.
fn Line.is_traced_by(self, ink: [Point], tolerance: F64) -> Bool {
  [first, .., last] = ink else return false
  direction = (@end - @start).normalize() else return false
  var furthest = 0.0
  for point in ink {
    progress = (point.position() - @start).dot(direction)
    if progress < furthest - tolerance { return false }
    furthest = max(furthest, progress)
  }

  (first.position() - @start).length() <= tolerance
    and (last.position() - @end).length() <= tolerance
}

fn Circle.at_angle(self, angle: F64) -> Position { @center + geometry.direction(angle) * @radius }

// Each of n pieces cuts in by radius * (1 - cos(pi / n)), which is under radius * (pi / n)² / 2.
fn Circle.outline(self, sag: F64) -> List<Position> {
  wanted = pi * (@radius / (2.0 * sag)).sqrt()
  pieces = wanted.ceil().to_int_clamped(min_circle_pieces, max_circle_pieces)
  List.filled_by(pieces + 1, piece => @at_angle(tau * F64(piece % pieces) / F64(pieces)))
}

// A place on the ink, and its angle about a circle's center, counting whole turns.
data Bearing { position: Position, angle: F64 }

// The ink has to go all the way around, but for a gap whose middle is near the ink on both sides.
fn Circle.is_traced_by(self, ink: [Point], tolerance: F64) -> Bool {
  start = ink.first()?.position() else return false
  var here = Bearing { position: start, angle: (start.y - @center.y).atan2(start.x - @center.x) }
  var lowest = here, highest = here
  for point in ink[1..] {
    // Two points can both be near the circle while the ink between them cuts across it.
    step = Segment { start: here.position, end: point.position() }
    if not (step.distance_to(@center) >= @radius - tolerance) { return false }

    turn = signed_angle(step.start - @center, step.end - @center)
    here = Bearing { position: step.end, angle: here.angle + turn }
    if here.angle < lowest.angle { lowest = here }
    if here.angle > highest.angle { highest = here }
  }

  gap = tau - (highest.angle - lowest.angle)
  if gap <= 0.0 { return true }
  middle = @at_angle(highest.angle + gap / 2.0)
  [lowest, highest].all(side => (side.position - middle).length() <= tolerance)
}
