import math { tau }
import vectors { Vec2, vec2 }
import ../geometry
import ../pen { Point, Position }
import ./ends
import ./paths { is_inked }
import ./regression { Regression }
import ./sag { max_sag, min_pieces }
import ./tilt

// The search for the nearest place usually takes three or four steps.
const max_search_steps = 64
const search_precision = 1e-15

// After this many, a piece of the outline is as near the ellipse as an F64 can tell.
const max_halvings = 20

// The first radius lies along the angle. That's in radians, from the x axis toward the y axis, and
// in an offer it's over -45° and up to 45°.
pub data Ellipse { center: Position, first_radius: F64, second_radius: F64, angle: F64 }

internal fn Ellipse.long_radius(self) -> F64 { max(@first_radius.abs(), @second_radius.abs()) }

internal fn Ellipse.short_radius(self) -> F64 { min(@first_radius.abs(), @second_radius.abs()) }

internal fn Ellipse.distance_to(self, position: Position) -> F64 {
  var offset = (position - @center).rotate(geometry.direction(-@angle)).abs()
  if @first_radius.abs() < @long_radius() { offset = vec2(offset.y, offset.x) }
  radii = vec2(@long_radius(), @short_radius())
  (nearest_direction(radii, offset).times(radii) - offset).length()
}

// Returns the unit vector that the radii stretch to the place that's nearest the offset. Nothing
// may be negative, and the long radius has to come first.
//
// Where the offset lies on the ellipse's normal, that vector is (pull.x / (s + excess), pull.y / s)
// for some s > 0. Newton's method finds the s that gives it a length of 1.
fn nearest_direction(radii: Vec2<F64>, offset: Position) -> Position {
  pull = offset.times(radii)
  excess = radii.x * radii.x - radii.y * radii.y

  // On the long axis, s can be 0.
  if pull.y <= search_precision * radii.y * radii.y {
    x = if pull.x < excess { pull.x / excess } else { 1.0 }
    return vec2(x, (1.0 - x * x).sqrt())
  }

  least = max(pull.y, pull.x - excess)
  var s = max(radii.y * radii.y, least), direction = Position.zero()
  for _ in 0..max_search_steps {
    scale = vec2(1.0 / (s + excess), 1.0 / s)
    direction = pull.times(scale)
    error = direction.length() - 1.0
    if error.abs() <= search_precision { break }
    s = max(s + error * direction.length_squared() / direction.dot(direction.times(scale)), least)
  }

  direction
}

// Starts with the least number of pieces, and halves those that cut in by more than the sag. So a
// long, thin ellipse only gets more where it bends.
internal fn Ellipse.outline(self, sag: F64) -> List<Position> {
  var starts = List.filled_by(min_pieces, piece => tau * F64(piece) / F64(min_pieces))
  for _ in 0..max_halvings {
    var finer = List<F64>()
    for at, start in starts {
      end = starts.get(at + 1) else tau
      finer.push(start)
      if @sag_between(start, end) > sag { finer.push((start + end) / 2.0) }
    }

    if finer.size == starts.size { break }
    starts = finer
  }

  starts.push(0.0)
  axis = geometry.direction(@angle)
  radii = vec2(@first_radius, @second_radius)
  starts.map(start => @center + geometry.direction(start).times(radii).rotate(axis))
}

// The most that a piece cuts in. Its ends are given as angles on the unit circle that the radii
// stretch into the ellipse.
fn Ellipse.sag_between(self, start: F64, end: F64) -> F64 {
  unit_sag = (end - start) * (end - start) / 8.0
  speed =
    geometry.direction((start + end) / 2.0).times(vec2(@second_radius, @first_radius)).length()
  unit_sag * @long_radius() * @short_radius() / speed
}

// The ink is compared with the outline, leaving room for its sag so that the ellipse is near too.
internal fn Ellipse.is_drawn_by(self, ink: [Point], tolerance: F64) -> Bool {
  // A huge ellipse's outline could fill the memory, so rougher ones are tried first. Ink that
  // follows one has enough points of its own to be worth the next.
  for part in [1e-4, 1e-6, 1e-8, 1e-10, 1e-12, 1e-14] {
    sag = part * @long_radius()
    if sag <= tolerance { break }
    rough = @outline(sag)
    if not is_inked(rough, ink, tolerance + sag) { return false }
  }

  fine = @outline(tolerance * max_sag)
  is_inked(fine, ink, tolerance * (1.0 - max_sag))
}

// Fits a x² + b x y + c y² + d x + e y + f = 0, with a + c = 1, by least squares. Returns none if
// that's no ellipse. To keep precision, it measures from the ink's middle, with x along the axis on
// which the ink spreads most.
pub fn fit(readings: [Position], middle: Position, axis: Position) -> Ellipse? {
  var regression = Regression.new()
  for reading in readings {
    x = axis.dot(reading - middle)
    y = axis.cross(reading - middle)
    regression.add([x * x - y * y, x * y, x, y, 1.0], -y * y)
  }

  [a, b, d, e, f] = regression.coefficients()
  c = 1.0 - a
  determinant = a * c - b * b / 4.0
  offset = vec2(b * e - 2.0 * c * d, b * d - 2.0 * a * e) / (4.0 * determinant)
  depth = -f - vec2(d, e).dot(offset) / 2.0
  if not (determinant > 0.0 and depth > 0.0) { return none }

  // The left side rises from -depth at the center, most steeply along the short radius.
  steepest = (1.0 + vec2(c - a, b).length()) / 2.0
  lengths = vec2((depth * steepest / determinant).sqrt(), (depth / steepest).sqrt())
  (radii, angle) = tilt.reduced(lengths, tilt.half_angle(vec2(c - a, -b).rotate(axis).rotate(axis)))
  center = middle + offset.rotate(axis)
  Ellipse { center, first_radius: radii.x, second_radius: radii.y, angle }
}

internal fn Ellipse.with_ends_near(self, ink: [Point], tolerance: F64) -> Ellipse {
  long_axis = if @first_radius < @second_radius { vec2(0.0, 1.0) } else { vec2(1.0, 0.0) }
  way = long_axis.rotate(geometry.direction(@angle))
  ahead = ends.correction(@center + way * @long_radius(), way, ink, tolerance)
  behind = ends.correction(@center - way * @long_radius(), -way, ink, tolerance)
  center = @center + way * ((ahead - behind) / 2.0)
  radii = vec2(@first_radius, @second_radius) + long_axis * ((ahead + behind) / 2.0)
  Ellipse { center, first_radius: radii.x, second_radius: radii.y, angle: @angle }
}
