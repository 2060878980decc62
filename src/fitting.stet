// Proposes shapes for a stroke by least squares. Whether one is close enough is for `Shape.fits`
// and `outline.fits` to say.

import vectors { vec2 }
import ./options { Options }
import ./outline
import ./pen { Point, Position, Sample }
import ./shape { Circle, Line, Shape }

// A shape that the caller may draw in place of the whole stroke.
pub data Offer {
  shape: Shape,
  // The shape as ink, at the stroke's mean width.
  points: List<Point>,
}

pub fn offer(samples: [Sample], ink: [Point], options: Options) -> Offer? {
  claim if result is some(offered) {
    options.shape_tolerance is some(allowed)
      and offered.shape.is_near_all(samples, ink, allowed)
      and outline.is_near_all(offered.points, samples, ink, allowed)
  }

  tolerance = try options.shape_tolerance
  spread = try Spread.of(ink, options.still_radius)

  // Any blot would fit a shape that's no bigger than the tolerance around it.
  min_extent = 2.0 * max(tolerance, options.still_radius)
  var proposals: List<Shape> = [:line(spread.line(ink))]
  if spread.circle() is some(circle) { proposals.push(:circle(circle)) }
  shape = try proposals.first_where(proposal => {
    options.shape_kinds.has(proposal.kind())
      and proposal.extent() > min_extent
      and proposal.fits(samples, ink, tolerance)
  })

  // Rounding could take the mean just out of range.
  width = spread.width.clamp(options.min_width, options.max_width)
  points = shape.outline(tolerance).map(at => Point { x: at.x, y: at.y, width })
  if not outline.fits(points, samples, ink, tolerance) { return none }
  Offer { shape, points }
}

// The ink's means: of its position, its width, and products of the offsets from that position.
// Each point counts for the length of ink around it, so a slow part counts no more than a fast one.
data Spread {
  middle: Position,
  width: F64,
  xx: F64 = 0.0,
  xy: F64 = 0.0,
  yy: F64 = 0.0,
  // The mean of each offset times its squared length.
  skew: Position = Position.zero(),
}

// Returns none if the ink has no length.
fn Spread.of(ink: [Point], still_radius: F64) -> Spread? {
  origin = (try ink.first()).position()
  lengths = lengths_around(ink, still_radius)
  var total = 0.0, offsets = Position.zero(), widths = 0.0
  for at, point in ink {
    length = lengths[at]
    total += length
    offsets += (point.position() - origin) * length
    widths += point.width * length
  }

  if total == 0.0 { return none }
  var spread = Spread { middle: origin + offsets / total, width: widths / total }
  for at, point in ink {
    share = lengths[at] / total
    offset = point.position() - spread.middle
    spread.xx += share * offset.x * offset.x
    spread.xy += share * offset.x * offset.y
    spread.yy += share * offset.y * offset.y
    spread.skew += offset * (share * offset.length_squared())
  }

  spread
}

// The length of ink around each point, leaving out the trembling of a pen at rest. A step only
// counts for how much further it gets from an anchor, which moves up once the ink has left it.
fn lengths_around(ink: [Point], still_radius: F64) -> List<F64> {
  require not ink.is_empty()
  claim result.size == ink.size

  var lengths = List.filled(ink.size, 0.0), anchor = ink[0].position(), furthest = 0.0
  for at in 1..ink.size {
    distance = (ink[at].position() - anchor).length()
    if distance <= furthest { continue }
    lengths[at - 1] += (distance - furthest) / 2.0
    lengths[at] += (distance - furthest) / 2.0
    furthest = distance
    if distance > still_radius {
      anchor = ink[at].position()
      furthest = 0.0
    }
  }

  lengths
}

// The line along which the ink spreads most, cut off level with the ink's two ends.
fn Spread.line(self, ink: [Point]) -> Line {
  require not ink.is_empty()

  angle = (2.0 * @xy).atan2(@xx - @yy) / 2.0
  axis = vec2(angle.cos(), angle.sin())
  Line {
    start: @middle + axis * (ink[0].position() - @middle).dot(axis),
    end: @middle + axis * (ink[ink.size - 1].position() - @middle).dot(axis),
  }
}

// Kåsa's fit, which has a closed form and is accurate when the ink goes most of the way around.
// Returns none if the ink is straight.
fn Spread.circle(self) -> Circle? {
  determinant = @xx * @yy - @xy * @xy
  if not (determinant > 0.0) { return none }
  offset = vec2(@yy * @skew.x - @xy * @skew.y, @xx * @skew.y - @xy * @skew.x) / (2.0 * determinant)
  Circle { center: @middle + offset, radius: (offset.length_squared() + @xx + @yy).sqrt() }
}
