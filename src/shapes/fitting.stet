// Proposes a shape of each kind for a stroke by least squares, and checks that it's close enough.

import ../options { Options }
import ../pauses/steadying { Steadied }
import ../pen { Point, Position, Sample, point_at }
import ./breadth
import ./circle
import ./ellipse
import ./line
import ./outline
import ./readings { Piece }
import ./rectangle
import ./shape { Kind, Shape }
import ./spread { Spread }
import ./triangle

// A shape that the caller may draw in place of the whole stroke.
pub data Offer {
  shape: Shape,
  // The shape as ink, at the stroke's mean width.
  points: List<Point>,
}

// A stroke, and what a shape needs in order to stand for it.
pub type Drawing {
  samples: [Sample],
  ink: [Point],
  steadied: read Steadied,
  spread: Spread,
  readings: List<Position>,
  pieces: List<Piece>,
  tolerance: F64,
  min_extent: F64,
  width: F64,
}

// Returns none if offers are off, or the ink has no length.
pub fn Drawing.of(
  samples: [Sample],
  ink: [Point],
  steadied: Steadied,
  options: Options,
) -> Drawing? {
  tolerance = try options.shape_tolerance
  spread = try Spread.of(steadied)
  Drawing {
    samples,
    ink,
    steadied,
    spread,
    readings: readings.along(steadied),
    pieces: readings.pieces(steadied, spread.stoutness()),
    tolerance,
    // Any blot would fit a shape that's no bigger than the tolerance around it.
    min_extent: 2.0 * max(tolerance, options.still_radius),
    // Rounding could take the mean just out of range.
    width: spread.width.clamp(options.min_width, options.max_width),
  }
}

pub fn Drawing.mean_distance(self, shape: Shape) -> F64 {
  var total = 0.0
  for reading in @readings { total += shape.distance_to(reading) }
  total / F64(@readings.size)
}

pub fn Drawing.fit_of(self, kind: Kind) -> Offer? { @fit(try @proposal(kind)) }

pub fn Drawing.proposal(self, kind: Kind) -> Shape? {
  claim if result is some(shape) { shape.kind() == kind }

  match kind {
    :line => :line((try line.fit(@steadied, @spread)).with_ends_near(@ink, @tolerance))
    :circle => :circle(try circle.fit(@spread))
    :ellipse => {
      fitted = try ellipse.fit(@readings, @spread.middle, @spread.axis())
      :ellipse(fitted.with_ends_near(@ink, @tolerance))
    }
    :rectangle => :rectangle(try rectangle.fit(@pieces))
    :triangle => :triangle((try triangle.fit(@pieces)).with_ends_near(@ink, @tolerance))
  }
}

// Offers the shape level if it can be, and otherwise as it is.
pub fn Drawing.fit(self, shape: Shape) -> Offer? {
  claim if result is some(found) { found.shape.kind() == shape.kind() and @is_close_to(found) }

  if shape.leveled() is some(level) and @offer_of(level) is some(offered) { return offered }
  @offer_of(shape)
}

// Every offer is made here. Returns none unless both the shape and its points fit.
fn Drawing.offer_of(self, shape: Shape) -> Offer? {
  claim if result is some(offered) { identical(offered.shape, shape) and @is_close_to(offered) }

  if not (shape.least_extent() > @min_extent and @shows(shape)) { return none }
  points = shape.outline(@tolerance).map(place => point_at(place, @width))
  if not outline.fits(points, @samples, @ink, @tolerance) { return none }
  Offer { shape, points }
}

// Whether the shape is what was drawn.
fn Drawing.shows(self, shape: Shape) -> Bool {
  claim if result {
    shape.is_near_all(@samples, @ink, @tolerance) and shape.has_every_side_in(@ink, @tolerance)
  }

  match shape {
    // A pause's trembling isn't doubling back, so the steadied ink is what has to draw a line.
    :line(line) =>
      shape.is_near(@samples, @ink, @tolerance) and line.is_drawn_by(@steadied.points, @tolerance)
    :circle(_) => shape.fits(@samples, @ink, @tolerance)
    :ellipse(_) | :rectangle(_) | :triangle(_) =>
      shape.fits(@samples, @ink, @tolerance) and @is_broad()
  }
}

pub spec fn Drawing.is_close_to(self, offered: Offer) -> Bool {
  offered.shape.has_every_side_in(@ink, @tolerance)
    and offered.shape.is_near_all(@samples, @ink, @tolerance)
    and outline.is_near_all(offered.points, @samples, @ink, @tolerance)
}

fn Drawing.is_broad(self) -> Bool {
  breadth.is_over(@min_extent, @samples, @spread.axis().perpendicular())
}
