// Chooses which shape to offer, among the allowed kinds that fit.

import ../options { Options }
import ../pauses/steadying { Steadied }
import ../pen { Point, Sample }
import ./fitting { Drawing, Offer }
import ./outline
import ./shape { Kind, Shape }

// An ellipse is nearly always nearer than a circle. So if both fit, its long radius has to be this
// many times its short one.
const min_elongation = 1.25

// Shapes are proposed for the steadied ink. They still have to fit all of the samples, and all of
// the untapered `ink`.
pub fn offer(samples: [Sample], ink: [Point], steadied: Steadied, options: Options) -> Offer? {
  claim if result is some(offered) {
    options.shape_kinds.has(offered.shape.kind())
      and options.shape_tolerance is some(allowed)
      and offered.shape.has_every_side_in(ink, allowed)
      and offered.shape.is_near_all(samples, ink, allowed)
      and outline.is_near_all(offered.points, samples, ink, allowed)
  }

  drawing = try Drawing.of(samples, ink, steadied, options)
  best_fit(drawing, options.shape_kinds)
}

fn best_fit(drawing: Drawing, kinds: [Kind]) -> Offer? {
  claim if result is some(offered) {
    kinds.has(offered.shape.kind()) and drawing.is_close_to(offered)
  }

  claim (result is not none) == any kind in kinds { drawing.fit_of(kind) is not none }

  if fit_if_allowed(drawing, :line, kinds) is some(line) { return line }

  // Checking a shape costs far more than ranking it, so those after the winner aren't checked.
  circle = fit_if_allowed(drawing, :circle, kinds)
  for rival in rivals_for(drawing, kinds) {
    if circle is not none and is_nearly_round(rival.shape) { continue }
    found = if rival.shape is :circle(_) { circle } else { drawing.fit(rival.shape) }
    if found is not none { return found }
  }

  none
}

fn is_nearly_round(shape: Shape) -> Bool {
  shape is :ellipse(oval) and oval.long_radius() < min_elongation * oval.short_radius()
}

data Rival { shape: Shape, mean_distance: F64 }

// The proposals for the closed kinds that are allowed, nearest first. A tie keeps the order here.
fn rivals_for(drawing: Drawing, kinds: [Kind]) -> List<Rival> {
  claim every rival in result {
    kinds.has(rival.shape.kind())
      and identical(drawing.proposal(rival.shape.kind()), some(rival.shape))
  }

  claim every kind in kinds {
    if kind != :line and drawing.proposal(kind) is some(shape) {
      any rival in result { identical(rival.shape, shape) }
    }
  }

  var rivals = List<Rival>()
  for kind in [Kind.circle, :ellipse, :rectangle, :triangle] {
    if kinds.has(kind) and drawing.proposal(kind) is some(shape) {
      rivals.push(Rival { shape, mean_distance: drawing.mean_distance(shape) })
    }
  }

  rivals.sorted_by(rival => rival.mean_distance)
}

fn fit_if_allowed(drawing: Drawing, kind: Kind, kinds: [Kind]) -> Offer? {
  if kinds.has(kind) { drawing.fit_of(kind) } else { none }
}
