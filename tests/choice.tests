// The rules for every offer, tried on rough figures that are small enough to fit several kinds.
import ink { Kind, Offer, Options, Sample, Shape }
import random
import ./hand { Spot, expect_close_if_offered, ink_of, is_still_at, largest, offer_for }
import ./sketches { bowed, sketch }

// It may have few samples, and may stop short.
fn rough(kind: Kind, seed: u32) -> List<Sample> {
  var rng = random.new(seed)
  neat = sketch(edit rng, kind, 8.0, if kind is :circle | :ellipse { 25.0 } else { 80.0 })
  samples = bowed(edit rng, neat, 5.0 * rng.float())
  stride = 1 + rng.below(6)
  List.filled_by(samples.size.ceil_div(stride), at => samples[at * stride])
}

fn offer_among(kinds: [Kind], samples: [Sample]) -> Offer? {
  offer_for(samples, Options { shape_kinds: kinds })
}

test "whatever kind is offered for a rough figure is close to it" (drawn: Kind, seed: u32) {
  samples = rough(drawn, seed)
  for kind in Kind.all { expect_close_if_offered(samples, 8.0, [kind]) }
}

test "an offer is of an allowed kind, and allowing more never loses it" (
  drawn: Kind,
  seed: u32,
  kinds: List<Kind>,
  more: List<Kind>,
) {
  samples = rough(drawn, seed)
  expect ink_of(samples, Options { shape_kinds: kinds }) == ink_of(samples)
  offer = offer_among(kinds, samples) else return
  expect kinds.has(offer.shape.kind())
  expect offer_among(more + kinds, samples) is not none
}

// Each place where the pen was still.
fn pause_spots(samples: [Sample]) -> List<Spot> {
  var spots = List<Spot>()
  for at in 1..samples.size {
    if is_still_at(samples[at].time, samples[..at], Options {}) {
      spots.push(samples[at - 1].position())
    }
  }

  // The last silence is a pause too, but only a long, winding way to it could be trembling.
  end = samples[samples.size - 1].position()
  var way = 0.0
  for at in reverse 1..samples.size {
    if (samples[at - 1].position() - end).length() > 8.0 { break }
    way += (samples[at].position() - samples[at - 1].position()).length()
  }

  if way > 16.0 { spots.push(end) }
  spots
}

// How much further the ink is from one shape than from the other, by the mean over every step. To
// leave out trembling, a step only counts for how much further it gets from where the ink last left
// a still radius. One in a pause may be trembling or creeping, so it isn't held against the first.
fn mean_excess(shape: Shape, other: Shape, samples: [Sample]) -> F64 {
  path = ink_of(samples).map(point => point.position())
  pauses = pause_spots(samples)
  var total = 0.0, length = 0.0, anchor = 0
  for at in 1..path.size {
    reach = (path[at] - path[anchor]).length()
    gain = reach - largest(path[anchor..at].map(spot => (spot - path[anchor]).length()))
    if gain <= 0.0 { continue }
    is_paused = pauses.any(spot => (path[at] - spot).length() <= 8.0)
    for part in 0..8 {
      place = path[at - 1].mix(path[at], (F64(part) + 0.5) / 8.0)
      excess = shape.distance_to(place) - other.distance_to(place)
      total += gain / 8.0 * if is_paused { min(excess, 0.0) } else { excess }
    }

    length += gain
    if reach > 4.0 { anchor = at }
  }

  total / length
}

fn is_nearly_round(shape: Shape) -> Bool {
  shape is :ellipse(oval) and 0.8 < oval.first_radius / oval.second_radius < 1.25
}

fn is_level(shape: Shape) -> Bool {
  (shape is :ellipse(oval) and oval.angle == 0.0) or (shape is :rectangle(box) and box.angle == 0.0)
}

fn expect_rightful_winner(samples: [Sample], kinds: [Kind]) {
  var fitting = kinds.filter_map(kind => offer_among([kind], samples)?.shape)
  if fitting.any(shape => shape is :line(_)) { fitting.retain(shape => shape is :line(_)) }
  if fitting.any(shape => shape is :circle(_)) {
    fitting.retain(shape => not is_nearly_round(shape))
  }

  offer = offer_among(kinds, samples)
  expect (offer is none) == fitting.is_empty()
  winner = offer?.shape else return
  expect fitting.has(winner)

  // A level shape was ranked with a tilt that a caller can't see. The margin is for the package's
  // mean being read at only 512 places.
  if is_level(winner) { return }
  for shape in fitting {
    if is_level(shape) { continue }
    expect mean_excess(winner, shape, samples) <= 0.02
  }
}

test "the winner among the kinds that fit is the one that the rules name" (
  drawn: Kind,
  seed: u32,
  left_out: Kind?,
) {
  expect_rightful_winner(rough(drawn, seed), Kind.all.filter(kind => kind != left_out))
}

// A search found this near tie, which would go the other way if that ink counted.
test "ink that doubles back within the still radius counts as trembling" {
  expect_rightful_winner(rough(:triangle, 3_962_118_387), Kind.all)
}

// A search found this tiny, slow figure. The pen pauses and trembles in its spikes, so they count
// for less.
test "the winner needn't be nearest to the ink of a pause" {
  expect_rightful_winner(rough(:circle, 21), Kind.all.filter(kind => kind != :circle))
}
