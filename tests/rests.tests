// Trembling during a pause barely changes an offer, and creeping still draws one. The test whose
// title begins with "limit" marks what README.md lists under Limits, so change the two together.
import ink { Kind, Offer, Options, Sample, Stroke }
import math { tau }
import random { Rng }
import vectors { vec2 }
import ./hand {
  Spot, around, between, box, held, holding, in_turn, offer_for, oval, sample_at, shaken,
  shaky_hold, stroke_of, through, turned, visiting, walk, with_pressure, with_tremor,
}

// The light pressure gives a width of 1.6, and the hard one 4.
fn light(samples: [Sample]) -> List<Sample> { with_pressure(samples, 0.2) }

fn hard(samples: [Sample]) -> List<Sample> { with_pressure(samples, 1.0) }

fn is_light(offer: Offer?, kind: Kind) -> Bool {
  offer is some(found) and found.shape.kind() == kind and found.points[0].width.is_near(1.6, 0.3)
}

test "an offer keeps its width in every frame of a long, shaky hold" {
  set_time_limit(120s)
  line = walk([(0.0, 0.0), (100.0, 0.0)])
  (kind, drawn, height, options) = each(
    (Kind.line, line, 2.5, Options {}),
    (Kind.line, line, 3.0, Options { still_radius: 6.0, shape_tolerance: 9.0 }),
    (Kind.circle, around(30.0, 1.0, 120), 2.5, Options {}),
  )

  samples = in_turn(light(drawn) + shaky_hold(drawn[drawn.size - 1].position(), 30, height))
  var stroke = stroke_of(samples[..drawn.size], options), has_come = false
  for sample in samples[drawn.size..] {
    _ = stroke.add([sample])
    offer = stroke.preview(sample.time).offer
    has_come = has_come or offer is not none
    if has_come { expect is_light(offer, kind) }
  }

  expect has_come
}

fn line_with_middle_rest(height: F64) -> List<Sample> {
  in_turn(
    light(walk([(0.0, 0.0), (100.0, 0.0)]))
      + shaky_hold(vec2(100.0, 0.0), 10, height)
      + light(walk([(102.0, 0.0), (200.0, 0.0)]))
  )
}

test "a line keeps its width after a shaky rest in its middle" {
  expect is_light(offer_for(line_with_middle_rest(2.5)), :line)
}

test "limit: a rest that's too shaky to be a pause widens a line" {
  (options, width) = each((Options {}, 3.2), (Options { still_radius: 6.0 }, 1.6))
  offer = offer_for(line_with_middle_rest(3.0), options) else panic("no offer")
  expect offer.shape is :line(_) and offer.points.all(point => point.width.is_near(width, 0.1))
}

test "a pen that creeps so slowly that it's paused still draws a line" {
  samples = visiting(List.filled_by(2001, at => vec2(0.05 * F64(at), 0.0)))
  offer = offer_for(samples, wait: each(0s, 1s)) else panic("no offer")
  expect offer.shape is :line(line)
    and line.start.length() < 1e-9
    and (line.end - vec2(100.0, 0.0)).length() < 1e-9

  expect offer.points[0].width.is_near(2.5, 1e-9)
}

fn figure(kind: Kind) -> List<Sample> {
  match kind {
    :line => walk([(0.0, 0.0), (50.0, 2.0), (100.0, 0.0)])
    :circle => around(25.0, 1.0, 100)
    :ellipse => oval(60.0, 30.0)
    :rectangle => turned(box(80.0, 50.0), 20.0)
    :triangle => walk([(0.0, 0.0), (100.0, 0.0), (30.0, 75.0), (0.0, 0.0)])
  }
}

// Sways about the spot at 4 to 12 Hz along each axis, and perhaps jitters, but stays within the
// reach.
fn trembling(edit rng: Rng, spot: Spot, count: Size, reach: F64) -> List<Sample> {
  rates = vec2(between(edit rng, 4.0, 12.0), between(edit rng, 4.0, 12.0))
  phases = vec2(rng.float(), rng.float())
  height = reach / 2.0.sqrt()
  jitter = height * F64(rng.below(3)) / 2.0
  spots = List.filled_by(count, at => {
    spot
      + (phases + rates * (F64(at) / 100.0)).map(turns => (tau * turns).sin()) * (height - jitter)
  })

  shaken(visiting(spots), jitter, rng.below(1000))
}

// The pen is still for a moment, in the middle of its swing. Then it swings wider, for up to 15 s.
fn pause_at(edit rng: Rng, stop: Sample) -> List<Sample> {
  reach = between(edit rng, 0.0, 4.0)
  hold = trembling(edit rng, stop.position(), 50, reach)
  later = trembling(edit rng, stop.position(), 100 + rng.below(1400), 1.5 * reach)
  hard(hold + [stop] + later)
}

fn expect_alike(one: Offer?, other: Offer?, distance: F64, width: F64) {
  first = one else panic("no first offer")
  second = other else panic("no second offer")
  expect first.shape.kind() == second.shape.kind()
  expect first.points[0].width.is_near(second.points[0].width, width)
  for point in first.points {
    expect second.shape.distance_to(point.position()) <= distance
  }

  for point in second.points { expect first.shape.distance_to(point.position()) <= distance }
}

test "a pause barely changes an offer, wherever it is and however long" (kind: Kind, seed: u32) {
  var rng = random.new(seed)
  drawn = light(figure(kind))

  // An end that's within the swing can't be told from it, so the pause is at an end or clear of
  // both.
  at = [0, 4 + rng.below(drawn.size - 8), drawn.size - 1][rng.below(3)]
  samples = drawn[..=at] + pause_at(edit rng, drawn[at]) + drawn[at + 1..]
  expect_alike(offer_for(in_turn(samples)), offer_for(drawn), 1.0, 0.3)
}

test "trembling in a hold time that ends in silence barely changes an offer" {
  drawn = light(figure(each(Kind.all)))
  hold = shaky_hold(drawn[drawn.size - 1].position(), 1, 2.5)[..each(40..45)]
  expect_alike(offer_for(in_turn(drawn + hold)), offer_for(drawn), 0.5, 0.1)
}

test "a slow sway during a pause barely changes an offer" {
  drawn = light(figure(:circle))
  sway = around(each(3.0, 6.0), 15.0, 1500).map(sample => Sample { ..sample, x: sample.x + 25.0 })
  samples = drawn + shaky_hold(vec2(25.0, 0.0), 1, 0.0) + hard(sway)
  expect_alike(offer_for(in_turn(samples)), offer_for(drawn), 0.5, 0.3)
}

test "a line's ends go where they're drawn, a little way beyond a pause's swing" {
  samples = walk([(0.0, 0.0), (5.0, 0.0)])
    + shaky_hold(vec2(5.0, 0.0), 2, 2.0)
    + walk([(5.0, 0.0), (95.0, 0.0)])
    + shaky_hold(vec2(95.0, 0.0), 2, 2.0)
    + walk([(95.0, 0.0), (100.0, 0.0)])

  expect_alike(offer_for(in_turn(samples)), offer_for(walk([(0.0, 0.0), (100.0, 0.0)])), 0.2, 0.3)
}

test "the part of a figure that the pen creeps along counts in full" {
  drawn = figure(each(Kind.all))
  (first, second) = (light(drawn[..drawn.size / 2]), drawn[drawn.size / 2..])
  creeping = through(second.map(sample => (sample.x, sample.y)), each(2.0, 5.0), 10ms)
  height = each(0.0, 0.3, 2.0)
  crept = offer_for(in_turn(first + hard(with_tremor(creeping, height))))
  expect_alike(crept, offer_for(first + hard(second)), 0.5 + height, 0.15)
}

test "a bowed line's offer lasts through a long, trembling hold" {
  var stroke = stroke_of(through([(0.0, 0.0), (100.0, 13.0), (200.0, 0.0)], 200.0))
  rest = holding(sample_at(vec2(200.0, 0.0), 2s), 1250, 8ms)
  for second in shaken(rest, 1.0).chunks(125) {
    _ = stroke.add(second)
    expect stroke.preview(second[0].time).offer is not none
  }
}

test "a trembling box is offered level in every frame of its hold, however it's batched" {
  samples = with_tremor(held(box(200.0, 100.0)), 1.5)
  var stroke = Stroke.new(), offer: Offer? = none
  for sample in samples {
    _ = stroke.add([sample])
    is_due = offer is not none or sample.time >= 3600ms
    offer = stroke.preview(sample.time).offer
    if is_due {
      expect offer?.shape is some(:rectangle(rectangle)) and rectangle.angle == 0.0
    }
  }

  expect offer == stroke_of(samples).preview(8s).offer
}

// Stops the pen at one of the samples, where it presses hard and trembles for some reports.
fn with_rest(samples: [Sample], at: Size, reports: Size, height: F64) -> List<Sample> {
  rest = hard(holding(samples[at], reports, 8ms))
  later = samples[at..].map(sample => Sample { ..sample, time: sample.time + 8ms * reports })
  samples[..=at] + with_tremor(rest, height) + later
}

fn held_offer(samples: [Sample]) -> Offer {
  options = Options { still_radius: 9.0, shape_tolerance: 20.0 }
  stroke_of(samples, options).preview(1h).offer else panic("no offer")
}

fn expect_rest_counts_for_little(is_oval: Bool, place: u8, length: u8, height: u8) {
  samples = if is_oval {
    around(60.0, 1.0, 100).map(sample => Sample { ..sample, x: sample.x * 1.2 })
  } else {
    through([(0.0, 0.0), (200.0, 13.0), (400.0, 0.0)], 500.0)
  }

  at = (samples.size - 1) * Int(place) / 255
  rested = held_offer(with_rest(samples, at, 2 * Int(length), 3.0 * F64(height) / 255.0))
  unbroken = held_offer(samples)
  expect rested.points.size == unbroken.points.size
  for index, point in unbroken.points {
    expect (rested.points[index].position() - point.position()).length() < 1.0
    expect rested.points[index].width.is_near(point.width, 0.15)
  }
}

test "a rest counts for little in a shape, wherever it is and however long" (
  is_oval: Bool,
  place: u8,
  length: u8,
  height: u8,
) {
  expect_rest_counts_for_little(is_oval, place, length, height)
}

test "the way in to a short rest, at or near a line's end, isn't taken for part of its swing" {
  expect_rest_counts_for_little(false, 253, 20, 196)
  expect_rest_counts_for_little(false, 255, 16, 255)
}
