// Cuts the trembling of a paused pen out of the ink, so that waiting adds nothing to a shape.

import ../freehand/trace { Trace }
import ../options { Options }
import ../pen { Point, Position, Sample, is_in_order, point_at }
import ./pause
import ./stays

// A trembling pen's path is over this many times the diagonal of the box around it. Going out to a
// sharp corner and back makes it 2 times, and going around a ring 2.2.
const min_crossings = 2.5

// One swing may go this part of that diagonal further than the pen otherwise does.
const max_overshoot = 0.08

// This takes in several swings of a tremor.
const swinging_time = 500ms

// This many samples show how far the pen otherwise goes, and keep a long hold's frames cheap.
const max_compared = 4096

// The untapered ink without the trembling of its pauses. Shapes are fitted to this.
pub type Steadied {
  pub readonly points: List<Point>,
  // How much length the step to each point counts for.
  pub readonly steps: List<F64>,
}
  claim @steps.size == @points.size

pub fn Steadied.of(ink: Trace, samples: [Sample], options: Options) -> Steadied {
  proved require is_in_order(samples)

  points = without_trembling(ink, samples, options)
  steps = step_lengths(points, options.still_radius)
  Steadied { points, steps }
}

// The length of the step to each point, leaving out any small doubling back. A step only
// counts for how much further it gets from an anchor, which moves up once the ink has left it.
fn step_lengths(points: [Point], still_radius: F64) -> List<F64> {
  claim result.size == points.size

  var anchor = points.first()?.position() else return []
  var steps = List.filled(points.size, 0.0), furthest = 0.0
  for at in 1..points.size {
    distance = (points[at].position() - anchor).length()
    if distance <= furthest { continue }
    steps[at] = distance - furthest
    furthest = distance
    if distance > still_radius {
      anchor = points[at].position()
      furthest = 0.0
    }
  }

  steps
}

fn without_trembling(ink: Trace, samples: [Sample], options: Options) -> List<Point> {
  proved require is_in_order(samples)

  var points = List<Point>(), done: Size = 0
  for stay in stays.find(samples, options) {
    staying = samples[stay.from..stay.to]
    if not is_trembling(staying, options) { continue }

    from = done + ink.sources[done..].partition_point(source => source < stay.from)
    to = from + ink.sources[from..].partition_point(source => source < stay.to)
    start = if stay.from == 0 { hovering_place(staying, :first, options) } else { none }
    end = if stay.to == samples.size { hovering_place(staying, :last, options) } else { none }
    points.extend(ink.points[done..from])
    points.append(shortcut(ink.points[from..to], stay.spot, start, end))
    done = to
  }

  points.extend(ink.points[done..])
  points
}

// Keeps a stay's way in toward its spot and its way out, and puts one point for all that's between.
// If the stroke begins or ends at a place here, that stands for the way in or out.
fn shortcut(ink: [Point], spot: Position, start: Position?, end: Position?) -> List<Point> {
  if ink.is_empty() { return [] }
  distances = ink.map(point => (point.position() - spot).length_squared())
  var arrival: Size = 0, departure: Size = ink.size - 1
  while arrival < departure and distances[arrival + 1] < distances[arrival] { arrival += 1 }
  while arrival < departure and distances[departure - 1] < distances[departure] { departure -= 1 }

  // However hard the pen presses as it waits, it keeps the width that it came with.
  width = ink[arrival].width
  var points = List<Point>()
  if start is some(place) {
    points.push(point_at(place, width))
  } else {
    points.extend(ink[..=arrival])
  }

  if arrival < departure {
    points.push(point_at(mean(ink[arrival..=departure].map(point => point.position())), width))
  }

  if end is some(place) {
    points.push(point_at(place, width))
  } else {
    points.extend(ink[departure..])
  }

  points
}

type StayEnd = first | last

// The middle of the pen's swing, if the sample at this end of the stay is just a part of it.
// Returns none if the pen wasn't trembling, or if it got somewhere new.
fn hovering_place(staying: [Sample], which: StayEnd, options: Options) -> Position? {
  end = match which {
    :first => try staying.first()
    :last => try staying.last()
  }

  (from, to) = span_around(end.time, swinging_time, staying)
  swinging = staying[from..to]
  if not is_trembling(swinging, options) { return none }

  // The nearer half gives the swing's size, since the further half may have the way in or out.
  (earlier, later) = span_around(end.time, swinging_time / 2, staying)
  swing = try Bounds.of(staying[earlier..later])
  margin = max_overshoot * swing.diagonal()
  others = match which {
    :first => staying[later..].first_items(max_compared)
    :last => staying[..earlier].last_items(max_compared)
  }

  if (try Bounds.of(others)).distance_to(end.position()) > margin { return none }
  mean(
    swinging.map(sample => sample.position()).filter(place => swing.distance_to(place) <= margin)
  )
}

// Where the samples that are within the limit of a time begin and end.
fn span_around(time: Duration, limit: Duration, samples: [Sample]) -> (Size, Size) {
  claim result.0 <= result.1 <= samples.size

  from = samples.partition_point(sample => time - sample.time > limit)
  (from, from + samples[from..].partition_point(sample => sample.time - time <= limit))
}

// The samples all have to be from one stay.
fn is_trembling(samples: [Sample], options: Options) -> Bool {
  // A stay keeps within the pause's radius of its spot, so its box is no larger than the square
  // around that circle. That saves measuring most of a long one.
  max_diagonal = 2.0 * pause.radius(options) * 2.0.sqrt()
  var length = 0.0
  for at in 1..samples.size {
    length += (samples[at].position() - samples[at - 1].position()).length()
    if length > min_crossings * max_diagonal { return true }
  }

  Bounds.of(samples) is some(bounds) and length > min_crossings * bounds.diagonal()
}

data Bounds { low: Position, high: Position }

fn Bounds.of(samples: [Sample]) -> Bounds? {
  var low = (try samples.first()).position(), high = low
  for sample in samples {
    low = low.min(sample.position())
    high = high.max(sample.position())
  }

  Bounds { low, high }
}

fn Bounds.diagonal(self) -> F64 { (@high - @low).length() }

fn Bounds.distance_to(self, position: Position) -> F64 {
  (position - position.max(@low).min(@high)).length()
}

// A running mean keeps precision far from the origin.
fn mean(places: [Position]) -> Position {
  var middle = Position.zero()
  for at, place in places { middle += (place - middle) / F64(at + 1) }
  middle
}
