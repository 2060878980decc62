// Finds the straight sides of a figure, from pieces of its ink.

import vectors { vec2 }
import ../geometry { Segment }
import ../pen { Position }
import ./readings { Piece }

// How many times a polygon's sides are moved to the pieces that are nearest to them.
pub const refinements = 4

// Three of a polygon's corners, roughly. The furthest place from a point or a line is always one.
pub fn far_corners(pieces: [Piece]) -> [Position; 3]? {
  places = pieces.map(piece => piece.end)
  start = try places.first()
  first = try places.max_by(place => (place - start).length_squared())
  second = try places.max_by(place => (place - first).length_squared())
  base = Segment { start: first, end: second }
  height = base.distance_to(try places.max_by(place => base.distance_to(place)))

  // A thin figure's side is nearly parallel to the base, so a wobble far from its corner can be the
  // highest place. The corner is the high place that makes the longest detour.
  high = places.filter(place => base.distance_to(place) >= height / 2.0)
  third = try high.max_by(place => (place - first).length() + (place - second).length())
  [first, second, third]
}

// The pieces that belong to one side.
pub data Side {
  weight: F64 = 0.0,
  middle: Position = Position.zero(),
  // The sum, along their lengths, of their offsets from the middle, each squared as a complex
  // number. That doubles its angle, so opposite offsets add up, and those at right angles cancel.
  // The line that fits best has half of this angle.
  stretch: Position = Position.zero(),
}

fn Side.add(edit self, piece: Piece) {
  offset = piece.middle() - @middle
  share = piece.weight / (@weight + piece.weight)
  @stretch += squared(offset) * (@weight * share)

  // A piece's own stretch gives a direction to a side that has no other.
  @stretch += squared(piece.end - piece.start) * (piece.weight / 12.0)
  @weight += piece.weight
  @middle += offset * share
}

fn squared(offset: Position) -> Position {
  vec2(offset.x * offset.x - offset.y * offset.y, 2.0 * offset.x * offset.y)
}

// Gives each piece to the nearest side of the outline. Returns none if a side gets no piece.
pub fn along(outline: [Position], pieces: [Piece]) -> List<Side>? {
  var edges = List<Segment>()
  for at in 1..outline.size {
    edges.push(Segment { start: outline[at - 1], end: outline[at] })
  }

  var sides = List.filled(edges.size, Side {})
  for piece in pieces {
    nearest = try edges.find_min_by(edge => edge.distance_to(piece.middle()))
    sides[nearest].add(piece)
  }

  if sides.any(side => side.weight == 0.0) { return none }
  sides
}
