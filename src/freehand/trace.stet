import ../pen { Point }

// Ink as the tracer draws it, with no taper. Each point has a source, which is the index of the
// sample that it was drawn toward.
pub type Trace { pub readonly points: List<Point> = [], pub readonly sources: List<Size> = [] }
  claim @sources.size == @points.size

pub fn Trace.new() -> Trace { Trace {} }

pub fn Trace.push(edit self, point: Point, source: Size) {
  @points.push(point)
  @sources.push(source)
}

pub fn Trace.extend(edit self, later: Trace) {
  @points.extend(later.points)
  @sources.extend(later.sources)
}

// The tracer's replay uses this to check what `extend` builds, so neither may call the other.
pub fn Trace.followed_by(self, later: Trace) -> Trace {
  Trace { points: @points + later.points, sources: @sources + later.sources }
}
