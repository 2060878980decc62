import ../pen { Point }

// Some ink, and for each of its points the index of the sample that it was drawn toward.
pub type Trace { pub readonly points: List<Point> = [], pub readonly sources: List<Size> = [] }
  claim @sources.size == @points.size

pub fn Trace.new() -> Trace { Trace {} }

pub fn Trace.push(edit self, point: Point, source: Size) {
  @points.push(point)
  @sources.push(source)
}
