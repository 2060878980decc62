import ../geometry { no_longer_than }
import ../pen { Position }

pub data Disk { center: Position, radius: F64 }

// The smallest disk that holds both this one and the position.
pub fn Disk.grown_to(self, position: Position) -> Disk {
  offset = position - @center
  growth = max(offset.length() - @radius, 0.0) / 2.0
  Disk { center: @center + offset.normalize_or_zero() * growth, radius: @radius + growth }
}

// The distance to the disk's far side.
pub fn Disk.furthest_from(self, position: Position) -> F64 {
  (position - @center).length() + @radius
}

// Moves the position as little as it takes to have all of the disk within the distance of it.
pub fn Disk.keep_near(self, position: Position, distance: F64) -> Position {
  if @furthest_from(position) <= distance { return position }
  @center + no_longer_than(position - @center, distance - @radius)
}
