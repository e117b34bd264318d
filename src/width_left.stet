// The width that's left in a street or a join, and which vehicles it lets through.
import ./barrier
import ./grid { Frame, Point }
import ./one_width_obstacles { Obstacles }
import ./streets { Vehicle, Width }

// In millimetres, it's `at_least` if every uncertain cell is in the way, and `at_most` if none is.
pub data WidthLeft { at_least: Int, at_most: Int }

pub fn WidthLeft.new(at_least: Int, at_most: Int) -> WidthLeft { WidthLeft { at_least, at_most } }

pub fn WidthLeft.all_of(width: Width) -> WidthLeft { WidthLeft(width, width) }

// Measures a street of this width twice, with its uncertain cells and without them.
pub fn WidthLeft.past(found: Obstacles, width: Width, frame: Frame) -> WidthLeft {
  at_most = barrier.width_left(found.changed, width, frame)
  if found.uncertain.is_empty() { return WidthLeft(at_most, at_most) }
  WidthLeft(barrier.width_left(found.all(), width, frame), at_most)
}

// This is what's left if a vehicle has to get through both.
pub fn WidthLeft.narrower(self, other: WidthLeft) -> WidthLeft {
  WidthLeft(min(@at_least, other.at_least), min(@at_most, other.at_most))
}

// This is what's left if it can take either.
pub fn WidthLeft.wider(self, other: WidthLeft) -> WidthLeft {
  WidthLeft(max(@at_least, other.at_least), max(@at_most, other.at_most))
}

// This is what's left if a barrier may have been missed, so it's open to no vehicle.
pub fn WidthLeft.maybe_closed(self) -> WidthLeft { WidthLeft(0, @at_most) }

// A line that was cut at the map's edge may end a little past it.
pub fn is_off_map(position: Point, frame: Frame) -> Bool {
  not (-0.5 <= position.x <= F64(frame.columns) + 0.5
    and -0.5 <= position.y <= F64(frame.rows) + 0.5)
}

pub fn is_cut_off(lines: [List<Point>], frame: Frame) -> Bool {
  lines.any(line => line.any(place => is_off_map(frame.to_cells(place), frame)))
}

// Nothing is known to get along centre lines that leave the map.
pub fn WidthLeft.within_map(self, lines: [List<Point>], frame: Frame) -> WidthLeft {
  if is_cut_off(lines, frame) { @maybe_closed() } else { self }
}

pub type Access = open | too_narrow | unseen

pub fn WidthLeft.access(self, vehicle: Vehicle) -> Access {
  claim if result is :open { vehicle.width <= @at_least }
  claim (result is :too_narrow) == (vehicle.width > @at_most)

  if vehicle.width > @at_most { return :too_narrow }
  if vehicle.width > @at_least { :unseen } else { :open }
}

pub fn WidthLeft.worst_access(self, vehicles: [Vehicle]) -> Access {
  claim if result is :open {
    every vehicle in vehicles { vehicle.width <= @at_least }
  }

  claim (result is :too_narrow) == vehicles.any(vehicle => vehicle.width > @at_most)

  if vehicles.any(vehicle => @access(vehicle) is :too_narrow) { return :too_narrow }
  if vehicles.any(vehicle => @access(vehicle) is :unseen) { :unseen } else { :open }
}
