// Says which vehicles can get from one end of a street to the other. Widths are in millimetres.
import ./barrier { Clearance }
import ./one_width_obstacles
import ./class_map { ClassMap }
import ./grid { Frame, Point }
import ./street_parts

pub type Width = Int where 1 <= it <= 1_000_000

// Reads a number of metres.
pub fn parse_width(text: Str) -> Width? {
  metres = try text.to_float()
  Width.of(try (metres * 1000.0).round().to_int())
}

pub data Street { name: Text, width: Width, lines: List<List<Point>> }

pub data Vehicle { name: Text, width: Width }

pub Vehicle is Shown {
  fn text(self) -> Text { "{@name}={F64(@width) / 1000.0}" }
}

pub Vehicle is FromText {
  misfit = "must be a name and a width in metres, as in ambulance=2.5"

  fn read(text: Str) -> Vehicle? {
    (name, some(metres)) = text.cut_last('=') else return none
    if name.is_blank() { return none }
    Vehicle { name, width: try parse_width(metres) }
  }
}

// The width that's left is `at_least` if every unknown cell is in the way, and `at_most` if none
// is. The pinch is where the street is narrowest in the second case, and the possible pinch in the
// first.
pub data Passage { name: Text, at_least: Int, at_most: Int, pinch: Place, possible_pinch: Place }

// A street that nothing narrows is equally narrow all along.
pub type Place = near(Point) | all_along | off_map

fn place_of(clearance: Clearance, frame: Frame) -> Place {
  if clearance.pinch is some(span) { :near(frame.middle_of(span)) } else { :all_along }
}

pub type Access = open | too_narrow | unseen

pub fn Passage.access(self, vehicle: Vehicle) -> Access {
  claim if result is :open { vehicle.width <= @at_least }
  claim (result is :too_narrow) == (vehicle.width > @at_most)

  if vehicle.width > @at_most { return :too_narrow }
  if vehicle.width > @at_least { :unseen } else { :open }
}

pub fn Passage.worst_access(self, vehicles: [Vehicle]) -> Access {
  claim if result is :open {
    every vehicle in vehicles { vehicle.width <= @at_least }
  }

  claim (result is :too_narrow) == vehicles.any(vehicle => vehicle.width > @at_most)

  if vehicles.any(vehicle => @access(vehicle) is :too_narrow) { return :too_narrow }
  if vehicles.any(vehicle => @access(vehicle) is :unseen) { :unseen } else { :open }
}

// A line that was cut at the map's edge may end a little past it.
pub fn is_off_map(position: Point, frame: Frame) -> Bool {
  not (-0.5 <= position.x <= F64(frame.columns) + 0.5
    and -0.5 <= position.y <= F64(frame.rows) + 0.5)
}

spec fn leaves_map(line: [Point], frame: Frame) -> Bool {
  any place in line { is_off_map(frame.to_cells(place), frame) }
}

pub fn Street.assess(self, map: ClassMap) -> Passage {
  claim result.at_least <= @width and result.at_most <= @width

  // No vehicle is sent along a street that leaves the map.
  claim if @lines.any(places => leaves_map(places, map.frame)) { result.at_least <= 0 }

  // Nor are planners told that a street is off the map when it's on it.
  claim if result.pinch is :off_map or result.possible_pinch is :off_map {
    @lines.any(places => leaves_map(places, map.frame))
  }

  frame = map.frame
  var best = Clearance { width: @width, pinch: none }, worst = best

  // The parts are still judged alone, since a vehicle could cut between two that lie side by side.
  for places in @lines + street_parts.linked(@lines, @width / 2) {
    line = places.map(place => frame.to_cells(place))
    found = one_width_obstacles.along(line, F64(@width) / 2000.0 / frame.cell_size, map)
    hopeful = barrier.clearance(found.changed, @width, frame)
    wary = if found.uncertain.is_empty() {
      hopeful
    } else {
      barrier.clearance(found.changed + found.uncertain, @width, frame)
    }

    if hopeful.width < best.width { best = hopeful }
    if wary.width < worst.width { worst = wary }
  }

  is_cut_off = @lines.any(places => places.any(place => is_off_map(frame.to_cells(place), frame)))
  Passage {
    name: @name,
    at_least: if is_cut_off { 0 } else { worst.width },
    at_most: best.width,
    pinch: place_of(best, frame),
    possible_pinch: if is_cut_off { :off_map } else { place_of(worst, frame) },
  }
}
