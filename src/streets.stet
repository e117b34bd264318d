// The streets and the vehicles, and how much width each street has left. Widths are in millimetres.
import ./barrier { Obstacle }
import ./class_map { ClassMap }
import ./grid { Frame, Point }
import ./one_width_obstacles
import ./street_parts
import ./width_left { WidthLeft, is_off_map }

pub type Width = Int where 1 <= it <= 1_000_000

// Reads a number of metres.
pub fn parse_width(text: Str) -> Width? {
  metres = try text.to_float()
  Width.of(try (metres * 1000.0).round().to_int())
}

pub data Street { name: Text, width: Width, lines: List<List<Point>> }

pub data Vehicle { name: Text, width: Width }

pub Vehicle is Shown {
  fn text(self) -> Text { "{@name}={F64(@width) / 1000.0}" }
}

pub Vehicle is FromText {
  misfit = "must be a name and a width in metres, as in ambulance=2.5"

  fn read(text: Str) -> Vehicle? {
    (name, some(metres)) = text.cut_last('=') else return none
    if name.is_blank() { return none }
    Vehicle { name, width: try parse_width(metres) }
  }
}

// The pinch is where the street has `left.at_most`, and the possible pinch where it has
// `left.at_least`.
pub data Passage { name: Text, left: WidthLeft, pinch: Place, possible_pinch: Place }

// A street that nothing narrows is equally narrow all along.
pub type Place = near(Point) | all_along | off_map

fn pinch_among(obstacles: [Obstacle], fits: Int, frame: Frame) -> Place {
  :near(frame.middle_of(barrier.pinch_of(obstacles, fits, frame)))
}

spec fn leaves_map(line: [Point], frame: Frame) -> Bool {
  any place in line { is_off_map(frame.to_cells(place), frame) }
}

pub fn Street.assess(self, map: ClassMap) -> Passage {
  claim result.left.at_least <= @width and result.left.at_most <= @width

  // No vehicle is sent along a street that leaves the map.
  claim if @lines.any(places => leaves_map(places, map.frame)) { result.left.at_least <= 0 }

  // Nor are planners told that a street is off the map when it's on it.
  claim if result.pinch is :off_map or result.possible_pinch is :off_map {
    @lines.any(places => leaves_map(places, map.frame))
  }

  frame = map.frame
  var left = WidthLeft.all_of(@width), pinch = Place.all_along, possible_pinch = Place.all_along

  // The parts are still judged alone, since a vehicle could cut between two that lie side by side.
  for line in @lines + street_parts.linked(@lines, @width / 2) {
    found = one_width_obstacles.along(line, @width, map)
    own = WidthLeft.past(found, @width, frame)
    if own.at_most < left.at_most { pinch = pinch_among(found.changed, own.at_most, frame) }
    if own.at_least < left.at_least {
      // With no uncertain cells, it's the pinch that was just found.
      possible_pinch = if found.uncertain.is_empty() {
        pinch
      } else {
        pinch_among(found.all(), own.at_least, frame)
      }
    }

    left = left.narrower(own)
  }

  if width_left.is_cut_off(@lines, frame) { possible_pinch = :off_map }
  Passage { name: @name, left: left.within_map(@lines, frame), pinch, possible_pinch }
}
