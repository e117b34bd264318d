// A building of several parts is placed by the one that lost the most, so each is measured alone
// too.
import ./footprints { Footprint }
import ./grid { Point }
import ./outline { Outline }

// Returns the parts of the buildings that have several, in order.
pub fn of(buildings: [Outline]) -> List<Outline> {
  buildings.flat_map(building => if building.part_count() > 1 { building.parts() } else { [] })
}

// Returns a position in the list. Ties go by gained volume, and then by the file's order.
fn worst(parts: [Footprint]) -> Int {
  require not parts.is_empty()
  claim 0 <= result < parts.size
  claim every i, part in parts {
    (own, other) = (parts[result].tally, part.tally)
    if own.lost != other.lost {
      own.lost > other.lost
    } else if own.gained != other.gained {
      own.gained > other.gained
    } else {
      result <= i
    }
  }

  // Rescuers aren't sent to a part that lost nothing, while another lost some.
  claim if parts.any(part => part.tally.lost > 0) { parts[result].tally.lost > 0 }

  parts.find_min_by(part => (-part.tally.lost, -part.tally.gained)) else panic("there are parts")
}

// Returns each building's place. The parts are those that `of` gives, and each has its footprint.
pub fn places(buildings: [Outline], parts: [Outline], footprints: [Footprint]) -> List<Point> {
  var found = List<Point>(), first = 0
  for building in buildings {
    count = building.part_count()
    if count == 1 {
      found.push(building.middle())
    } else {
      found.push(parts[first + worst(footprints[first..first + count])].middle())
      first += count
    }
  }

  found
}
