// A building of several parts is placed by the one that lost the most, so each is measured alone
// too.
import ./footprints { Footprint }
import ./grid { Point }
import ./outline { Outline }

// The outlines to measure, which are the buildings and then the parts of those that have several.
// Most towns have no such parts, and needn't have all their outlines copied.
pub type Roster { pub readonly buildings: [Outline], with_parts: List<Outline>? }
  claim if @with_parts is some(outlines) { begins_with(outlines, @buildings) }

spec fn begins_with(outlines: [Outline], buildings: [Outline]) -> Bool {
  outlines.size >= buildings.size
    and every i, building in buildings { identical(outlines[i], building) }
}

pub fn Roster.new(buildings: [Outline]) -> Roster {
  claim identical(result.buildings, buildings)

  parts =
    buildings.flat_map(building => if building.part_count() > 1 { building.parts() } else { [] })
  Roster { buildings, with_parts: if parts.is_empty() { none } else { buildings + parts } }
}

pub fn Roster.outlines(self) -> [Outline] {
  claim begins_with(result, @buildings)

  if @with_parts is some(outlines) { outlines } else { @buildings }
}

// Given the footprint of each of the outlines, it returns those of the whole buildings.
pub inline fn Roster.of_buildings(self, footprints: [Footprint]) -> [Footprint] {
  footprints[..@buildings.size]
}

// Returns a position in the list. Ties go by gained volume, and then by the file's order.
fn worst(parts: [Footprint]) -> Int {
  require not parts.is_empty()
  claim 0 <= result < parts.size
  claim every i, part in parts {
    (own, other) = (parts[result].tally, part.tally)
    if own.lost != other.lost {
      own.lost > other.lost
    } else if own.gained != other.gained {
      own.gained > other.gained
    } else {
      result <= i
    }
  }

  // Rescuers aren't sent to a part that lost nothing, while another lost some.
  claim if parts.any(part => part.tally.lost > 0) { parts[result].tally.lost > 0 }

  parts.find_min_by(part => (-part.tally.lost, -part.tally.gained)) else panic("there are parts")
}

// Given the footprint of each of the outlines, it returns each building's place.
pub fn Roster.places(self, footprints: [Footprint]) -> List<Point> {
  var found = List<Point>(), first: Int = @buildings.size
  for building in @buildings {
    count = building.part_count()
    if count == 1 {
      found.push(building.middle())
    } else {
      found.push(@outlines()[first + worst(footprints[first..first + count])].middle())
      first += count
    }
  }

  found
}
