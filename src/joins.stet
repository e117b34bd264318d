// Rubble across the place where two streets meet can close a road, and leave each of them open.
// This picks the joins to list. network.stet finds them, and join_widths.stet measures each.
import parallel
import ./class_map { ClassMap }
import ./grid { Point }
import ./join_widths
import ./network { Network }
import ./streets { Passage, Street, Vehicle }
import ./width_left { Access, WidthLeft }

// Its two streets are positions in the file, and its place is the first one's end.
pub data Join { name: Text, first: Size, second: Size, place: Point, left: WidthLeft }

// Most joins are on clear ground, so they're no worse for these vehicles than their streets are.
// Those are left out, which saves most of the time.
pub fn measure(streets: [Street], vehicles: [Vehicle], map: ClassMap) -> List<Join> {
  widest = vehicles.map(vehicle => vehicle.width).max() else return []
  network = Network(streets)
  found = parallel.map(network.joins(), ((a, b)) => {
    left = try join_widths.measure(network.way_through(a, b), widest, map)
    (first, second) = (network.street_at(a), network.street_at(b))
    name = "{streets[first].name} / {streets[second].name}"
    some(Join { name, first, second, place: network.place_of(a), left })
  })

  found.filter_map(join => join)
}

table is_worse(access: Access, than: Access) -> Bool {
  :too_narrow | :unseen or :open => true
  :unseen     | :open            => true
  _           | _                => false
}

// The passages are those of all the streets.
fn Join.hinders(self, vehicle: Vehicle, passages: [Passage]) -> Bool {
  access = @left.access(vehicle)
  is_worse(access, passages[@first].left.access(vehicle))
    and is_worse(access, passages[@second].left.access(vehicle))
}

// Says that a vehicle fits both of the join's streets, by their least widths or by their most, and
// doesn't fit the join by the same measure.
spec fn Join.is_a_trap(self, vehicle: Vehicle, passages: [Passage]) -> Bool {
  passages.get(@first) is some(a)
    and passages.get(@second) is some(b)
    and (@left.at_most < vehicle.width <= min(a.left.at_most, b.left.at_most)
      or @left.at_least
        < vehicle.width
        <= min(min(a.left.at_least, b.left.at_least), min(a.left.at_most, b.left.at_most)))
}

// Returns the joins at which some vehicle fares worse than on each street alone, narrowest first.
pub fn to_check(joins: [Join], passages: [Passage], vehicles: [Vehicle]) -> List<Join> {
  claim every join in joins {
    if vehicles.any(vehicle => join.is_a_trap(vehicle, passages)) {
      any listed in result { identical(listed, join) }
    }
  }

  claim every join in result { vehicles.any(vehicle => join.is_a_trap(vehicle, passages)) }

  joins
    .filter(join => vehicles.any(vehicle => join.hinders(vehicle, passages)))
    .sorted_by(join => (join.left.at_most, join.left.at_least, join.first, join.second))
}
