// Notices shapes that were left in longitude and latitude, which is GeoJSON's usual unit.
import ./grid { Frame, Point }
import ./outline { Outline }
import ./streets { Street }

const max_longitude = 180.0
const max_latitude = 90.0

// A map's far edges are worked out in floats, so one that's this near the box is on its edge.
const hair = 1e-7

// On such a map, degrees can't be told from metres.
pub fn may_be_on(frame: Frame) -> Bool {
  Point { x: east, y: south } = frame.to_ground(Point { x: F64(frame.columns), y: F64(frame.rows) })
  max(frame.west, -east) <= max_longitude + hair and max(south, -frame.north) <= max_latitude + hair
}

fn fit(points: [Point]) -> Bool {
  points.all(place => place.x.abs() <= max_longitude and place.y.abs() <= max_latitude)
}

pub fn fit_outlines(outlines: [Outline]) -> Bool {
  not outlines.is_empty() and outlines.all(outline => fit(outline.corners))
}

pub fn fit_streets(streets: [Street]) -> Bool {
  not streets.is_empty() and streets.all(street => street.lines.all(line => fit(line)))
}
