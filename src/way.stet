// The way through a join, which runs along two or more streets.
import ./grid { Point }
import ./streets { Width }

// Some of one street's centre line.
pub data Stretch { width: Width, line: List<Point> }
