// Finds the cells that an outline covers, which are those whose centres are inside it.
import ./grid { Frame, Point, Span, first_centre }

// An outer ring and its holes. A ring's last point is joined to its first.
pub data Polygon { rings: List<List<Point>> }

pub data Outline { name: Text, polygons: List<Polygon> }

// The middle of the box around the outline's first part.
pub fn Outline.middle(self) -> Point {
  ring = @polygons[0].rings[0]
  var low = ring[0], high = ring[0]
  for corner in ring {
    low = Point { x: min(low.x, corner.x), y: min(low.y, corner.y) }
    high = Point { x: max(high.x, corner.x), y: max(high.y, corner.y) }
  }

  Point { x: (low.x + high.x) / 2.0, y: (low.y + high.y) / 2.0 }
}

pub data TooLarge { name: Text }

// Cells off the map are visited too, so a stray point could otherwise take all of the memory.
const max_edge_rows = 1_000_000

// Returns each (row, column) at which a line through a row's centres goes in or out, in order.
fn Polygon.crossings(self, frame: Frame) -> List<(Int, Int)>? {
  var crossings = List<(Int, Int)>()
  for ring in @rings {
    for i, corner in ring {
      (a, b) = (frame.to_cells(corner), frame.to_cells(ring[(i + 1) % ring.size]))

      // Going from north to south gives neighbours the same rounding on a wall that they share.
      (top, bottom) = if a.y < b.y { (a, b) } else { (b, a) }
      (first_row, end_row) = (first_centre(top.y), first_centre(bottom.y))
      if end_row - first_row > max_edge_rows { return none }
      for row in first_row..end_row {
        x = top.x + (F64(row) + 0.5 - top.y) * (bottom.x - top.x) / (bottom.y - top.y)
        crossings.push((row, first_centre(x)))
      }
    }
  }

  crossings.sort()
  crossings
}

// Returns each cell once, even where polygons overlap, and includes those that are off the map.
pub fn Outline.spans(self, frame: Frame) -> List<Span> {
  var pieces = List<Span>()
  for polygon in @polygons {
    crossings = polygon.crossings(frame) else fail TooLarge { name: @name }
    for pair in crossings.chunks(2) {
      piece = Span { row: pair[0].0, from: pair[0].1, to: pair[1].1 }
      if piece.size() > 0 { pieces.push(piece) }
    }
  }

  pieces.sort_by(piece => (piece.row, piece.from))
  var spans = List<Span>()
  for piece in pieces {
    if spans.last() is some(last) and last.row == piece.row and piece.from <= last.to {
      spans[spans.size - 1].to = max(last.to, piece.to)
    } else {
      spans.push(piece)
    }
  }

  spans
}
