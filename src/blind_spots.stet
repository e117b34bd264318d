// Groups the unknown cells into areas, which show where the drone should fly next.
import graph
import ./class_map { ClassMap }
import ./grid { Span }

// Unknown cells that are joined by their sides. The box around them is measured in cells.
pub data BlindSpot { cell_count: Int, left: Int, top: Int, right: Int, bottom: Int }

// Joins the runs that touch. They have to be in order.
fn join_runs(runs: [Span]) -> graph.UnionFind {
  var groups = graph.UnionFind.new(), first = 0
  for i, run in runs {
    while (runs[first].row, runs[first].to) <= (run.row - 1, run.from) { first += 1 }
    for above in first..i {
      if runs[above].row == run.row or runs[above].from >= run.to { break }
      _ = groups.union(above, i)
    }
  }

  groups
}

// The largest comes first.
pub fn find(map: ClassMap) -> List<BlindSpot> {
  runs = map.runs(:unknown)
  var groups = join_runs(runs), spots = Map<Int, BlindSpot>()
  for i, run in runs {
    empty = BlindSpot {
      cell_count: 0,
      left: run.from,
      top: run.row,
      right: run.to,
      bottom: run.row,
    }

    edit spot = spots.get_or_insert(groups.find(i), empty)
    spot.cell_count += run.size()
    spot.left = min(spot.left, run.from)
    spot.right = max(spot.right, run.to)
    spot.bottom = run.row + 1
  }

  spots.values().sorted_by(spot => -spot.cell_count)
}
