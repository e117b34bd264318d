// Links up the parts of one street, since a barrier may lie across the place where two meet. Where
// two different streets meet, that's a join, which joins.stet checks.
import graph
import ./grid { Point }
import ./line_ends { End, both_ends, is_start, line_of, other_end }

// Two ends that could be linked. The gap is in whole millimetres.
data Link { first: Int, second: Int, gap: Int, bend: F64 }

fn gap_between(a: Point, b: Point) -> Int {
  grid.whole((grid.precise_length(a - b) * 1000.0).floor())
}

// The nearest come first, and then the straightest.
fn links_within(ends: [End], reach: Int) -> List<Link> {
  eastward = List.filled_by(ends.size, i => i).sorted_by(i => ends[i].place.x)
  var links = List<Link>()
  for k, first in eastward {
    for second in eastward[k + 1..] {
      (a, b) = (ends[first], ends[second])
      if (b.place.x - a.place.x) * 1000.0 > F64(reach) { break }
      gap = gap_between(a.place, b.place)
      if gap < reach { links.push(Link { first, second, gap, bend: a.bend_to(b) }) }
    }
  }

  links.sorted_by(link => (link.gap, link.bend))
}

// Returns the end that each end is linked to, if any. A ring is left open at one of its links.
fn partners_of(ends: [End], reach: Int) -> List<Int?> {
  var partners = List<Int?>.filled(ends.size, none), is_taken = List.filled(ends.size, false)
  var chains = graph.UnionFind.new()
  for Link { first, second, gap, .. } in links_within(ends, reach) {
    if is_taken[first] or is_taken[second] { continue }
    is_new = chains.union(line_of(first), line_of(second))
    if is_new { (partners[first], partners[second]) = (second, first) }
    if is_new or gap == 0 { (is_taken[first], is_taken[second]) = (true, true) }
  }

  partners
}

// Returns the lines that two or more parts make, where their ends are under `reach` millimetres
// from each other. At a fork, a line goes on by the straightest way.
pub fn linked(parts: [List<Point>], reach: Int) -> List<List<Point>> {
  if parts.size == 1 { return [] }
  ends = parts.flat_map(part => both_ends(part))
  partners = partners_of(ends, reach)
  var lines = List<List<Point>>(), is_used = List.filled(parts.size, false)
  for first, partner in partners {
    if partner is not none or partners[other_end(first)] is none or is_used[line_of(first)] {
      continue
    }

    var line: List<Point> = [ends[first].place], next = some(first)
    while next is some(end) {
      part = if is_start(end) { copy parts[line_of(end)] } else { parts[line_of(end)].reversed() }
      line.extend(if gap_between(line[line.size - 1], part[0]) == 0 { part[1..] } else { part })
      (is_used[line_of(end)], next) = (true, partners[other_end(end)])
    }

    if gap_between(line[0], line[line.size - 1]) == 0 { line[line.size - 1] = line[0] }
    lines.push(line)
  }

  lines
}
