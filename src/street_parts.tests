import ./sketch { points }

fn linked_up(parts: [List<(F64, F64)>]) -> List<List<Point>> {
  linked(parts.map(part => points(part)), 1000)
}

test "parts are linked if their ends are within reach" {
  expect linked_up([[(0.0, 0.0), (5.0, 0.0)], [(9.0, 0.0), (5.9, 0.0)]])
    == [points([(0.0, 0.0), (5.0, 0.0), (5.9, 0.0), (9.0, 0.0)])]
  expect linked_up([[(0.0, 0.0), (5.0, 0.0)], [(9.0, 0.0), (6.0, 0.0)]]).is_empty()
}

test "a ring is closed, even where a side road leaves it" {
  west = [(0.0, 0.0), (-5.0, 0.0), (-5.0, 5.0), (0.0, 5.0)]
  east = [(0.0, 0.0), (5.0, 0.0), (5.0, 5.0), (0.0, 5.0)]
  [ring] = linked_up([west, east, [(0.0, 0.0), (0.0, -5.0)], [(0.0, 5.0), (0.0, 9.0)]])
    else panic("there's one line")
  expect ring.size == 7 and ring.first() == ring.last()
}

test "both ways over a crossroads go straight on" {
  arms = [(-5.0, 0.0), (0.0, 5.0), (5.0, 1.0), (1.0, -5.0)]
  expect linked_up(arms.map(arm => [(0.0, 0.0), arm])) == [
    points([(-5.0, 0.0), (0.0, 0.0), (5.0, 1.0)]),
    points([(0.0, 5.0), (0.0, 0.0), (1.0, -5.0)]),
  ]
}
