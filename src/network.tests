import random
import ./sketch { points, street }

fn joined_streets(town: [Street]) -> List<(Int, Int)> {
  network = Network(town)
  network.joins().map(((a, b)) => (Int(network.street_at(a)), Int(network.street_at(b))))
}

fn eastward(from: F64, to: F64, width: Width = 4000) -> Street {
  street("a", width, [(from, 0.0), (to, 0.0)])
}

fn first_way(town: [Street]) -> List<Stretch> {
  network = Network(town)
  (first, second) = network.joins()[0]
  network.way_through(first, second)
}

fn far_end(town: [Street]) -> (F64, F64) {
  Point { x, y } =
    first_way(town).flat_map(stretch => stretch.line).last() else panic("a way has points")
  (x, y)
}

test "four streets at a crossroads make six joins" {
  arms = [(-9.0, 0.0), (0.0, 9.0), (9.0, 0.0), (0.0, -9.0)]
  expect joined_streets(arms.map(arm => street("a", 4000, [(0.0, 0.0), arm])))
    == [(0, 1), (0, 2), (0, 3), (1, 2), (1, 3), (2, 3)]
}

test "ends have to be less than half the narrower street's width apart" {
  expect joined_streets([eastward(-9.0, 0.3, 9000), eastward(2.299, 9.0)]) == [(0, 1)]
  expect joined_streets([eastward(-9.0, 0.3, 9000), eastward(2.3, 9.0)]).is_empty()
  expect joined_streets([eastward(-9.0, 0.0, 1), eastward(0.0, 9.0)]) == [(0, 1)]
}

test "a very short street is joined at its nearer end, and a ring at both" {
  expect joined_streets([eastward(-9.0, 0.0), eastward(0.0, 1.0)]) == [(0, 1)]
  ring = street("a", 4000, [(0.0, 0.0), (9.0, 9.0), (9.0, -9.0), (0.5, 0.0)])
  expect joined_streets([eastward(-9.0, 0.0), ring]) == [(0, 1), (0, 1)]
}

test "the joins are those that comparing every two ends finds" (seed: u64) {
  var rng = random.new(seed)
  town = List.filled_by(30, _ => Street {
    name: "a",
    width: Width(1000 * rng.between(1, 140)),
    lines: List.filled_by(rng.between(1, 2), _ => {
      points([-200, 200].map(y => (F64(rng.between(-99, 99)), F64(y + rng.between(-99, 99)))))
    }),
  })

  var ends = List<(Int, Point)>(), expected = List<(Int, Int)>()
  for i, drawn in town {
    ends.extend(drawn.lines.flatten().map(place => (Int(i), place)))
  }

  for (i, a) in ends {
    for (j, b) in ends {
      (x, y, half) = (a.x - b.x, a.y - b.y, F64(min(town[i].width, town[j].width)) / 2000.0)
      if i < j and x * x + y * y < half * half { expected.push((i, j)) }
    }
  }

  expect joined_streets(town) == expected
}

test "a way runs 30 m to each side, and each street in it keeps its width" {
  expect first_way([eastward(0.0, -60.0, 8000), eastward(0.0, 10.0), eastward(50.0, 10.0, 6000)])
    == [
      Stretch { width: 8000, line: points([(-30.0, 0.0), (0.0, 0.0)]) },
      Stretch { width: 4000, line: points([(0.0, 0.0), (10.0, 0.0)]) },
      Stretch { width: 6000, line: points([(10.0, 0.0), (30.0, 0.0)]), is_onward: true },
    ]
}

test "a way carries on by the straightest street, or by the first of two, or stops" {
  road: List<Street> = [eastward(-9.0, 0.0), eastward(0.0, 10.0)]
  (north, south) =
    (street("a", 4000, [(10.0, 0.0), (10.0, 9.0)]), street("a", 4000, [(10.0, -9.0), (10.0, 0.0)]))
  expect far_end(road) == (10.0, 0.0)
  expect far_end(road + [south, north]) == (10.0, -9.0)
  expect far_end(road + [north, south]) == (10.0, 9.0)
  expect far_end(road + [north, eastward(11.0, 20.0), south]) == (20.0, 0.0)
}

test "a way follows a street's own parts, even if another street is straighter" {
  lines = [points([(0.0, 0.0), (10.0, 0.0)]), points([(10.0, 40.0), (10.0, 0.0)])]
  expect far_end([
    eastward(-9.0, 0.0),
    Street { name: "a", width: 4000, lines },
    eastward(10.0, 50.0),
  ]) == (10.0, 20.0)
}

test "a way doesn't go round a ring again, or back the way that it came" {
  back = street("a", 1000, [(3.0, 0.0), (3.0, 3.0), (0.0, 0.0)])
  expect first_way([eastward(-9.0, 0.0), eastward(0.0, 3.0), back]).size == 3
}

test "a stretch is onward once the way has left all the parts of the join's own street" {
  lines = [points([(0.0, 0.0), (1.0, 0.0)]), points([(1.0, 0.0), (10.0, 0.0)])]
  town = [eastward(-9.0, 0.0), Street { name: "a", width: 4000, lines }, eastward(10.0, 20.0)]
  expect first_way(town).map(stretch => stretch.is_onward) == [false, false, false, true]
}
