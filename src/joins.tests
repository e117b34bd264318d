fn leaving(at_least: Int, at_most: Int) -> Passage {
  Passage { name: "a", at_least, at_most, pinch: :all_along, doubt: :all_along }
}

fn between(first: Size, second: Size, passage: Passage) -> Join {
  Join { first, second, place: Point { x: 0.0, y: 0.0 }, passage }
}

const car: List<Vehicle> = [Vehicle { name: "car", width: 2000 }]

test "too narrow is worse than unknown, which is worse than open" {
  worsening = [leaving(2000, 2000), leaving(1999, 2000), leaving(1999, 1999)]
  (first, second, own) = (each(0..3), each(0..3), each(0..3))
  expect to_check([between(first, second, worsening[own])], worsening, car).size
    == Int(own > first and own > second)
}

test "joins are sorted by their most width, their least, and then their streets" {
  in_order = [
    between(2, 3, leaving(900, 900)),
    between(1, 3, leaving(0, 1000)),
    between(0, 2, leaving(500, 1000)),
    between(0, 3, leaving(500, 1000)),
    between(1, 2, leaving(500, 1000)),
  ]
  expect to_check(in_order.reversed(), List.filled(4, leaving(4000, 4000)), car) == in_order
}
