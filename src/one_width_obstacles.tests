import random
import ./cells { Class }
import ./sketch

// The plain version places every cell by itself.
fn plain_obstacles(line: [Point], half_width: F64, frame: Frame, classes: [Class]) -> Obstacles {
  var found = Obstacles {}
  legs = legs_of(line)
  near = legs.map(leg => leg.surroundings(half_width + 2.0, frame))
  for row in -10..frame.rows + 10 {
    var placements = List<Placement>()
    for i, leg in legs {
      span = near[i].first_where(each => each.row == row) else continue
      for column in span.from..span.to {
        class = sketch.class_at(frame, classes, row, column)
        if class is :unchanged { continue }
        placement = leg.place(row, column, class) else continue
        if placement.offset.abs() - placement.reach < half_width - hair {
          placements.push(placement)
        }
      }
    }

    crossed = if may_meet_itself(legs) {
      self_crossings(placements, row, legs, half_width)
    } else {
      []
    }

    keep_nearest(edit placements)
    for placement in placements + crossed {
      Placement { column, offset, reach, class, .. } = placement
      edit kind = if class is :fallen | :buried { found.changed } else { found.uncertain }
      add_span(
        edit kind,
        Obstacle {
          span: Span { row, from: column, to: column + 1 },
          to_left: frame.millimetres(max(half_width + offset - reach, 0.0)),
          to_right: frame.millimetres(max(half_width - offset - reach, 0.0)),
        },
        half_width,
      )
    }
  }

  found
}

fn check_against_every_cell(seed: u64) {
  var rng = random.new(seed), classes = List<Class>()
  frame = sketch.frame_of(30, 30)
  while classes.size < 900 { classes.grow_by(rng.between(1, 20), Class.all[rng.below(6)]) }
  steps = [1, 7][rng.below(2)]
  line = List.filled_by(rng.between(2, 5), _ => Point {
    x: F64(rng.between(-3 * steps, 33 * steps)) / F64(steps),
    y: F64(rng.between(-3 * steps, 33 * steps)) / F64(steps),
  })

  half_width = F64(rng.between(1, 24)) / 4.0
  expect along_cells(line, half_width, sketch.map_of(frame, classes))
    == plain_obstacles(line, half_width, frame, classes)
}

test "measuring a run by its ends agrees with measuring every cell" (seed: u64) {
  check_against_every_cell(seed)
}

test "a street may meet itself in a row that only one leg is near" {
  check_against_every_cell(14_006_519_884_075_264_095)
}
