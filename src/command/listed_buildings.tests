// How buildings are listed, and where one of several parts is placed.
import random
import server/scenarios { run_command }
import ../main { car, command, contents, in_village, report_for }
import ./sites {
  House, Sides, district, east, feature, is_in, no_data, ring, west, write_features, write_outlines,
  zone,
}

// Its sides are even, so that its middle is a whole number. It may overhang a map of 25 m.
fn any_part(edit rng: random.Rng) -> List<Sides> {
  (west, south) = (F64(rng.between(8, 23)), F64(rng.between(-1, 20)))
  (east, north) = (west + F64(2 * rng.between(1, 4)), south + F64(2 * rng.between(1, 4)))
  var boxes: List<Sides> = [(west, south, east, north)]
  if rng.below(3) == 0 {
    boxes.push((west + 1.0, south + 1.0, east - 1.0, north - 1.0))
  }

  boxes
}

// The changes have how many millimetres each cell rose, by its south-west corner.
fn lost_and_gained(part: [Sides], changes: Map<(Int, Int), Int>) -> (Int, Int) {
  var lost = 0, gained = 0
  for (column, row), rise in changes {
    (x, y) = (F64(column) + 0.5, F64(row) + 0.5)
    if not is_in(part[0], x, y) or part[1..].any(yard => is_in(yard, x, y)) { continue }
    if rise < -500 { lost -= rise } else if rise > 500 { gained += rise }
  }

  (lost, gained)
}

test "the minimum coverage can be changed" with scenarios {
  in_village(() => {
    expect run_command("{command} --min-coverage 16").stdout.contains("Unseen buildings: none")
    expect run_command("{command} --min-coverage 17").stdout.contains("Unseen buildings: 1")
    expect run_command("{command} --min-coverage 0").exit_code == 2
  })
}

test "a collapse is placed at the block that fell, in the report and on the map" with scenarios {
  in_village(() => {
    standing = (10.0, 10.0, 20.0, 20.0)
    fallen = (150.0, 60.0, 180.0, 90.0)
    blocks: List<House> = [("School", standing, 508.0), ("School", fallen, 508.0)]
    district(200.0).write(blocks, changes: [(fallen, 500.0)])
    write_outlines("buildings.geojson", [("School", [[standing], [fallen]])], zone)
    expect report_for("{car} --map map.svg").contains("7200          0  100%  500165,4100075\n")
    expect contents("map.svg").contains("<text class='rank' x='825.00' y='625.00'>1</text>")
  })
}

test "parts that lost as much go by what they gained, and then by their order" with scenarios {
  in_village(() => {
    // Each part has its building, its box and its old roof.
    parts: List<House> = [
      ("School", (10.0, 0.0, 20.0, 6.0), 508.0),
      ("School", (22.0, 0.0, 24.0, 2.0), 504.0),
      ("School", (30.0, 0.0, 34.0, 4.0), 504.0),
      ("Mill", (0.0, 10.0, 4.0, 14.0), 503.0),
      ("Mill", (30.0, 10.0, 34.0, 14.0), 503.0),
      ("Depot", (0.0, 24.0, 4.0, 28.0), 503.0),
      ("Depot", (30.0, 24.0, 32.0, 26.0), 503.0),
      ("Farm", (0.0, 18.0, 2.0, 20.0), 505.0),
      ("Farm", (30.0, 18.0, 32.0, 20.0), 505.0),
      ("Inn", (0.0, 32.0, 2.0, 34.0), 506.0),
      ("Inn", (30.0, 32.0, 38.0, 38.0), 506.0),
    ]
    district(40.0).write(parts, changes: [
      ((22.0, 0.0, 34.0, 4.0), 500.0),
      ((0.0, 10.0, 2.0, 14.0), 500.0),
      ((30.0, 10.0, 32.0, 14.0), 500.0),
      ((33.0, 10.0, 34.0, 11.0), 505.0),
      ((30.0, 24.0, 32.0, 26.0), 504.0),
      ((0.0, 18.0, 32.0, 20.0), 500.0),
    ])
    outlines = parts
      .chunks_by(part => part.0[..])
      .map(own => { (own[0].0, own.map(part => List.filled(1, part.1))) })

    write_outlines("buildings.geojson", outlines, zone)
    printed = report_for(car)
    expect printed.contains("""
      Buildings by lost volume: 4
      Rank  Building  Status            Lost m3  Gained m3  Seen  At
         1  School    likely collapsed       80          0  100%  500032,4100002
         2  Mill      likely collapsed       48          2  100%  500032,4100012
         3  Farm      likely collapsed       40          0  100%  500001,4100019
         4  Depot     damaged                 0          4  100%  500031,4100025
      """)
    expect printed.ends_with(
      "Intact buildings: 1\nBuilding  Seen  At\nInn       100%  500001,4100033\n"
    )
  })
}

// Parts overlap, lie in each other's courtyards, tie, and differ by less than the report shows.
test "a building is placed by the part that lost the most, wherever it's shown" (seed: u64)
    with scenarios {
  var rng = random.new(seed), changes = Map<(Int, Int), Int>()
  for _ in 0..[4, 30, 200][rng.below(3)] {
    rise = [-3000, -601, -600, -500, 600, 2000][rng.below(6)]
    changes[(rng.between(8, 24), rng.below(25))] = rise
  }

  drawn =
    List.filled_by(6, i => ("House{i}", List.filled_by(rng.between(1, 4), _ => any_part(edit rng))))
  blocks = changes.map(((x, y), rise) => {
    ((F64(x), F64(y), F64(x + 1), F64(y + 1)), 500.0 + F64(rise) / 1000.0)
  })

  in_village(() => {
    district(25.0).write(changes: blocks)
    write_outlines("buildings.geojson", drawn, zone)
    lines = report_for("{car} --map map.svg").lines().map(line => "{line.trim()}")
    for (name, parts) in drawn {
      var worst = copy parts[0]
      for part in parts {
        if lost_and_gained(part, changes) > lost_and_gained(worst, changes) { worst = part }
      }

      (x, y) = ((worst[0].0 + worst[0].2) / 2.0, (worst[0].1 + worst[0].3) / 2.0)
      rows = lines.filter(line => line.contains(name))
      expect not rows.is_empty() and rows.all(row => row.ends_with(" {5e5 + x},{41e5 + y}"))
      for rank in rows.filter_map(row => row.cut(' ').0.to_int()) {
        pixel = "x='{(40.0 * x).to_fixed(2)}' y='{(1000.0 - 40.0 * y).to_fixed(2)}'"
        expect contents("map.svg").contains("<text class='rank' {pixel}>{rank}</text>")
      }
    }
  })
}

test "a courtyard isn't counted, a glimpsed loss is ranked, and a name may be an id or a number"
    with scenarios {
  in_village(() => {
    cloister = (2.0, 6.0, 8.0, 12.0)
    yard = (4.0, 8.0, 6.0, 10.0)
    glimpsed = (10.0, 6.0, 14.0, 10.0)
    shed = (16.0, 6.0, 18.0, 8.0)
    district(20.0, patch: (0.0, 0.0, 4.0, 2.0))
      .write(
        [("a", cloister, 506.0), ("a", yard, 500.0), ("b", glimpsed, 504.0), ("c", shed, 503.0)],
        changes: [
          (cloister, 505.0),
          (yard, 502.0),
          ((10.0, 9.0, 14.0, 10.0), no_data),
          ((10.0, 6.0, 11.0, 7.0), 500.0),
        ],
      )
    write_features("buildings.geojson", [
      feature(`"id": "cloister-1"`, "Polygon", "[{ring(cloister, zone)}, {ring(yard, zone)}]"),
      feature("", "Polygon", "[{ring(glimpsed, zone)}]").replace("\{}", `null, "id": 7`),
      feature("", "Polygon", "[{ring(shed, zone)}]"),
    ])
    expect report_for("{car} --min-coverage 76") == """
      Offset removed: 0 m (stable patches that agree: 1 of 1)
      Combined survey error: 0.5 m

      Buildings by lost volume: 2
      Rank  Building    Status            Lost m3  Gained m3  Seen  At
         1  cloister-1  likely collapsed       32          0  100%  500005,4100009
         2  7           unseen                  4          0   75%  500012,4100008

      Unseen buildings: 1
      Building  Seen  At
      7          75%  500012,4100008

      Streets too narrow: none

      Unseen streets: none

      Streets open to every vehicle: 0 of 0

      Unseen areas of 10 m2 or more: none

      Unseen in all: 4 of 400 m2

      Intact buildings: 1
      Building  Seen  At
      #3        100%  500017,4100007

      """
  })
}
