// Compares generated towns with a model that follows README.md and NOTES.md, a cell at a time.
import random
import ./buildings { Status }
import ./cells { Class, Height, Tally, missing }
import ./gaps
import ./grid { Frame, Span }
import ./grid_file { GridFile }
import ./roads
import ./sketch
import ./streets { Width }
import ./surveys { NoOffset }

const tolerance = 5

// Some cells, counted from the old map's north-west corner, which is at (0, 0).
data Area { left: Int, top: Int, columns: Size, rows: Size }

fn Area.cells(self) -> List<(Int, Int)> {
  List.filled_by(@columns * @rows, i => (@left + i % @columns, @top + i / @columns))
}

fn Area.outline(self) -> Outline {
  sketch.box("a", F64(@left), F64(-@top - @rows), F64(@left + @columns), F64(-@top))
}

// Its file splits each cell so many times each way, and lacks so many of some cells' heights.
data Survey {
  area: Area,
  heights: Map<(Int, Int), Int>,
  split: Size = 1,
  lacking: Map<(Int, Int), Int> = Map(),
}

fn Survey.lacks(self, cell: (Int, Int)) -> Int { @lacking.get(cell) else 0 }

fn Survey.source(self, lift: Int) -> grid_file.Source {
  (columns, rows) = (@area.columns * @split, @area.rows * @split)
  (west, north) = (F64(@area.left), F64(-@area.top))
  frame = Frame { columns, rows, west, north, cell_size: 1.0 / F64(@split) }
  heights = Area { left: 0, top: 0, columns, rows }.cells().map(((x, y)) => {
    cell = (@area.left + x / @split, @area.top + y / @split)
    if y % @split * @split + x % @split < @lacks(cell) { return Height(missing) }
    Height(@heights.get(cell).map(own => own + lift) else missing)
  })

  sketch.grid_text(frame, heights)
}

data Model {
  before: Survey,
  after: Survey,
  patches: List<Area>,
  houses: List<Area>,
  reach: Reach = 0,
}

fn any_area(edit rng: random.Rng, near: Area) -> Area {
  Area {
    left: rng.between(-3, near.columns),
    top: rng.between(-1, near.rows - 1),
    columns: rng.between(1, [4, 80][rng.below(2)]),
    rows: rng.between(1, 3),
  }
}

fn any_model(edit rng: random.Rng) -> Model {
  town = Area { left: 0, top: 0, columns: rng.between(8, 140), rows: rng.between(4, 7) }
  flown = Area {
    left: rng.between(-3, 3),
    top: rng.between(-1, 1),
    columns: town.columns + rng.between(-4, 4),
    rows: town.rows + rng.between(-1, 2),
  }

  var before = Survey { area: town, heights: Map() }, after = Survey { area: flown, heights: Map() }
  (rarity, noise) = ([6, 30, 500][rng.below(3)], [0, tolerance, 4 * tolerance][rng.below(3)])
  for (x, y) in town.cells() {
    if rng.below(rarity) > 0 { before.heights[(x, y)] = 37 * x - 101 * y }
  }

  for (x, y) in flown.cells() {
    change = if rng.below(rarity) > 0 {
      rng.between(-noise, noise)
    } else {
      rng.between(-9, 3) * 1000
    }

    if rng.below(rarity) > 0 { after.heights[(x, y)] = 37 * x - 101 * y + change }
  }

  patches = List.filled_by(rng.between(1, 5), _ => any_area(edit rng, town))
  Model { before, after, patches, houses: List.filled_by(8, _ => any_area(edit rng, town)) }
}

fn Model.rise(self, cell: (Int, Int)) -> Int? {
  (try @after.heights.get(cell)) - (try @before.heights.get(cell))
}

fn middle(values: [Int]) -> Int? {
  if values.is_empty() { return none }
  in_order = values.sorted()
  (in_order[(values.size - 1) / 2] + in_order[values.size / 2]).floor_div(2)
}

fn Model.offset(self) -> Int {
  votes = @patches.filter_map(patch => middle(patch.cells().filter_map(cell => @rise(cell))))
  offset = middle(votes) else fail NoOffset.unseen
  against = votes.count(vote => (vote - offset).abs() > tolerance)
  if 2 * against >= votes.size { fail NoOffset.disputed }
  offset
}

fn Model.is_in_range(self, height: Int, survey: Survey, cell: (Int, Int)) -> Bool {
  var near = List<Int>()
  for y in max(cell.1 - @reach, 0)..min(cell.1 + @reach + 1, @before.area.rows) {
    for x in max(cell.0 - @reach, 0)..min(cell.0 + @reach + 1, @before.area.columns) {
      if survey.heights.get((x, y)) is some(own) { near.push(own) }
    }
  }

  (some(lowest), some(highest)) = (near.min(), near.max()) else panic("the cell itself was seen")
  lowest - tolerance <= height <= highest + tolerance
}

fn Model.class(self, cell: (Int, Int), offset: Int) -> Class {
  rise = @rise(cell) else return :unknown
  if (rise - offset).abs() <= tolerance {
    return if @after.lacks(cell) > 0 { :patchy } else { :unchanged }
  }

  if @is_in_range(@after.heights[cell] - offset, @before, cell)
      and @is_in_range(@before.heights[cell] + offset, @after, cell) {
    return :doubtful
  }

  if rise < offset { :fallen } else { :buried }
}

fn Model.building(self, house: Area, offset: Int) -> Building {
  certain = house.cells().filter(cell => @class(cell, offset) is not :doubtful)
  changes = certain.filter_map(cell => @rise(cell)).map(rise => rise - offset)
  drops = changes.filter(change => change < -tolerance)
  heaps = changes.filter(change => change > tolerance)
  (cell_count, seen, lost) = (house.cells().size, changes.size, -drops.sum())
  lacking = certain.filter(cell => @rise(cell) is not none).sum(cell => @after.lacks(cell))
  per_cell = @after.split * @after.split
  var status = Status.intact
  if drops.size + heaps.size > 0 { status = :damaged }
  if lost >= 1000 * seen { status = :collapsed }
  if 5 * (seen * per_cell - lacking) < 4 * cell_count * per_cell { status = :unseen }
  tally = Tally { seen, lost, gained: heaps.sum(), gaps: lacking * gaps.whole_cell / per_cell }
  Building { cell_count, tally, status }
}

fn Model.findings(self, old_lift: Int, new_lift: Int) -> Findings {
  (old_map, new_map) = (@before.source(old_lift), @after.source(new_lift))
  town = Town {
    stable_ground: @patches.map(patch => patch.outline()),
    buildings: @houses.map(house => house.outline()),
    streets: [
      sketch.street("a", 3000, [(3.0, -2.0), (8.0, -2.5)]),
      sketch.street("b", 4000, [(8.0, -2.5), (20.0, -2.0)]),
    ],
  }

  vehicles = [500, 1000, 2000].map(width => Vehicle { name: "a", width: Width(width) })
  maps = Surveys(GridFile(old_map), GridFile(new_map), min_fill: 1)
  compare(maps, town, vehicles, tolerance, @reach, 80)
}

fn classes_in(map: ClassMap) -> List<Class> {
  var classes = List.filled(map.frame.columns * map.frame.rows, Class.unchanged)
  for class in [Class.fallen, :buried, :unknown, :doubtful, :patchy] {
    for Span { row, from, to } in map.runs(class) {
      classes.chunk(row, map.frame.columns)[from..to].fill(class)
    }
  }

  classes
}

fn check_at_any_height(model: Model, edit rng: random.Rng) {
  // These make the heights' text short, long, negative or of the quickest form.
  lifts = [0, 500_000, rng.between(-9000, 9000), rng.between(-8_900_000, 8_900_000)]
  (old_lift, new_lift) = (lifts[rng.below(4)], lifts[rng.below(4)])
  offset = model.offset() catch reason {
    expect model.findings(old_lift, new_lift) fails NoOffset(found) and found == reason
    return
  }

  (level, raised) = (model.findings(0, 0), model.findings(old_lift, new_lift))
  expect raised.calibration.offset == offset + new_lift - old_lift
  for found in [level, raised] {
    expect found.buildings == model.houses.map(house => model.building(house, offset))
    expect classes_in(found.map) == model.before.area.cells().map(cell => model.class(cell, offset))
  }

  expect (raised.ranking, raised.passages, raised.joins, raised.blind_spots)
    == (level.ranking, level.passages, level.joins, level.blind_spots)
}

test "the findings are the model's, however far each survey is raised or lowered" (seed: u64) {
  var rng = random.new(seed)
  model = any_model(edit rng)
  check_at_any_height(model, edit rng)
}

test "the findings are the model's with a sideways error" (seed: u64) {
  var rng = random.new(seed), model = any_model(edit rng)
  model.reach = Reach([1, 1, 2, 3, 20][rng.below(5)])
  check_at_any_height(model, edit rng)
}

test "the findings are the model's with finer cells that lack some heights" (seed: u64) {
  var rng = random.new(seed), model = any_model(edit rng)
  (split, rarity) = (rng.between(2, 3), [1, 3, 100][rng.below(3)])
  (model.reach, model.after.split) = (Reach(rng.below(3)), split)
  for cell in model.after.area.cells() {
    if rng.below(rarity) == 0 { model.after.lacking[cell] = rng.below(split * split) }
  }

  check_at_any_height(model, edit rng)
}

fn passages_and_joins(drawn: [Street], classes: [Class]) -> (List<Passage>, List<Join>) {
  map = sketch.map_of(sketch.frame_of(40, 40), classes)
  measured = joins.measure(drawn, [Vehicle { name: "a", width: 3000 }], map)
  (drawn.map(street => street.assess(map)), measured)
}

fn least_widths(passages: [Passage], measured: [Join]) -> List<Int> {
  passages.map(passage => passage.left.at_least) + measured.map(join => join.left.at_least)
}

fn check_is_like_unknown(uncertain: Class, seed: u64) {
  var rng = random.new(seed), classes = List<Class>()
  winding = Street { name: "a", width: 4000, lines: [sketch.any_snapped_line(edit rng)] }
  drawn = roads.any_road(edit rng).streets(edit rng) + [winding]
  while classes.size < 1600 {
    classes.grow_by(rng.below(150), :unchanged)
    for _ in 0..rng.below(6) {
      classes.push([Class.fallen, :buried, :unknown, uncertain][rng.below(4)])
    }
  }

  found = passages_and_joins(drawn, classes)
  for other in [Class.fallen, :buried, :unknown] {
    without = passages_and_joins(drawn, classes.map(class => if class == uncertain {
      other
    } else {
      class
    }))

    expect least_widths(found.0, found.1) == least_widths(without.0, without.1)
    if other is :unknown { expect found == without }
  }
}

test "to a street or a join, a doubtful cell is an unknown one, and never opens it" (seed: u64) {
  check_is_like_unknown(:doubtful, seed)
}

test "to a street or a join, a patchy cell is an unknown one, and never opens it" (seed: u64) {
  check_is_like_unknown(:patchy, seed)
}
