// The command line and the files. Only grid_file.stet also uses those, to read the height maps.
import cli
import file_changes
import io
import system
import ./ascii_grid
import ./cells { Percent, Reach }
import ./degrees
import ./findings { Findings, Town }
import ./geojson
import ./grid { Frame }
import ./grid_file { GridFile, Source }
import ./outline
import ./overlay { Shift, SidewaysError }
import ./picture
import ./report
import ./streets { Street, Vehicle, Width }
import ./surveys { Surveys }

type Metres = Decimal(3) where 0 <= it <= 9000
type StreetWidth = Decimal(3) where 0 < it <= 1000
type Vehicles = List<Vehicle> where it.size > 0

// Compares height maps from before and after an earthquake, to show likely collapses, blocked
// streets and places still unseen. All files must use the same coordinates, in metres.
data Options {
  before: cli.File,  // the old height map, as an Esri ASCII grid
  after: cli.File,  // the new one, with any cell size and corner
  buildings: cli.File,  // building outlines, as GeoJSON
  streets: cli.File,  // street centre lines, as GeoJSON, each with a width
  stable: cli.File,  // patches of ground that didn't move, as GeoJSON
  before_error: Metres,  // the most that an old height may be wrong by
  after_error: Metres,  // the most that a new height may be wrong by
  vehicles: Vehicles,  // a vehicle and the width that it needs, as in ambulance=2.5
  shift: Shift?,  // how far east and north the new map shows things, as in -2,0.25
  sideways_error: SidewaysError = 0,  // the most that the maps may still be out of line
  min_fill: Percent = 100,  // an old cell with less of its new heights than this is unknown
  street_width: StreetWidth?,  // the width of a street that has none of its own
  min_coverage: Percent = 80,  // a building with less coverage than this is unseen
  min_area: Size = 10,  // the smallest unseen area to list, in square metres
  map: cli.File?,  // save a map of the findings, as SVG
  classes: cli.File?,  // save a grid of 0 unchanged, 1 fallen, 2 buried, 3 unknown, 4 doubtful
}

Options is cli.Cli {
  before as "BEFORE"
  after as "AFTER"
  before_error as "--before-error METRES"
  after_error as "--after-error METRES"
  vehicles as "--vehicle VEHICLE"
  shift as "--shift EAST,NORTH"
  sideways_error as "--sideways-error METRES"
  min_fill as "--min-fill PERCENT"
  street_width as "--street-width METRES"
  min_area as "--min-area M2"
  min_coverage as "--min-coverage PERCENT"
}

table Problem    | exit_code: u8 {
  not_comparable | 1
  bad_input      | 2
  lost_output    | 3
}

data Failure { problem: Problem, message: Text }

fn bad_input(message: Str) -> Failure { Failure { problem: :bad_input, message } }

fn bad_file(file: cli.File, reason: Str) -> Failure { bad_input("{file.text()}: {reason}") }

fn unreadable(error: io.Error) -> Failure { bad_input("{error.unquoted()}") }

fn lost_output(message: Str) -> Failure { Failure { problem: :lost_output, message } }

fn not_comparable(message: Str) -> Failure { Failure { problem: :not_comparable, message } }

// Only an option's last value is read, so an earlier file's shapes would be left out of the report.
// Arguments that start with a dash are all options, up to any `--`.
fn check_shapes_given_once() {
  arguments = Env.args()
  end = arguments.find_where(word => word == "--") else arguments.size
  for option in ["--buildings", "--streets", "--stable"] {
    if arguments[..end].count(word => word.cut('=').0 == option) > 1 {
      fail bad_input("{option} can only be given once")
    }
  }
}

fn is_same_file(first: cli.File, second: cli.File) -> Bool {
  io.is_same_file(first.path(), second.path()) catch e { fail unreadable(e) }
}

fn check_output(output: cli.File, options: Options) {
  for input in [options.before, options.after, options.buildings, options.streets, options.stable] {
    if is_same_file(output, input) { fail bad_file(output, "an output can't replace an input") }
  }
}

// Neither has to exist yet. A device, such as /dev/null, can take both.
fn check_outputs_differ(map: cli.File, classes: cli.File) {
  is_same = (io.is_within(map.path(), classes.path())
      and io.is_within(classes.path(), map.path())
      and (io.stat(map.path())?.kind else :file) is :file) catch e {
    fail unreadable(e)
  }

  if is_same {
    fail bad_file(classes, "the map and the classes can't be saved in the same file")
  }
}

fn check_paths(options: Options) {
  check_shapes_given_once()
  if is_same_file(options.before, options.after) {
    fail bad_file(options.after, "the old and the new survey are the same file")
  }

  if options.map is some(file) { check_output(file, options) }
  if options.classes is some(file) {
    check_output(file, options)
    if options.map is some(map) { check_outputs_differ(map, file) }
  }
}

fn read_bytes(file: cli.File) -> List<u8> {
  io.read(file.path()) catch e { fail unreadable(e) }
}

fn read_outlines(file: cli.File) -> List<outline.Outline> {
  bytes = read_bytes(file)
  geojson.outlines(bytes) catch e { fail bad_file(file, "{e}") }
}

fn read_streets(file: cli.File, usual_width: StreetWidth?) -> List<Street> {
  bytes = read_bytes(file)
  width = usual_width.map(metres => Width(metres.units))
  geojson.centre_lines(bytes, width) catch e { fail bad_file(file, "{e}") }
}

fn read_town(options: Options) -> Town {
  Town {
    stable_ground: read_outlines(options.stable),
    buildings: read_outlines(options.buildings),
    streets: read_streets(options.streets, options.street_width),
  }
}

// Streets in degrees all lie in one spot, so every two would make a join, which takes minutes.
fn check_not_degrees(town: Town, options: Options, old_frame: Frame) {
  if degrees.may_be_on(old_frame) { return }
  reason = "it seems to be in degrees, but must be in the height maps' coordinates, in metres"
  if degrees.fit_outlines(town.stable_ground) { fail bad_file(options.stable, reason) }
  if degrees.fit_outlines(town.buildings) { fail bad_file(options.buildings, reason) }
  if degrees.fit_streets(town.streets) { fail bad_file(options.streets, reason) }
}

// Refuses a sideways error or a file of shapes that doesn't suit the old map's header. Otherwise
// it returns the reach.
fn check_against_header(before: Source, old_frame: Frame, town: Town, options: Options) -> Reach {
  reach = overlay.reach_of(options.sideways_error, old_frame) else {
    // A mistake in the old map is named first.
    _ = GridFile.checked(before) catch grid_file.BadGrid(bad) { fail bad_input(bad.message) }
    limit = "{cells.max_reach} old cells, which are {old_frame.cell_size} m each"
    fail bad_input("--sideways-error can't be over {limit}")
  }

  check_not_degrees(town, options, old_frame)
  reach
}

// A try that has an answer, even a refusal, needs no other. Only one that fails may be repeated.
type Answer = found(Findings) | refused(Failure)

fn compare_once(
  before: Source,
  after: Source,
  town: Town,
  options: Options,
  is_careful: Bool,
) -> Answer {
  tolerance = cells.combined_error(options.before_error.units, options.after_error.units)
  before.fail_if_changed(() => after.fail_if_changed(() => {
    old_map = if is_careful { GridFile.checked(before) } else { GridFile(before) }
    reach = check_against_header(before, old_map.frame(), town, options) catch Failure(refusal) {
      return Answer.refused(refusal)
    }

    new_map = if is_careful { GridFile.checked(after) } else { GridFile(after) }
    maps = Surveys(old_map, new_map, options.shift else Shift {}, options.min_fill)
    Answer.found(
      findings.compare(maps, town, options.vehicles, tolerance, reach, options.min_coverage)
    )
  }))
}

// The first try guesses where the rows are, and fails at whatever it happens to meet first. The
// second checks each map in turn, so the same files always get the same complaint. Any try is
// repeated if it finds that a map has changed for the first time.
fn compare_with_retries(town: Town, options: Options) -> Answer {
  before = Source.open(options.before.text(), options.before.path())
  after = Source.open(options.after.text(), options.after.path()) catch e {
    _ = GridFile.checked(before)
    fail e
  }

  var is_careful = false, changed = List<Text>()
  loop {
    return compare_once(before, after, town, options, is_careful) catch e {
      if e is io.Error(error) and error.reason is :changed and not changed.has(error.path) {
        changed.push(error.path)
      } else if is_careful {
        fail e
      }

      is_careful = true
      continue
    }
  }
}

fn compare(town: Town, options: Options) -> Findings {
  answer = compare_with_retries(town, options) catch e {
    fail match e {
      io.Error(error) => unreadable(error)
      grid_file.BadGrid(bad) => bad_input(bad.message)
      outline.TooLarge(shape) =>
        bad_input("the outline of {shape.name} has a side of over a million cells")
      overlay.NoOverlap(_) => not_comparable("the maps don't overlap")
      surveys.NoOffset(reason) => not_comparable(reason.message)
    }
  }

  match take answer {
    :found(found) => found
    :refused(refusal) => fail refusal
  }
}

fn print_report(found: Findings, town: Town, options: Options) {
  pieces = report.pieces(found, town, options.vehicles, options.min_area, options.shift)
  io.with_stdout(add => for piece in pieces { add(piece) }) catch e {
    fail lost_output("the report is incomplete: {e.unquoted()}")
  }
}

// The system writes fastest in whole blocks of this size, and a Writer writes once it has as much.
const block_size = 1 << 18

fn add_in_blocks(edit out: file_changes.Writer, text: [u8]) {
  var rest = text
  while not rest.is_empty() {
    block = rest.first_items(block_size - out.position() % block_size)
    out.add(block)
    rest = rest[block.size..]
  }
}

type Output = map(read Town, [Vehicle]) | classes

fn Output.write<E>(self, found: Findings, add: nonblocking fn([u8]) fails E) fails E {
  match self {
    :map(town, vehicles) => picture.write_svg(found, town, vehicles, add)
    :classes => ascii_grid.write_classes(found.map, add)
  }
}

fn save(file: cli.File, output: Output, found: Findings) {
  {
    file_changes.save_by_writer(file.path(), out => {
      output.write(found, text => add_in_blocks(edit out, text))
    }) catch io.Error { reason: :invalid, .. } {
      // A device can only be saved to in one piece.
      var whole = List<u8>()
      output.write(found, text => whole.extend(text))
      io.save(file.path(), whole)
    }
  } catch e {
    fail lost_output("{e.unquoted()}")
  }
}

fn save_outputs(found: Findings, town: Town, options: Options) {
  if options.map is some(file) { save(file, :map(town, options.vehicles), found) }
  if options.classes is some(file) {
    // A link that led nowhere may now lead to the map.
    if options.map is some(map) { check_outputs_differ(map, file) }
    save(file, :classes, found)
  }
}

fn run(options: Options) {
  check_paths(options)
  town = read_town(options)
  found = compare(town, options)
  print_report(found, town, options)
  save_outputs(found, town, options)
}

fn main() -> u8 {
  options = cli.read<Options>("collapse-map") catch e { return cli.report(e) }
  run(options) catch e {
    return io.report(e.problem.exit_code, "collapse-map: {system.unquoted_line(e.message)}")
  }

  0
}
