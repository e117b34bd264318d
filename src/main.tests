// Runs the real main on a simulated machine, which has the files of a small village. The tests in
// command/ use these helpers, and have a file for each topic.
import server/scenarios { CommandResult, read_file, run_command, write_file }

const village = embed "../test/village/"

// These have all that a run needs, apart from its vehicles.
pub const inputs = "before.asc after.asc --buildings buildings.geojson --stable stable.geojson"
  + " --before-error 0.4 --after-error 0.3 --streets streets.geojson"

// The village's report.txt is this command's.
pub const command = inputs + " --vehicle quad=1.5 --vehicle truck=3"

pub const car = "--vehicle car=2"
pub const bike_and_truck = "--vehicle bike=1 --vehicle truck=3"
pub const both_outputs = "--map map.svg --classes saved.asc"

pub fn in_village(scene: fn()) {
  scenarios.run(main, autostart: false, () => {
    for (name, bytes) in village { write_file("./{name}", bytes) }
    scene()
  })
}

pub fn contents(name: Str) -> Text { read_file(name) else panic("there's no {name}") }

pub fn change_file(name: Str, from: Str, to: Str) {
  write_file(name, contents(name).replace(from, to))
}

pub fn refusal(exit_code: u8, message: Str) -> CommandResult {
  CommandResult { exit_code, stderr: "collapse-map: {message}\n" }
}

// Returns the report of a run that has to succeed. The options have to give the vehicles.
pub fn report_for(options: Str) -> Text {
  ended = run_command("{inputs} {options}")
  expect (ended.exit_code, ended.stderr) == (0, "")
  ended.stdout
}

// Returns the complaint of a run that has to be refused as wrong, with nothing printed or saved.
pub fn complaint_about(arguments: Str) -> Text {
  require arguments.contains(both_outputs)

  ended = run_command(arguments)
  expect (ended.exit_code, ended.stdout) == (2, "")
  expect read_file("map.svg") is none and read_file("saved.asc") is none
  ended.stderr
}

pub fn check_is_refused(option: Str, value: Str) {
  expect complaint_about("{command} {both_outputs} {option} {value}").lines()[0].contains(option)
}

// Adds some millimetres to every height of a grid, and keeps its lines.
pub fn raised(grid_text: Str, lift: Int) -> Text {
  lines = grid_text.lines()
  var text = lines[..5].join("\n")
  for line in lines[5..] {
    text.add("\n")
    for word in line.words() {
      height = word.to_float() else panic("the village has only numbers")
      text.add(if word == "-9999" { " {word}" } else { " {height + F64(lift) / 1000.0}" })
    }
  }

  text
}

test "the village's report" with scenarios {
  in_village(() => {
    expect run_command(command) == CommandResult { stdout: contents("report.txt") }
  })
}

test "smaller unseen areas can be listed" with scenarios {
  in_village(() => {
    expect run_command("{command} --min-area 1").stdout
      .contains("15,9\n      1  9,0         10,1\n")
  })
}
