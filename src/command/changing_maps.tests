// Height maps that another program changes while the command reads them.
import sim
import tasks
import server/scenarios { CommandResult, run_command, write_file }
import ../main { command, contents, in_village, raised, refusal }

// Another program raises a map by 10 m, each time that the command has come to that many more file
// operations. Returns how the command ended, and how many of the changes were made before it did.
fn run_with_changes(changes: [(Int, Str)]) -> (CommandResult, Int) {
  (before, after) = (contents("before.asc"), contents("after.asc"))
  outcome = tasks.all(() => run_command(command), () => make_changes(changes))
  write_file("before.asc", before)
  write_file("after.asc", after)
  outcome
}

// Both sleeps have to end together, so that the next pause is set before the command goes on.
fn make_changes(changes: [(Int, Str)]) -> Int {
  sim.set_max_delay(0ms)
  for made, (operations, name) in changes {
    (_, change) = sim.pause_at_file_operation(
      operations,
      1m,
      () => sim.sleep(1s),
      _ => {
        write_file(name, raised(contents(name), 10_000))
        sim.sleep(1s)
      },
    )

    if change is none { return made }
  }

  changes.size
}

// The village's report, once its new map reads that many more metres above the old one.
fn report_raised_by(metres: Int) -> CommandResult {
  stdout = contents("report.txt")
    .replace("removed: 2 m", "removed: {2 + metres} m")
    .replace("Bank      1 m", "Bank{"{1 + metres} m".pad_start(9)}")
  CommandResult { stdout }
}

// Returns the command's different endings, as a second change comes later and later.
fn endings_with_second_change(name: Str) -> List<CommandResult> {
  start = sim.file_operations()
  _ = run_command(command)
  while_reading = (sim.file_operations() - start - 3, "after.asc")
  var endings = List<CommandResult>()
  while run_with_changes([while_reading, (endings.size + 1, name)]) is (ending, 2) {
    endings.push(ending)
  }

  endings.dedup()
  endings
}

test "a map that changes once, at any time, is read again and never mixed" with scenarios {
  in_village(() => {
    (name, metres) = each(("after.asc", 10), ("before.asc", -10))

    // The change makes the file shorter, as long or longer, and its lines may not be its rows.
    tidy = raised(contents(name), 0)
    var lines = each(contents(name), tidy, tidy.replace("\n ", "\n")).lines().map(line => "{line}")
    if each(false, true) {
      (lines[5], lines[6]) = ("{lines[5]} {lines[6]}", " ".repeat(40))
    }

    write_file(name, lines.join("\n"))

    var endings = List<CommandResult>()
    while run_with_changes([(endings.size + 1, name)]) is (ending, 1) { endings.push(ending) }

    // Its last two operations check the new map and then the old one for changes.
    expect endings.size > 20
    if name == "after.asc" { expect endings.pop() == report_raised_by(0) }
    endings.dedup()
    expect endings == [report_raised_by(metres)]
  })
}

test "a map that changes again while it's read again is refused" with scenarios {
  in_village(() => {
    expect endings_with_second_change("after.asc") == [
      report_raised_by(20),
      refusal(2, "after.asc: it has changed since it was read"),
      report_raised_by(10),
    ]
  })
}

test "each map may change once while it's read" with scenarios {
  in_village(() => {
    expect endings_with_second_change("before.asc") == [report_raised_by(0)]
  })
}
