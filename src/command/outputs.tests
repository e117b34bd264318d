// What's printed and saved, and where it may be saved.
import server/scenarios { read_file, run_command, write_file }
import ../main { change_file, command, contents, in_village, refusal }

test "a name can't send commands to the terminal" with scenarios {
  in_village(() => {
    change_file("buildings.geojson", "School", `\u001b[2J`)
    expect run_command(command).stdout.contains("\u{fffd}[2J")
  })
}

test "the map shows each finding, with names escaped" with scenarios {
  in_village(() => {
    change_file("buildings.geojson", "School", "<A&B>")
    expect run_command("{command} --map map.svg").exit_code == 0
    map = contents("map.svg")
    expect map.contains("class='buildings collapsed' d='M0.00 187.50L250.00 187.50L250.00 0.00L")
    expect map.contains("<title>&lt;A&amp;B&gt;</title>")
    expect map.contains("class='streets too_narrow' d='M0.00 312.50L312.50 312.50'")
    expect map.contains("class='buried' transform='scale(62.5)' d='M1 3h2v1H1zM1 4h1v1H1z'")
    expect map.contains("<text class='rank' x='125.00' y='93.75'>1</text>")
  })
}

test "a name can't put a character that XML forbids in the map" with scenarios {
  in_village(() => {
    (file, name) = each(("buildings.geojson", "School"), ("streets.geojson", "High Street"))
    change_file(file, name, each(`a\u0000`, `a\u001f`, `a\ufffe`, `a\uffff`))
    expect run_command("{command} --map map.svg").exit_code == 0
    expect contents("map.svg").contains("<title>a\u{fffd}</title>")
  })
}

test "the classes are saved as a grid" with scenarios {
  in_village(() => {
    expect run_command("{command} --classes saved.asc").exit_code == 0
    expect contents("saved.asc") == contents("classes.asc")
  })
}

test "an output can't replace an input" with scenarios {
  in_village(() => {
    input = each("./after.asc", "./streets.geojson")
    expect run_command("{command} {each("--map", "--classes")} {input}")
      == refusal(2, "{input}: an output can't replace an input")
  })
}

test "one output can't replace the other" with scenarios {
  in_village(() => {
    (name, earlier) = (each("same", "./same"), each(none, some("an earlier map")))
    if earlier is some(text) { write_file("same", text) }
    expect run_command("{command} --map same --classes {name}")
      == refusal(2, "{name}: the map and the classes can't be saved in the same file")
    expect read_file("same") == earlier
  })
}

test "the report is printed even if an output can't be saved" with scenarios {
  in_village(() => {
    ended = run_command("{command} --map nowhere/map.svg")
    expect (ended.exit_code, ended.stdout) == (3, contents("report.txt"))
  })
}

test "the classes are only saved if the map was, but not the other way round" with scenarios {
  in_village(() => {
    expect run_command("{command} --map nowhere/map.svg --classes saved.asc").exit_code == 3
    expect read_file("saved.asc") is none
    expect run_command("{command} --map map.svg --classes nowhere/saved.asc").exit_code == 3
    expect contents("map.svg").ends_with("</svg>\n")
  })
}
