// These tests run the real main on a simulated machine.
import server/scenarios { run_command, start_command, write_file }
import ./samples { Sample }

fn with_files(scene: fn()) {
  scenarios.run(main, autostart: false, () => {
    write_file("sound.xml", Sample {}.xml())
    write_file("capped.xml", Sample { bounds: "upperBound='2'" }.xml())
    write_file("custom.xml", Sample { template: "custom" }.xml())
    write_file("broken.xml", "<assessmentItem>")
    scene()
  })
}

test "the exit code is 0 only if every file is sound" with scenarios {
  with_files(() => {
    expect run_command("sound.xml sound.xml").exit_code == 0
    expect run_command("capped.xml sound.xml").exit_code == 1
    expect run_command("sound.xml custom.xml").exit_code == 3
    expect run_command("custom.xml capped.xml").exit_code == 1
    expect run_command("capped.xml missing.xml").exit_code == 2
  })
}

table Kind   | file: Str     | heading: Str? {
  sound      | "sound.xml"   | "sound.xml: SOUND"
  faulty     | "capped.xml"  | "capped.xml: FAULTY"
  unchecked  | "custom.xml"  | "custom.xml: UNCHECKED"
  unreadable | "missing.xml" | none
}

test "the reports, the summary and the exit code follow the files, in any order" with scenarios {
  kinds = [each(Kind.all), each(Kind.all), each(Kind.all)]
  with_files(() => {
    result = run_command(kinds.map(kind => Text(kind.file)).join(" "))
    worst = [Kind.unreadable, :faulty, :unchecked, :sound].find_where(kind => kinds.has(kind))
    expect result.exit_code == [2, 1, 3, 0][worst else panic("there are files")]

    lines = result.stdout.lines()
    expect lines.filter(line => line.contains(".xml: ")) == kinds.filter_map(kind => kind.heading)
    counts = Kind.all.map(kind => "{kinds.count(other => other == kind)} {kind.name}")
    expect lines.last() == "3 files: {counts.join(", ").trim_suffix(", 0 unreadable")}"
  })
}

test "a bad file doesn't hide the ones after it" with scenarios {
  with_files(() => {
    result = run_command("missing.xml broken.xml custom.xml sound.xml")
    expect result.stderr == "qticheck: \"missing.xml\": no such file or folder\n"
    expect result.stdout.lines()
        .filter(line => not line.starts_with(" ") and not line.contains(":8:"))
      == [
        "broken.xml: FAULTY",
        "broken.xml:1: error: malformed XML: <assessmentItem> is never closed",
        "",
        "custom.xml: UNCHECKED",
        "",
        "sound.xml: SOUND",
        "",
        "4 files: 1 sound, 1 faulty, 1 unchecked, 1 unreadable",
      ]
  })
}

test "checking nothing isn't a pass" with scenarios {
  with_files(() => {
    expect run_command("").exit_code == 2
    expect run_command("--help").stdout.contains("usage")
  })
}

test "--help names each number that's compared with the best score" with scenarios {
  with_files(() => {
    help = run_command("--help").stdout.words().list().join(" ")
    expect help.contains("maximum score, pass mark or minimum")
  })
}

test "a reader that goes away ends the tool with 141" with scenarios {
  with_files(() => {
    process = start_command("sound.xml")
    process.close_output()
    expect process.wait_for_exit(1m) == 141
  })
}
