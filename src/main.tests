// `run_on` runs the real main on a simulated machine. The tests here are of the command line and
// the exit codes. Those of any other rule are beside the module that has the rule.
import server/scenarios { CommandResult, read_file, run_command, write_file }
import ./picture { Picture }
import ./samples { eventful_reports, mill_and_quay, mill_quay_and_farm, stations_with }

// Runs `scene` on a machine that has the command, and two files called "stations" and "reports".
fn with_files(reports: Str, stations: Str, scene: fn()) {
  scenarios.run(
    main,
    autostart: false,
    files: [("stations", stations), ("reports", reports)],
    scene,
  )
}

pub data Run { exit_code: Int, chart: Text, stderr: Text }

// Runs the command on these files to print the chart, and then again to save it over an earlier
// one. The two runs have to agree, and a refusal has to leave the earlier chart alone. A test on
// generated nights passes `also_save: false`, since a second run would halve the nights that it
// gets to try.
pub fn run_on(
  reports: Str,
  stations: Str = mill_and_quay,
  places: Int? = none,
  also_save: Bool = true,
) -> Run {
  command = "stations reports" + (places.map(number => " --places {number}") else "")
  var printed = CommandResult {}
  with_files(reports, stations, () => {
    printed = run_command(command)
    if not also_save { return }

    write_file("chart.svg", "the last chart")
    expect run_command("{command} --out chart.svg") == CommandResult { ..printed, stdout: "" }
    expect read_file("chart.svg")
      == if printed.exit_code == 0 { printed.stdout[..] } else { "the last chart" }
  })

  Run { exit_code: printed.exit_code, chart: printed.stdout, stderr: printed.stderr }
}

// The summary of a run that has to have succeeded, without its last line break.
pub fn Run.summary(self) -> Text {
  expect @exit_code == 0 and @stderr.ends_with("\n")
  @stderr.trim_suffix("\n")
}

// The message of a run that has to have refused a file, without the command's name.
pub fn Run.refusal(self) -> Text {
  expect @exit_code == 1 and @chart == ""
  expect @stderr.starts_with("vote-bands: ") and @stderr.ends_with("\n")
  @stderr.trim_prefix("vote-bands: ").trim_suffix("\n")
}

pub fn Run.picture(self) -> Picture { Picture(@chart) }

// The command line

test "a wrong command line exits with 2" with scenarios {
  with_files(eventful_reports, mill_quay_and_farm, () => {
    ran = run_command(each("stations", "stations reports --outt chart.svg"))
    expect ran.exit_code == 2 and ran.stdout == ""
  })
}

test "--places takes only a whole number from 2 up" with scenarios {
  places = each("1", "0", "-2", "2.5", "two", "")
  with_files(eventful_reports, mill_quay_and_farm, () => {
    ran = run_command("stations reports --places {places}")
    expect ran.exit_code == 2 and ran.stdout == "" and ran.stderr.contains("--places")
  })
}

test "--out saves the chart that would have been printed" with scenarios {
  with_files(eventful_reports, mill_quay_and_farm, () => {
    printed = run_command("stations reports").stdout
    expect printed.starts_with("<svg ") and printed.ends_with("</svg>\n")
    expect run_command("stations reports --out chart.svg").stdout == ""
    expect read_file("chart.svg") == printed
    expect run_command("stations reports --out nowhere/chart.svg").exit_code == 3
  })
}

test "the chart never overwrites an input" with scenarios {
  (file, prefix) = (each("stations", "reports"), each("", "./"))
  with_files(eventful_reports, mill_quay_and_farm, () => {
    expect run_command("stations reports {each("-o", "--out")} {prefix}{file}")
      == CommandResult { exit_code: 2, stderr: "vote-bands: --out would overwrite {file}\n" }

    expect read_file("stations") == mill_quay_and_farm and read_file("reports") == eventful_reports
  })
}

// Bad and extreme files

test "a mistake in a file exits with 1, and a missing file with 2" with scenarios {
  with_files(eventful_reports, mill_quay_and_farm, () => {
    expect run_command("reports stations") == CommandResult {
      exit_code: 1,
      stderr: "vote-bands: reports: there's no \"region\" column\n",
    }

    expect run_command("stations x")
      == CommandResult { exit_code: 2, stderr: "vote-bands: \"x\": no such file or folder\n" }
  })
}

test "a mistake in the reports leaves the last chart as it was" with scenarios {
  ran = run_on("{eventful_reports}\n2026-11-08 21:30,Mil,1,2,3", mill_quay_and_farm)
  expect ran.refusal() == "reports: line 6: station \"Mil\" isn't in the list of stations"
}

test "the extremes of time and size can be drawn" with scenarios {
  most = 1 << 56
  votes = each(0, 1, most)
  reports = """
    time,station,Ana,Bo,note
    0000-01-01 00:00,Mill,{most},{most},
    9999-12-31 23:59,Mill,{votes},0,{if votes == 0 { "nobody voted" } else { "" }}
    """
  ran = run_on(reports, stations_with(mill: most, quay: 0))
  expect ran.exit_code == 0
  expect ran.chart.contains(if votes == 0 { ">A runoff is certain" } else { ">Ana is certain" })
}

test "damaged reports are refused or drawn, and never crash" (position: u16, new_byte: u8?) {
  var damaged = copy eventful_reports.bytes
  at = Int(position) % damaged.size
  if new_byte is some(byte) { damaged[at] = byte } else { damaged.truncate(at) }
  register = parse_stations(mill_quay_and_farm)
  election = parse_reports(damaged.utf8_lossy(), register) catch _ { return }
  expect chart(election, replay(election)).ends_with("</svg>\n")
}
