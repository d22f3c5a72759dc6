// These tests run the real main on a simulated machine.
import server/scenarios { CommandResult, read_file, run_command, write_file }
import ./input/helpers { line_break_on }
import ./model { Night, last_minute }
import ./picture { Picture, picture_of }
import ./samples { eventful_reports, mill_and_quay, mill_quay_and_farm, stations_with }

// Runs `scene` on a machine that has the command, and two files called "stations" and "reports".
fn with_files(reports: Str, stations: Str, scene: fn()) {
  scenarios.run(
    main,
    autostart: false,
    files: [("stations", stations), ("reports", reports)],
    scene,
  )
}

pub data Run { exit_code: Int, chart: Text, stderr: Text }

// Runs the command on these files to print the chart, and then again to save it over an earlier
// one. The two runs have to agree, and a refusal has to leave the earlier chart alone. A test on
// generated nights passes `also_save: false`, since a second run would halve the nights that it
// gets to try.
pub fn run_on(
  reports: Str,
  stations: Str = mill_and_quay,
  places: Int? = none,
  also_save: Bool = true,
) -> Run {
  command = "stations reports" + (places.map(number => " --places {number}") else "")
  var printed = CommandResult {}
  with_files(reports, stations, () => {
    printed = run_command(command)
    if not also_save { return }

    write_file("chart.svg", "the last chart")
    expect run_command("{command} --out chart.svg") == CommandResult { ..printed, stdout: "" }
    expect read_file("chart.svg")
      == if printed.exit_code == 0 { printed.stdout[..] } else { "the last chart" }
  })

  Run { exit_code: printed.exit_code, chart: printed.stdout, stderr: printed.stderr }
}

// The summary of a run that has to have succeeded, without its last line break.
pub fn Run.summary(self) -> Text {
  expect @exit_code == 0 and @stderr.ends_with("\n")
  @stderr.trim_suffix("\n")
}

// The message of a run that has to have refused a file, without the command's name.
pub fn Run.refusal(self) -> Text {
  expect @exit_code == 1 and @chart == ""
  expect @stderr.starts_with("vote-bands: ") and @stderr.ends_with("\n")
  @stderr.trim_prefix("vote-bands: ").trim_suffix("\n")
}

pub fn Run.picture(self) -> Picture { Picture(@chart) }

test "the summary tells the story of the night" with scenarios {
  expect run_on(eventful_reports, mill_quay_and_farm).summary() == """
    20:00 Ana is certain to win
    20:30 Call withdrawn by a correction
    21:00 A runoff is certain
    A runoff is certain, since 21:00
      Ana: 44.3%, can finish 40.8% to 48.8%
      Bo: 30.4%, can finish 28.0% to 36.0%
      Cy: 25.2%, can finish 23.2% to 31.2%
    Farm stays outstanding: more votes than its 10 voters
    """
}

test "before any report, anyone can finish anywhere" with scenarios {
  expect run_on("time,station,Ana,Bo\n").summary() == """
    No reports yet
      Ana: –, can finish 0.0% to 100.0%
      Bo: –, can finish 0.0% to 100.0%
    """
}

test "a count isn't all in while a station with no voters stays outstanding" with scenarios {
  ran = run_on(
    "time,station,Ana,Bo\n2026-11-08 20:05,Mill,60,20\n2026-11-08 20:10,Post,0,500\n",
    stations: "station,region,registered\nMill,North,100\nPost,North,0\n",
  )
  expect ran.summary() == """
    20:05 Ana is certain to win
    Ana is certain to win, since 20:05
      Ana: 75.0%, no voters left
      Bo: 25.0%, no voters left
    Post stays outstanding: more votes than its 0 voters
    """
  expect not ran.chart.contains(">all in<")
}

fn expected_summary(night: Night, places: Int?) -> Text {
  turns = night.turns()
  shifts = places.map(number => night.shifts(number)) else []
  var lines = List<Text>()
  for minute in 0..=last_minute {
    news = turns.filter(turn => turn.minute == minute).map(turn => night.news(turn))
      + shifts.filter(shift => shift.minute == minute).map(shift => night.shift_news(shift))
    lines.append(news.map(told => "{model.clock(minute)} {told}"))
  }

  lines.push(night.headline())
  if places is some(number) and night.lineup(number) is some(line) { lines.push(line) }

  standing = night.at(last_minute)
  for candidate, name in night.candidates {
    (worst, best) = standing.range(candidate)
    range = "can finish {worst.rounded_down()} to {best.rounded_up()}"
    share = standing.share(candidate).rounded()
    prospects = if standing.missing == 0 { night.closing_words() } else { range }
    ending = places.map(number => ", {night.last_words(candidate, number)}") else ""
    lines.push("  {name}: {share}, {prospects}{ending}")
  }

  for station, place in night.stations {
    if night.latest(station, last_minute) is some(row) and night.is_impossible(row) {
      voters = place.registered.with_noun("voter")
      lines.push("Station {station} stays outstanding: more votes than its {voters}")
    }
  }

  match night.rows.size - night.without_ignored_rows().rows.size {
    0 => {}
    1 => lines.push("1 repeated report ignored")
    ignored => lines.push("{ignored} repeated reports ignored")
  }

  lines.join("\n")
}

fn expect_to_match_the_model(night: Night, places: Int? = none) {
  ran = run_on(night.reports_file(), night.stations_file(), places, also_save: false)
  expect ran.summary() == expected_summary(night, places)

  // So what the other tests read from `picture_of` is true of the command's chart.
  expect ran.picture() == picture_of(night, places)
}

test "from the two files, the summary agrees with trying every finish" (seed: u64) with scenarios {
  expect_to_match_the_model(Night(seed))
}

test "with --places, the summary agrees with trying every finish" (seed: u64) with scenarios {
  expect_to_match_the_model(Night(seed), places: 2 + Int(seed % 3))
}

test "a count that takes days names them" with scenarios {
  ran = run_on("{eventful_reports}\n2026-11-10 09:00,Mill,0,100,0", mill_quay_and_farm)
  expect ran.summary()
    .contains("10 Nov 09:00 Call reversed by a correction. Bo is certain to win\n")
}

test "days are named as soon as the clock could mean two moments" with scenarios {
  (written, told) =
    each(("19:59", "\n19:59 Call reversed"), ("20:00", "\n9 Nov 20:00 Call reversed"))
  ran = run_on("{eventful_reports}\n2026-11-09 {written},Mill,0,100,0", mill_quay_and_farm)
  expect ran.summary().contains(told)
}

test "every time in the summary has its day, once one does" with scenarios {
  reports = """
    time,station,Ana,Bo
    2026-11-08 20:05,Mill,85,10
    2026-11-09 20:05,Mill,10,85
    """
  expect run_on(reports).summary() == """
    8 Nov 20:05 Ana is certain to win
    9 Nov 20:05 Call reversed by a correction. Bo is certain to win
    Bo is certain to win, since 9 Nov 20:05
      Ana: 10.5%, can finish 6.8% to 41.4%
      Bo: 89.5%, can finish 58.6% to 93.2%
    """
}

test "a call and its withdrawal never read as the same time" with scenarios {
  (written, called, withdrawn) = each(
    ("2026-11-08 20:05:00.9", "20:05", "20:05:00.900"),
    ("2027-11-08 20:05", "8 Nov 2026 20:05", "8 Nov 2027 20:05"),
  )
  reports = "time,station,Ana,Bo\n2026-11-08 20:05,Mill,90,5\n{written},Mill,9,5"
  expect run_on(reports, mill_quay_and_farm).summary().lines()[..2]
    == ["{called} Ana is certain to win", "{withdrawn} Call withdrawn by a correction"]
}

test "a name can't add a line of its own to the summary" with scenarios {
  expect run_on("time,station,Ana,\"Bo\nBo is certain to win\"").refusal()
    == "reports: {line_break_on(1)}"

  told = run_on("time,station,Ana,Bo\u{b}Bo is certain to win").summary()
  expect told.lines().size == 3 and told.contains("Bo\u{fffd}Bo is certain to win: ")
}

test "a mistake in a file exits with 1, and a missing file with 2" with scenarios {
  with_files(eventful_reports, mill_quay_and_farm, () => {
    expect run_command("reports stations") == CommandResult {
      exit_code: 1,
      stderr: "vote-bands: reports: there's no \"region\" column\n",
    }

    expect run_command("stations x")
      == CommandResult { exit_code: 2, stderr: "vote-bands: \"x\": no such file or folder\n" }
  })
}

test "a mistake in the reports leaves the last chart as it was" with scenarios {
  ran = run_on("{eventful_reports}\n2026-11-08 21:30,Mil,1,2,3", mill_quay_and_farm)
  expect ran.refusal() == "reports: line 6: station \"Mil\" isn't in the list of stations"
}

test "a wrong command line exits with 2" with scenarios {
  with_files(eventful_reports, mill_quay_and_farm, () => {
    ran = run_command(each("stations", "stations reports --outt chart.svg"))
    expect ran.exit_code == 2 and ran.stdout == ""
  })
}

test "--out saves the chart that would have been printed" with scenarios {
  with_files(eventful_reports, mill_quay_and_farm, () => {
    printed = run_command("stations reports").stdout
    expect printed.starts_with("<svg ") and printed.ends_with("</svg>\n")
    expect run_command("stations reports --out chart.svg").stdout == ""
    expect read_file("chart.svg") == printed
    expect run_command("stations reports --out nowhere/chart.svg").exit_code == 3
  })
}

test "the chart never overwrites an input" with scenarios {
  (file, prefix) = (each("stations", "reports"), each("", "./"))
  with_files(eventful_reports, mill_quay_and_farm, () => {
    expect run_command("stations reports {each("-o", "--out")} {prefix}{file}")
      == CommandResult { exit_code: 2, stderr: "vote-bands: --out would overwrite {file}\n" }

    expect read_file("stations") == mill_quay_and_farm and read_file("reports") == eventful_reports
  })
}

test "the extremes of time and size can be drawn" with scenarios {
  most = 1 << 56
  votes = each(0, 1, most)
  reports = """
    time,station,Ana,Bo,note
    0000-01-01 00:00,Mill,{most},{most},
    9999-12-31 23:59,Mill,{votes},0,{if votes == 0 { "nobody voted" } else { "" }}
    """
  ran = run_on(reports, stations_with(mill: most, quay: 0))
  expect ran.exit_code == 0
  expect ran.chart.contains(if votes == 0 { ">A runoff is certain" } else { ">Ana is certain" })
}

test "damaged reports are refused or drawn, and never crash" (position: u16, new_byte: u8?) {
  var damaged = copy eventful_reports.bytes
  at = Int(position) % damaged.size
  if new_byte is some(byte) { damaged[at] = byte } else { damaged.truncate(at) }
  register = parse_stations(mill_quay_and_farm)
  election = parse_reports(damaged.utf8_lossy(), register) catch _ { return }
  expect chart(election, replay(election)).ends_with("</svg>\n")
}

test "a candidate is through if either rival could catch them, but not both" with scenarios {
  reports = """
    time,station,Ana,Bo,Cy,Di
    2026-11-08 20:05,Mill,39,30,26,5
    """
  expect run_on(reports, stations_with(mill: 100, quay: 20), places: 2).summary() == """
    20:05 A runoff is certain
    20:05 Ana is through
    20:05 Di is out
    A runoff is certain, since 20:05
    In the runoff: Ana. Contending: Bo, Cy.
      Ana: 39.0%, can finish 32.5% to 49.2%, through since 20:05
      Bo: 30.0%, can finish 25.0% to 41.7%, needs 9 more votes to be through
      Cy: 26.0%, can finish 21.6% to 38.4%, needs 13 more votes to be through
      Di: 5.0%, can finish 4.1% to 20.9%, out since 20:05
    """
}

test "a correction can reverse a standing" with scenarios {
  reports = """
    time,station,Ana,Bo,Cy,Di
    2026-11-08 20:05,Mill,39,30,26,5
    2026-11-08 20:30,Mill,5,30,29,36
    2026-11-08 21:00,Quay,0,8,9,3
    """
  expect run_on(reports, stations_with(mill: 100, quay: 20), places: 2).summary() == """
    20:05 A runoff is certain
    20:05 Ana is through
    20:05 Di is out
    20:30 Ana is out, after a correction
    20:30 Di is in doubt again, after a correction
    21:00 Di is through
    A runoff is certain, since 20:05
    In the runoff: Di. Contending: Bo, Cy.
      Ana: 4.2%, all in, out since 20:30
      Bo: 31.7%, all in, tied for a place
      Cy: 31.7%, all in, tied for a place
      Di: 32.5%, all in, through since 21:00
    """
}

test "a certain winner is through, until a correction" with scenarios {
  reports = """
    time,station,Ana,Bo,Cy
    2026-11-08 20:05,Mill,85,10,5
    2026-11-08 20:30,Mill,85,10,6
    """
  expect run_on(reports, places: 2).summary() == """
    20:05 Ana is certain to win
    20:05 Ana is through
    20:05 Bo is out
    20:05 Cy is out
    20:30 Call withdrawn by a correction
    20:30 Ana is in doubt again, after a correction
    20:30 Bo is in doubt again, after a correction
    20:30 Cy is in doubt again, after a correction
    No result is certain yet
      Ana: –, can finish 0.0% to 100.0%, needs 75 more votes to be through
      Bo: –, can finish 0.0% to 100.0%, needs 75 more votes to be through
      Cy: –, can finish 0.0% to 100.0%, needs 75 more votes to be through
    Mill stays outstanding: more votes than its 100 voters
    """
}

test "with three places, the last can be a vote away or at best a tie" with scenarios {
  reports = """
    time,station,Ana,Bo,Cy,Di
    2026-11-08 20:05,Mill,35,30,22,12
    """
  expect run_on(reports, stations_with(mill: 100, quay: 10), places: 3).summary() == """
    20:05 A runoff is certain
    20:05 Ana is through
    20:05 Bo is through
    A runoff is certain, since 20:05
    In the runoff: Ana, Bo. Contending: Cy, Di.
      Ana: 35.4%, can finish 32.1% to 41.3%, through since 20:05
      Bo: 30.3%, can finish 27.5% to 36.7%, through since 20:05
      Cy: 22.2%, can finish 20.1% to 29.4%, needs 1 more vote to be through
      Di: 12.1%, can finish 11.0% to 20.2%, can at best tie for a place
    """
}

test "nobody is listed while a runoff isn't certain" with scenarios {
  reports = """
    time,station,Ana,Bo,Cy
    2026-11-08 20:05,Mill,4900,4700,400
    """
  expect run_on(reports, stations_with(mill: 10000, quay: 3000), places: 2).summary() == """
    20:05 Cy is out
    No result is certain yet
      Ana: 49.0%, can finish 37.6% to 60.8%, needs 1,200 more votes to be through
      Bo: 47.0%, can finish 36.1% to 59.3%, needs 1,400 more votes to be through
      Cy: 4.0%, can finish 3.0% to 26.2%, out since 20:05
    """
}

test "a tie leaves everyone contending" with scenarios {
  reports = """
    time,station,Ana,Bo,Cy
    2026-11-08 20:05,Mill,40,35,25
    2026-11-08 20:30,Quay,2,0,0
    2026-11-08 20:40,Mill,30,32,32
    """
  expect run_on(reports, stations_with(mill: 100, quay: 2), places: 2).summary() == """
    20:05 A runoff is certain
    20:05 Ana is through
    20:05 Bo is through
    20:05 Cy is out
    20:40 Ana is in doubt again, after a correction
    20:40 Bo is in doubt again, after a correction
    20:40 Cy is in doubt again, after a correction
    A runoff is certain, since 20:05
    Contending: Ana, Bo, Cy.
      Ana: 33.3%, all in, tied for a place
      Bo: 33.3%, all in, tied for a place
      Cy: 33.3%, all in, tied for a place
    """
}

test "a standing's time has its day when a call's would" with scenarios {
  reports = "time,station,Ana,Bo\n2026-11-08 20:05,Mill,85,10\n2026-11-10 09:00,Quay,1,1"
  told = run_on(reports, places: 2).summary()
  expect told.contains(each("\n8 Nov 20:05 Bo is out\n", "through since 8 Nov 20:05\n"))
}

test "--places takes only a whole number from 2 up" with scenarios {
  places = each("1", "0", "-2", "2.5", "two", "")
  with_files(eventful_reports, mill_quay_and_farm, () => {
    ran = run_command("stations reports --places {places}")
    expect ran.exit_code == 2 and ran.stdout == "" and ran.stderr.contains("--places")
  })
}

test "there may be more places than candidates" with scenarios {
  ran = run_on(eventful_reports, mill_quay_and_farm, places: each(4, Int.max_value()))
  expect ran.summary().contains("since 21:00\nIn the runoff: Ana, Bo, Cy.\n")
}

test "a repeat's time and note needn't match, and it doesn't bring in the day" with scenarios {
  reports = each(
    """
      time,station,Ana,Bo,spoiled,note
      2026-11-08 20:05,Mill,85,10,,
      2026-11-08 20:20,mill,85,10,0,did you get that?
      """,
    "time,station,Ana,Bo\n2026-11-08 20:05,Mill,85,10\n2026-11-09 21:00,Mill,85,10",
  )
  expect run_on(reports).summary() == """
    20:05 Ana is certain to win
    Ana is certain to win, since 20:05
      Ana: 89.5%, can finish 58.6% to 93.2%
      Bo: 10.5%, can finish 6.8% to 41.4%
    1 repeated report ignored
    """
}

test "a report and its correction can both be repeated" with scenarios {
  reports = """
    time,station,Ana,Bo
    2026-11-08 20:05,Mill,85,10
    2026-11-08 20:05,Mill,85,10
    2026-11-08 20:30,Mill,58,10
    2026-11-08 20:45,Mill,58,10
    2026-11-08 20:50,Mill,58,10
    """
  expect run_on(reports).summary() == """
    20:05 Ana is certain to win
    20:30 Call withdrawn by a correction
    No result is certain yet
      Ana: 85.3%, can finish 49.1% to 91.6%
      Bo: 14.7%, can finish 8.4% to 50.9%
    3 repeated reports ignored
    """
}

test "a report with another number spoiled isn't a repeat" with scenarios {
  reports = """
    time,station,Ana,Bo,spoiled
    2026-11-08 20:05,Mill,85,10,1
    2026-11-08 20:15,Mill,85,10,1
    2026-11-08 20:30,Mill,85,10,6
    """
  expect run_on(reports).summary() == """
    20:05 Ana is certain to win
    20:30 Call withdrawn by a correction
    No result is certain yet
      Ana: –, can finish 0.0% to 100.0%
      Bo: –, can finish 0.0% to 100.0%
    Mill stays outstanding: more votes than its 100 voters
    1 repeated report ignored
    """
}

test "another station's figures never make a repeat" with scenarios {
  reports = """
    time,station,Ana,Bo
    2026-11-08 20:05,Mill,40,10
    2026-11-08 20:30,Quay,40,10
    2026-11-08 20:40,Mill,40,10
    """
  expect run_on(reports).summary() == """
    20:30 Ana is certain to win
    Ana is certain to win, since 20:30
      Ana: 80.0%, all in
      Bo: 20.0%, all in
    1 repeated report ignored
    """
}

test "a report with more votes than voters is marked once, however often it comes" with scenarios {
  reports = """
    time,station,Ana,Bo
    2026-11-08 20:05,Mill,85,10
    2026-11-08 20:30,Quay,40,11
    2026-11-08 20:40,Quay,40,11
    2026-11-08 20:50,Quay,40,11
    """
  ran = run_on(reports)
  expect ran.summary() == """
    20:05 Ana is certain to win
    Ana is certain to win, since 20:05
      Ana: 89.5%, can finish 58.6% to 93.2%
      Bo: 10.5%, can finish 6.8% to 41.4%
    Quay stays outstanding: more votes than its 50 voters
    2 repeated reports ignored
    """

  picture = ran.picture()
  expect picture.labels("×").size == 1 and picture.labels("Corrections").is_empty()
}

test "the repeat is the later in time, and it's counted with --places too" with scenarios {
  reports = """
    time,station,Ana,Bo,Cy,Di
    2026-11-08 20:40,Mill,39,30,26,5
    2026-11-08 20:05,Mill,39,30,26,5
    """
  expect run_on(reports, stations_with(mill: 100, quay: 20), places: 2).summary() == """
    20:05 A runoff is certain
    20:05 Ana is through
    20:05 Di is out
    A runoff is certain, since 20:05
    In the runoff: Ana. Contending: Bo, Cy.
      Ana: 39.0%, can finish 32.5% to 49.2%, through since 20:05
      Bo: 30.0%, can finish 25.0% to 41.7%, needs 9 more votes to be through
      Cy: 26.0%, can finish 21.6% to 38.4%, needs 13 more votes to be through
      Di: 5.0%, can finish 4.1% to 20.9%, out since 20:05
    1 repeated report ignored
    """
}

test "a correction back to earlier figures still withdraws a call" with scenarios {
  reports = """
    time,station,Ana,Bo
    2026-11-08 20:05,Mill,58,10
    2026-11-08 20:30,Mill,85,10
    2026-11-08 20:45,Mill,58,10
    """
  expect run_on(reports).summary() == """
    20:30 Ana is certain to win
    20:45 Call withdrawn by a correction
    No result is certain yet
      Ana: 85.3%, can finish 49.1% to 91.6%
      Bo: 14.7%, can finish 8.4% to 50.9%
    """
}

test "the chart is the same without the rows that were ignored" (seed: u64) with scenarios {
  night = Night(seed)
  stations = night.stations_file()
  places: Int? = if seed % 2 == 0 { none } else { 2 }
  without = run_on(night.without_ignored_rows().reports_file(), stations, places, also_save: false)
  expect not without.summary().contains("ignored")
  expect run_on(night.reports_file(), stations, places, also_save: false).chart == without.chart
}

test "of two corrections in one minute, hovering names both" with scenarios {
  reports = """
    time,station,Ana,Bo,note
    2026-11-08 20:05,Mill,85,10,
    2026-11-08 20:10,Quay,5,5,
    2026-11-08 20:30,Mill,58,10,"heard ""85"", twice"
    2026-11-08 20:30,Quay,5,6,
    """
  ran = run_on(reports, "{mill_and_quay}Farm,South,60\n")
  expect ran.summary() == """
    20:10 Ana is certain to win
    20:30 Call withdrawn by a correction
    No result is certain yet
      Ana: 79.7%, can finish 45.3% to 88.5%
      Bo: 20.3%, can finish 11.5% to 54.7%
    """

  picture = ran.picture()
  mark = picture.labels("◆")[0]
  expect picture.hover(mark, each(-3.0, 0.0, 3.0)) == "20:30 · Mill\n20:30 · Quay"
  expect picture.beside(mark, "text").last()?.text == "2 reports"
}
