// These tests run the real main on a simulated machine.
import server/scenarios { CommandResult, read_file, run_command, write_file }
import ./model { Night, last_minute }
import ./picture { Picture, picture_of }
import ./svg

const stations_csv = "station,region,registered\nMill,North,100\nQuay,South,50\nFarm,South,10\n"
const reports_csv = """
  time,station,Ana,Bo,Cy
  2026-11-08 20:00,Mill,85,10,5
  2026-11-08 20:10,Farm,9,9,9
  2026-11-08 20:30,Mill,50,10,5
  2026-11-08 21:00,Quay,1,25,24
  """

fn with_tool(scene: fn()) {
  scenarios.run(
    main,
    autostart: false,
    files: [("stations", stations_csv), ("reports", reports_csv)],
    scene,
  )
}

test "the summary tells the story of the night" with scenarios {
  with_tool(() => {
    ran = run_command("stations reports")
    expect ran.exit_code == 0
    expect ran.stderr == """
      20:00 Ana is certain to win
      20:30 Call withdrawn by a correction
      21:00 A runoff is certain
      A runoff is certain, since 21:00
        Ana: 44.3%, can finish 40.8% to 48.8%
        Bo: 30.4%, can finish 28.0% to 36.0%
        Cy: 25.2%, can finish 23.2% to 31.2%
      Farm stays outstanding: more votes than its 10 voters

      """
  })
}

test "a count isn't all in while a station with no voters stays outstanding" with scenarios {
  with_tool(() => {
    write_file("stations", "station,region,registered\nMill,North,100\nPost,North,0")
    write_file(
      "reports",
      "time,station,Ana,Bo\n2026-11-08 20:00,Mill,60,20\n2026-11-08 20:10,Post,0,500",
    )
    ran = run_command("stations reports")
    expect ran.stderr.lines()[2..] == [
      "  Ana: 75.0%, no voters left",
      "  Bo: 25.0%, no voters left",
      "Post stays outstanding: more votes than its 0 voters",
    ]
    expect not ran.stdout.contains(">all in<")
  })
}

fn expected_summary(night: Night, places: Int? = none) -> Text {
  turns = night.turns()
  shifts = places.map(number => night.shifts(number)) else []
  var lines = List<Text>()
  for minute in 0..=last_minute {
    news = turns.filter(turn => turn.minute == minute).map(turn => night.news(turn))
      + shifts.filter(shift => shift.minute == minute).map(shift => night.shift_news(shift))
    lines.append(news.map(told => "{model.clock(minute)} {told}"))
  }

  lines.push(night.headline())
  if places is some(number) and night.lineup(number) is some(line) { lines.push(line) }

  standing = night.at(last_minute)
  for candidate, name in night.candidates {
    (worst, best) = standing.range(candidate)
    range = "can finish {worst.rounded_down()} to {best.rounded_up()}"
    share = standing.share(candidate).rounded()
    prospects = if standing.missing == 0 { night.closing_words() } else { range }
    ending = places.map(number => ", {night.last_words(candidate, number)}") else ""
    lines.push("  {name}: {share}, {prospects}{ending}")
  }

  for station, place in night.stations {
    if night.latest(station, last_minute) is some(row) and night.is_impossible(row) {
      voters = place.registered.with_noun("voter")
      lines.push("Station {station} stays outstanding: more votes than its {voters}")
    }
  }

  match night.rows.size - night.without_ignored_rows().rows.size {
    0 => {}
    1 => lines.push("1 repeated report ignored")
    ignored => lines.push("{ignored} repeated reports ignored")
  }

  lines.join("\n") + "\n"
}

test "from the two files, the summary agrees with trying every finish" (seed: u64) with scenarios {
  night = Night(seed)
  with_tool(() => {
    write_file("stations", night.stations_file())
    write_file("reports", night.reports_file())
    ran = run_command("stations reports")
    expect ran.stderr == expected_summary(night)
    expect ran.exit_code == 0

    // So what the other tests read from `picture_of` is true of the command's chart.
    expect Picture(ran.stdout) == picture_of(night)
  })
}

test "with --places, the summary agrees with trying every finish" (seed: u64) with scenarios {
  night = Night(seed)
  places = 2 + Int(seed % 3)
  with_tool(() => {
    write_file("stations", night.stations_file())
    write_file("reports", night.reports_file())
    ran = run_command("stations reports --places {places}")
    expect ran.stderr == expected_summary(night, places)
    expect ran.exit_code == 0
    expect Picture(ran.stdout) == picture_of(night, places)
  })
}

test "a count that takes days names them" with scenarios {
  with_tool(() => {
    write_file("reports", "{reports_csv}\n2026-11-10 09:00,Mill,0,100,0")
    expect run_command("stations reports").stderr
      .contains("10 Nov 09:00 Call reversed by a correction. Bo is certain to win\n")
  })
}

test "days are named as soon as the clock could mean two moments" with scenarios {
  (written, told) =
    each(("19:59", "\n19:59 Call reversed"), ("20:00", "\n9 Nov 20:00 Call reversed"))
  with_tool(() => {
    write_file("reports", "{reports_csv}\n2026-11-09 {written},Mill,0,100,0")
    expect run_command("stations reports").stderr.contains(told)
  })
}

test "a call and its withdrawal never read as the same time" with scenarios {
  (written, called, withdrawn) = each(
    ("2026-11-08 20:05:00.9", "20:05", "20:05:00.900"),
    ("2027-11-08 20:05", "8 Nov 2026 20:05", "8 Nov 2027 20:05"),
  )
  with_tool(() => {
    write_file("reports", "time,station,Ana,Bo\n2026-11-08 20:05,Mill,90,5\n{written},Mill,9,5")
    expect run_command("stations reports").stderr.lines()[..2]
      == ["{called} Ana is certain to win", "{withdrawn} Call withdrawn by a correction"]
  })
}

test "a name can't add a line of its own to the summary" with scenarios {
  with_tool(() => {
    write_file("reports", "time,station,Ana,\"Bo\nBo is certain to win\"")
    expect run_command("stations reports") == line_break_on("reports", 1)

    write_file("reports", "time,station,Ana,Bo\u{b}Bo is certain to win")
    told = run_command("stations reports").stderr
    expect told.lines().size == 3 and told.contains("Bo\u{fffd}Bo is certain to win: ")
  })
}

test "a mistake in a file exits with 1, and a missing file with 2" with scenarios {
  with_tool(() => {
    expect run_command("reports stations") == CommandResult {
      exit_code: 1,
      stderr: "vote-bands: reports: there's no \"region\" column\n",
    }

    expect run_command("stations x")
      == CommandResult { exit_code: 2, stderr: "vote-bands: \"x\": no such file or folder\n" }
  })
}

test "a mistake in the reports leaves the last chart as it was" with scenarios {
  with_tool(() => {
    write_file("chart.svg", "the last chart")
    write_file("reports", "{reports_csv}\n2026-11-08 21:30,Mil,1,2,3")
    expect run_command("stations reports {each("", "--out chart.svg")}") == CommandResult {
      exit_code: 1,
      stderr: "vote-bands: reports: line 6: station \"Mil\" isn't in the list of stations\n",
    }

    expect read_file("chart.svg") == "the last chart"
  })
}

test "a wrong command line exits with 2" with scenarios {
  with_tool(() => {
    ran = run_command(each("stations", "stations reports --outt chart.svg"))
    expect ran.exit_code == 2 and ran.stdout == ""
  })
}

test "--out saves the chart that would have been printed" with scenarios {
  with_tool(() => {
    printed = run_command("stations reports").stdout
    expect printed.starts_with("<svg ") and printed.ends_with("</svg>\n")
    expect run_command("stations reports --out chart.svg").stdout == ""
    expect read_file("chart.svg") == printed
    expect run_command("stations reports --out nowhere/chart.svg").exit_code == 3
  })
}

test "the chart never overwrites an input" with scenarios {
  with_tool(() => {
    expect run_command("stations reports -o {each("stations", "./reports")}").exit_code == 2
    expect read_file("stations") == stations_csv and read_file("reports") == reports_csv
  })
}

test "the extremes of time and size can be drawn" with scenarios {
  most = 1 << 56
  votes = each(0, 1, most)
  with_tool(() => {
    write_file("stations", "station,region,registered\nMill,North,{most}\nQuay,South,0")
    write_file(
      "reports",
      """
        time,station,Ana,Bo,note
        0000-01-01 00:00,Mill,{most},{most},
        9999-12-31 23:59,Mill,{votes},0,{if votes == 0 { "nobody voted" } else { "" }}
        """,
    )
    ran = run_command("stations reports")
    expect ran.exit_code == 0
    expect ran.stdout.contains(if votes == 0 { ">A runoff is certain" } else { ">Ana is certain" })
  })
}

test "damaged reports are refused or drawn, and never crash" (position: u16, new_byte: u8?) {
  var damaged = copy reports_csv.bytes
  at = Int(position) % damaged.size
  if new_byte is some(byte) { damaged[at] = byte } else { damaged.truncate(at) }
  register = input.parse_stations(stations_csv)
  election = input.parse_reports(damaged.utf8_lossy(), register) catch _ { return }
  expect chart(election, replay(election)).ends_with("</svg>\n")
}

// To CSV, the first ditto mark opens a quote and the second closes it.
test "ditto marks can't hide the correction that withdraws a call" with scenarios {
  with_tool(() => {
    write_file(
      "reports",
      """
        time,station,Ana,Bo,note
        2026-11-08 20:05,Mill,90,5,bad line
        2026-11-08 20:10,Quay,1,5,"
        2026-11-08 20:30,Mill,9,5,"
        """,
    )
    expect run_command("stations reports") == line_break_on("reports", 3)
  })
}

test "ditto marks can't hide a station's voters" with scenarios {
  with_tool(() => {
    write_file(
      "stations",
      """
        station,region,registered,note
        Mill,North,100,new
        Quay,South,50,"
        Farm,South,500,"
        """,
    )
    write_file("reports", "time,station,Ana,Bo\n2026-11-08 20:05,Mill,90,5")
    expect run_command("stations reports") == line_break_on("stations", 3)
  })
}

const mill_and_quay = "station,region,registered\nMill,North,100\nQuay,South,50\n"

// Runs the command over an earlier chart, which a refusal has to leave alone.
fn redraw(reports: Str, stations: Str = mill_and_quay) -> CommandResult {
  write_file("stations", stations)
  write_file("reports", reports)
  write_file("chart.svg", "the last chart")
  ran = run_command("stations reports --out chart.svg")
  expect ran.stdout == ""
  expect (read_file("chart.svg") == "the last chart") == (ran.exit_code != 0)
  ran
}

test "a misdated correction is refused, and not ignored" with scenarios {
  (reported, corrected) = each(("23:50", "00:10"), ("20:05", "08:30"))
  with_tool(() => {
    ran = redraw("""
      time,station,Ana,Bo
      2026-11-08 {reported},Mill,85,10
      2026-11-08 {corrected},Mill,58,10
      """)
    expect ran == CommandResult {
      exit_code: 1,
      stderr: "vote-bands: reports: line 3: station \"Mill\" has a time more than six hours before "
        + "the one on line 2. Check the times, and if they're right, put the rows in time order\n",
    }
  })
}

test "a time is checked against every row above it for its station" with scenarios {
  with_tool(() => {
    ran = redraw("""
      time,station,Ana,Bo
      2026-11-08 23:00,Mill,85,10
      2026-11-08 19:00,Mill,84,10
      2026-11-08 21:00,Quay,10,30
      2026-11-08 16:59,mill,58,10
      """)
    expect ran.exit_code == 1
    expect ran.stderr.contains("line 5: station \"Mill\"") and ran.stderr.contains("on line 2.")
  })
}

test "a station's rows may be six hours out of order, and different stations' more" with scenarios {
  (top_row, told) = each(
    ("2026-11-09 02:05,Mill,58,10", "02:05 Call withdrawn by a correction"),
    ("2026-11-09 09:00,Quay,10,30", "Ana: 70.4%, all in"),
  )
  with_tool(() => {
    ran = redraw("time,station,Ana,Bo\n{top_row}\n2026-11-08 20:05,Mill,85,10\n")
    expect ran.exit_code == 0 and ran.stderr.contains(told)
  })
}

test "a column of totals or spoilt ballots is refused, and not a candidate" with scenarios {
  (heading, mill, quay) =
    each(("total", "40,5,45", "20,3,23"), ("Spoilt  Ballots", "45,40,8", "22,20,4"))
  with_tool(() => {
    ran = redraw("""
      time,station,Ana,Bo,{heading}
      2026-11-08 20:05,Mill,{mill}
      2026-11-08 20:30,Quay,{quay}
      """)
    expect ran == CommandResult {
      exit_code: 1,
      stderr: "vote-bands: reports: column \"{heading}\" isn't a candidate. Ballots for nobody "
        + "belong under \"spoiled\", and other figures have to be left out\n",
    }
  })
}

test "Anna Blank is a candidate" with scenarios {
  with_tool(() => {
    ran = redraw("""
      time,station,Anna Blank,Bo,spoiled
      2026-11-08 20:05,Mill,45,40,8
      2026-11-08 20:30,Quay,22,20,4
      """)
    expect ran.exit_code == 0 and ran.stderr.contains("Anna Blank is certain to win, since 20:30")
  })
}

test "a doubled space doesn't split a region" with scenarios {
  with_tool(() => {
    write_file("reports", "time,station,Ana,Bo\n2026-11-08 20:05,Mill,85,10")
    write_file("stations", "station,region,registered\nMill,Old Town,100\nQuay,Old  Town,50")
    picture = Picture(run_command("stations reports").stdout)
    expect picture.labels("Old  Town").is_empty()

    name = picture.label("Old Town")
    expect picture.beside(name, "text").map(label => label.text) == ["66.6% in"]
    expect picture.beside(name, "rect").map(rect => rect.get("fill")) == [svg.paper, svg.wash]
  })
}

test "a doubled space doesn't hide a station's name" with scenarios {
  with_tool(() => {
    ran = redraw(
      "time,station,Ana,Bo\n2026-11-08 20:05,Mill,85,10\n2026-11-08 20:30,Old  Quay,40,10\n",
      stations: "station,region,registered\nMill,Old Town,100\nOld Quay,Old  Town,50\n",
    )
    expect ran.exit_code == 0 and ran.stderr.contains("Ana: 86.2%, all in")
  })
}

test "a tab or a no-break space doesn't hide a station's name" with scenarios {
  with_tool(() => {
    ran = redraw(
      """
        time,station,Ana,Bo
        2026-11-08 20:05,Old\u{a0}Mill,85,10
        2026-11-08 20:30,Old \tQuay,40,10
        """,
      stations: "station,region,registered\nOld Mill,North,100\nOld Quay,South,50\n",
    )
    expect ran.stderr == """
      20:05 Ana is certain to win
      Ana is certain to win, since 20:05
        Ana: 86.2%, all in
        Bo: 13.8%, all in

      """
  })
}

// Returns the summary, given the voters at Mill and at Quay.
fn with_places(places: Int, mill: Int, quay: Int, reports: Str) -> Text {
  write_file("stations", "station,region,registered\nMill,North,{mill}\nQuay,South,{quay}\n")
  write_file("reports", reports)
  ran = run_command("stations reports --places {places} --out chart.svg")
  expect ran.exit_code == 0 and ran.stdout == ""
  ran.stderr.trim_end()
}

test "a candidate is through if either rival could catch them, but not both" with scenarios {
  with_tool(() => {
    reports = """
      time,station,Ana,Bo,Cy,Di
      2026-11-08 20:05,Mill,39,30,26,5
      """
    expect with_places(2, mill: 100, quay: 20, reports) == """
      20:05 A runoff is certain
      20:05 Ana is through
      20:05 Di is out
      A runoff is certain, since 20:05
      In the runoff: Ana. Contending: Bo, Cy.
        Ana: 39.0%, can finish 32.5% to 49.2%, through since 20:05
        Bo: 30.0%, can finish 25.0% to 41.7%, needs 9 more votes to be through
        Cy: 26.0%, can finish 21.6% to 38.4%, needs 13 more votes to be through
        Di: 5.0%, can finish 4.1% to 20.9%, out since 20:05
      """
  })
}

test "a correction can reverse a standing" with scenarios {
  with_tool(() => {
    reports = """
      time,station,Ana,Bo,Cy,Di
      2026-11-08 20:05,Mill,39,30,26,5
      2026-11-08 20:30,Mill,5,30,29,36
      2026-11-08 21:00,Quay,0,8,9,3
      """
    expect with_places(2, mill: 100, quay: 20, reports) == """
      20:05 A runoff is certain
      20:05 Ana is through
      20:05 Di is out
      20:30 Ana is out, after a correction
      20:30 Di is in doubt again, after a correction
      21:00 Di is through
      A runoff is certain, since 20:05
      In the runoff: Di. Contending: Bo, Cy.
        Ana: 4.2%, all in, out since 20:30
        Bo: 31.7%, all in, tied for a place
        Cy: 31.7%, all in, tied for a place
        Di: 32.5%, all in, through since 21:00
      """
  })
}

test "a certain winner is through, until a correction" with scenarios {
  with_tool(() => {
    reports = """
      time,station,Ana,Bo,Cy
      2026-11-08 20:05,Mill,85,10,5
      2026-11-08 20:30,Mill,85,10,6
      """
    expect with_places(2, mill: 100, quay: 50, reports) == """
      20:05 Ana is certain to win
      20:05 Ana is through
      20:05 Bo is out
      20:05 Cy is out
      20:30 Call withdrawn by a correction
      20:30 Ana is in doubt again, after a correction
      20:30 Bo is in doubt again, after a correction
      20:30 Cy is in doubt again, after a correction
      No result is certain yet
        Ana: –, can finish 0.0% to 100.0%, needs 75 more votes to be through
        Bo: –, can finish 0.0% to 100.0%, needs 75 more votes to be through
        Cy: –, can finish 0.0% to 100.0%, needs 75 more votes to be through
      Mill stays outstanding: more votes than its 100 voters
      """
  })
}

test "with three places, the last can be a vote away or at best a tie" with scenarios {
  with_tool(() => {
    reports = """
      time,station,Ana,Bo,Cy,Di
      2026-11-08 20:05,Mill,35,30,22,12
      """
    expect with_places(3, mill: 100, quay: 10, reports) == """
      20:05 A runoff is certain
      20:05 Ana is through
      20:05 Bo is through
      A runoff is certain, since 20:05
      In the runoff: Ana, Bo. Contending: Cy, Di.
        Ana: 35.4%, can finish 32.1% to 41.3%, through since 20:05
        Bo: 30.3%, can finish 27.5% to 36.7%, through since 20:05
        Cy: 22.2%, can finish 20.1% to 29.4%, needs 1 more vote to be through
        Di: 12.1%, can finish 11.0% to 20.2%, can at best tie for a place
      """
  })
}

test "nobody is listed while a runoff isn't certain" with scenarios {
  with_tool(() => {
    reports = """
      time,station,Ana,Bo,Cy
      2026-11-08 20:05,Mill,4900,4700,400
      """
    expect with_places(2, mill: 10000, quay: 3000, reports) == """
      20:05 Cy is out
      No result is certain yet
        Ana: 49.0%, can finish 37.6% to 60.8%, needs 1,200 more votes to be through
        Bo: 47.0%, can finish 36.1% to 59.3%, needs 1,400 more votes to be through
        Cy: 4.0%, can finish 3.0% to 26.2%, out since 20:05
      """
  })
}

test "a tie leaves everyone contending" with scenarios {
  with_tool(() => {
    reports = """
      time,station,Ana,Bo,Cy
      2026-11-08 20:05,Mill,40,35,25
      2026-11-08 20:30,Quay,2,0,0
      2026-11-08 20:40,Mill,30,32,32
      """
    expect with_places(2, mill: 100, quay: 2, reports) == """
      20:05 A runoff is certain
      20:05 Ana is through
      20:05 Bo is through
      20:05 Cy is out
      20:40 Ana is in doubt again, after a correction
      20:40 Bo is in doubt again, after a correction
      20:40 Cy is in doubt again, after a correction
      A runoff is certain, since 20:05
      Contending: Ana, Bo, Cy.
        Ana: 33.3%, all in, tied for a place
        Bo: 33.3%, all in, tied for a place
        Cy: 33.3%, all in, tied for a place
      """
  })
}

test "a standing's time has its day when a call's would" with scenarios {
  with_tool(() => {
    reports = "time,station,Ana,Bo\n2026-11-08 20:05,Mill,85,10\n2026-11-10 09:00,Quay,1,1"
    told = with_places(2, mill: 100, quay: 50, reports)
    expect told.contains(each("\n8 Nov 20:05 Bo is out\n", "through since 8 Nov 20:05\n"))
  })
}

test "--places takes only a whole number from 2 up" with scenarios {
  places = each("1", "0", "-2", "2.5", "two", "")
  with_tool(() => {
    ran = run_command("stations reports --places {places}")
    expect ran.exit_code == 2 and ran.stdout == "" and ran.stderr.contains("--places")
  })
}

test "there may be more places than candidates" with scenarios {
  with_tool(() => {
    ran = run_command("stations reports --places {each(4, Int.max_value())}")
    expect ran.stderr.contains("since 21:00\nIn the runoff: Ana, Bo, Cy.\n")
  })
}

// Returns the summary of a count at Mill and Quay.
fn summary_of(reports: Str) -> Text {
  ran = redraw(reports)
  expect ran.exit_code == 0
  ran.stderr.trim_end()
}

test "a repeat's time and note needn't match, and it doesn't bring in the day" with scenarios {
  reports = each(
    """
      time,station,Ana,Bo,spoiled,note
      2026-11-08 20:05,Mill,85,10,,
      2026-11-08 20:20,mill,85,10,0,did you get that?
      """,
    "time,station,Ana,Bo\n2026-11-08 20:05,Mill,85,10\n2026-11-09 21:00,Mill,85,10",
  )
  with_tool(() => {
    expect summary_of(reports) == """
      20:05 Ana is certain to win
      Ana is certain to win, since 20:05
        Ana: 89.5%, can finish 58.6% to 93.2%
        Bo: 10.5%, can finish 6.8% to 41.4%
      1 repeated report ignored
      """
  })
}

test "a report and its correction can both be repeated" with scenarios {
  with_tool(() => {
    reports = """
      time,station,Ana,Bo
      2026-11-08 20:05,Mill,85,10
      2026-11-08 20:05,Mill,85,10
      2026-11-08 20:30,Mill,58,10
      2026-11-08 20:45,Mill,58,10
      2026-11-08 20:50,Mill,58,10
      """
    expect summary_of(reports) == """
      20:05 Ana is certain to win
      20:30 Call withdrawn by a correction
      No result is certain yet
        Ana: 85.3%, can finish 49.1% to 91.6%
        Bo: 14.7%, can finish 8.4% to 50.9%
      3 repeated reports ignored
      """
  })
}

test "a report with another number spoiled isn't a repeat" with scenarios {
  with_tool(() => {
    reports = """
      time,station,Ana,Bo,spoiled
      2026-11-08 20:05,Mill,85,10,1
      2026-11-08 20:15,Mill,85,10,1
      2026-11-08 20:30,Mill,85,10,6
      """
    expect summary_of(reports) == """
      20:05 Ana is certain to win
      20:30 Call withdrawn by a correction
      No result is certain yet
        Ana: –, can finish 0.0% to 100.0%
        Bo: –, can finish 0.0% to 100.0%
      Mill stays outstanding: more votes than its 100 voters
      1 repeated report ignored
      """
  })
}

test "another station's figures never make a repeat" with scenarios {
  with_tool(() => {
    reports = """
      time,station,Ana,Bo
      2026-11-08 20:05,Mill,40,10
      2026-11-08 20:30,Quay,40,10
      2026-11-08 20:40,Mill,40,10
      """
    expect summary_of(reports) == """
      20:30 Ana is certain to win
      Ana is certain to win, since 20:30
        Ana: 80.0%, all in
        Bo: 20.0%, all in
      1 repeated report ignored
      """
  })
}

test "a report with more votes than voters is marked once, however often it comes" with scenarios {
  with_tool(() => {
    reports = """
      time,station,Ana,Bo
      2026-11-08 20:05,Mill,85,10
      2026-11-08 20:30,Quay,40,11
      2026-11-08 20:40,Quay,40,11
      2026-11-08 20:50,Quay,40,11
      """
    expect summary_of(reports) == """
      20:05 Ana is certain to win
      Ana is certain to win, since 20:05
        Ana: 89.5%, can finish 58.6% to 93.2%
        Bo: 10.5%, can finish 6.8% to 41.4%
      Quay stays outstanding: more votes than its 50 voters
      2 repeated reports ignored
      """

    picture = Picture(read_file("chart.svg") else "")
    expect picture.labels("×").size == 1 and picture.labels("Corrections").is_empty()
  })
}

test "the repeat is the later in time, and it's counted with --places too" with scenarios {
  with_tool(() => {
    reports = """
      time,station,Ana,Bo,Cy,Di
      2026-11-08 20:40,Mill,39,30,26,5
      2026-11-08 20:05,Mill,39,30,26,5
      """
    expect with_places(2, mill: 100, quay: 20, reports) == """
      20:05 A runoff is certain
      20:05 Ana is through
      20:05 Di is out
      A runoff is certain, since 20:05
      In the runoff: Ana. Contending: Bo, Cy.
        Ana: 39.0%, can finish 32.5% to 49.2%, through since 20:05
        Bo: 30.0%, can finish 25.0% to 41.7%, needs 9 more votes to be through
        Cy: 26.0%, can finish 21.6% to 38.4%, needs 13 more votes to be through
        Di: 5.0%, can finish 4.1% to 20.9%, out since 20:05
      1 repeated report ignored
      """
  })
}

test "a repeat can be misdated, or show that another row is" with scenarios {
  (rows, line) = each(
    ("2026-11-08 00:10,Mill,85,10", 3),
    ("2026-11-09 09:00,Mill,85,10\n2026-11-08 23:55,Mill,58,10", 4),
  )
  with_tool(() => {
    ran = redraw("time,station,Ana,Bo\n2026-11-08 23:50,Mill,85,10\n{rows}")
    expect ran.exit_code == 1
    expect ran.stderr
      == "vote-bands: reports: line {line}: station \"Mill\" has a time more than "
        + "six hours before the one on line {line - 1}. Check the times, and if they're right, put "
        + "the rows in time order\n"
  })
}

test "a correction back to earlier figures still withdraws a call" with scenarios {
  with_tool(() => {
    reports = """
      time,station,Ana,Bo
      2026-11-08 20:05,Mill,58,10
      2026-11-08 20:30,Mill,85,10
      2026-11-08 20:45,Mill,58,10
      """
    expect summary_of(reports) == """
      20:30 Ana is certain to win
      20:45 Call withdrawn by a correction
      No result is certain yet
        Ana: 85.3%, can finish 49.1% to 91.6%
        Bo: 14.7%, can finish 8.4% to 50.9%
      """
  })
}

test "the chart is the same without the rows that were ignored" (seed: u64) with scenarios {
  night = Night(seed)
  command = "stations reports {if seed % 2 == 0 { "" } else { "--places 2" }}"
  with_tool(() => {
    write_file("stations", night.stations_file())
    write_file("reports", night.without_ignored_rows().reports_file())
    without = run_command(command)
    expect without.exit_code == 0 and not without.stderr.contains("ignored")

    write_file("reports", night.reports_file())
    expect run_command(command).stdout == without.stdout
  })
}

const mill_quay_and_farm = "{mill_and_quay}Farm,South,10\n"

fn line_break_on(file: Str, line: Int) -> CommandResult {
  CommandResult {
    exit_code: 1,
    stderr: "vote-bands: {file}: line {line}: a cell has a line break inside it. "
      + "Remove any stray quote, and keep each row on one line\n",
  }
}

test "ditto marks can't hide a correction, even after a missing cell" with scenarios {
  with_tool(() => {
    reports = """
      time,station,note,Ana,Bo
      2026-11-08 20:05,Mill,,85,10
      2026-11-08 20:10,Farm,",5
      2026-11-08 20:30,Mill,misheard,18,80
      2026-11-08 20:40,Quay,",4,3
      """
    expect redraw(reports, mill_quay_and_farm) == line_break_on("reports", 3)
  })
}

test "ditto marks can't hide a station, even after an address on two lines" with scenarios {
  with_tool(() => {
    stations = """
      station,address,region,registered
      Mill,Mill Lane,North,100
      Farm,"Old Barn
      Farm Road",",200
      Quay,Dock Street,",50
      """
    expect redraw("time,station,Ana,Bo\n2026-11-08 20:05,Mill,85,10\n", stations)
      == line_break_on("stations", 3)
  })
}

test "an honest note on two lines is refused too" with scenarios {
  with_tool(() => {
    reports = "time,station,Ana,Bo,note\n2026-11-08 20:05,Mill,85,10,\"bad line,\nphone again\"\n"
    expect redraw(reports) == line_break_on("reports", 2)
  })
}

test "a row of zeros for nothing yet is refused, even if a report replaces it" with scenarios {
  reports = each(
    """
      time,station,Ana,Bo
      2026-11-08 20:05,Mill,55,45
      2026-11-08 20:05,Quay,0,0
      """,
    """
      time,station,Ana,Bo,spoiled,note
      2026-11-08 20:05,Mill,55,45,0,
      2026-11-08 20:10,Quay,0,0,,nothing yet
      2026-11-08 20:30,Quay,10,35,1,
      """,
  )
  with_tool(() => {
    expect redraw(reports) == CommandResult {
      exit_code: 1,
      stderr: "vote-bands: reports: line 3: station \"Quay\" has no votes and none spoiled. Leave "
        + "the row out if nothing is counted yet, or else write \"nobody voted\" as its note\n",
    }
  })
}

test "zeros count if nobody voted, nobody could, or some ballots were spoiled" with scenarios {
  with_tool(() => {
    reports = """
      time,station,Ana,Bo,spoiled,note
      2026-11-08 20:05,Mill,55,45,0,
      2026-11-08 20:10,Post,0,0,,
      2026-11-08 20:20,Quay,0,0,,Nobody  Voted
      2026-11-08 20:30,Farm,0,0,2,
      """
    expect redraw(reports, "{mill_quay_and_farm}Post,South,0\n").stderr == """
      20:30 Ana is certain to win
      Ana is certain to win, since 20:30
        Ana: 55.0%, all in
        Bo: 45.0%, all in

      """
  })
}

test "of two corrections in one minute, hovering names both" with scenarios {
  with_tool(() => {
    reports = """
      time,station,Ana,Bo,note
      2026-11-08 20:05,Mill,85,10,
      2026-11-08 20:10,Quay,5,5,
      2026-11-08 20:30,Mill,58,10,"heard ""85"", twice"
      2026-11-08 20:30,Quay,5,6,
      """
    expect redraw(reports, "{mill_and_quay}Farm,South,60\n").stderr == """
      20:10 Ana is certain to win
      20:30 Call withdrawn by a correction
      No result is certain yet
        Ana: 79.7%, can finish 45.3% to 88.5%
        Bo: 20.3%, can finish 11.5% to 54.7%

      """

    picture = Picture(read_file("chart.svg") else "")
    mark = picture.labels("◆")[0]
    expect picture.hover(mark, each(-3.0, 0.0, 3.0)) == "20:30 · Mill\n20:30 · Quay"
    expect picture.beside(mark, "text").last()?.text == "2 reports"
  })
}

test "a Turkish name in capitals is the same region, and the same station" with scenarios {
  with_tool(() => {
    stations = """
      station,region,registered
      Çiğli,İzmir,100
      Farm,İZMİR,20
      Nazilli,Aydın,20
      Kuşadası,AYDIN,100
      """
    reports = """
      time,station,Ana,Bo
      2026-11-08 20:05,ÇİĞLİ,70,25
      2026-11-08 20:30,KUŞADASI,60,30
      """
    expect redraw(reports, stations).stderr == """
      20:30 Ana is certain to win
      Ana is certain to win, since 20:30
        Ana: 70.3%, can finish 57.7% to 75.6%
        Bo: 29.7%, can finish 24.4% to 42.3%

      """

    picture = Picture(read_file("chart.svg") else "")
    strips = picture.texts().filter(label => label.text.ends_with("% in"))
    expect strips.flat_map(label => picture.beside(label, "text").map(name => name.text))
      == ["İzmir", "Aydın"]
  })
}
