import server/scenarios
import ./main { run_on }
import ./model { Night }
import ./samples { Phoned, at_minute, election_with, report, stations_with, tiny_election }

// "A1 B2" is one station's reports: the figures A at minute 1, and then B at minute 2.
fn one_station(phoned: Str) -> Election {
  election_with([100], phoned.words().map(code => report(code[1] - '0', 0, [code[0] - 'A', 5, 5])))
}

test "a repeat is ignored, unless it takes its station back" {
  (phoned, heeded) = each(
    ("", ""),
    ("A1 A1 A2", "A1"),
    ("A1 A1 B2 B3", "A1 B2"),
    ("A1 B2 A3", "A1 B2 A3"),
    ("A1 B1 A1", "A1 B1 A1"),
    ("A1 B2 A3 A3 A4 B5", "A1 B2 A3 B5"),
  )
  expect without_repeats(one_station(phoned)) == one_station(heeded)
}

test "a repeat that's replaced at the same time takes nothing back" {
  (phoned, heeded) = each(
    ("A1 B1 A1 B1", "A1 B1"),
    ("A1 B2 A3 B3", "A1 B2"),
    ("A1 B2 A3 C3", "A1 B2 C3"),
    ("A1 B2 C3 A4 B4", "A1 B2 C3 B4"),
  )
  expect without_repeats(one_station(phoned)) == one_station(heeded)
}

test "a repeat has the same station, the same votes and the same number spoiled" {
  first = report(1, 0, [3, 2, 1])
  second = each(report(2, 1, [3, 2, 1]), report(2, 0, [3, 2, 0]), report(2, 0, [1, 2, 3]), Report {
    time: at_minute(2),
    station: 0,
    ballots: Ballots { votes: [3, 2, 1], spoiled: 1 },
  })

  election = election_with([10, 10], [first, second])
  expect without_repeats(election) == election
}

test "a log that's entered twice is as good as once" (phoned: List<Phoned>) {
  expect without_repeats(tiny_election(phoned + phoned)) == without_repeats(tiny_election(phoned))
}

// What the command says and draws

test "a repeat's time and note needn't match, and it doesn't bring in the day" with scenarios {
  reports = each(
    """
      time,station,Ana,Bo,spoiled,note
      2026-11-08 20:05,Mill,85,10,,
      2026-11-08 20:20,mill,85,10,0,did you get that?
      """,
    "time,station,Ana,Bo\n2026-11-08 20:05,Mill,85,10\n2026-11-09 21:00,Mill,85,10",
  )
  expect run_on(reports).summary() == """
    20:05 Ana is certain to win
    Ana is certain to win, since 20:05
      Ana: 89.5%, can finish 58.6% to 93.2%
      Bo: 10.5%, can finish 6.8% to 41.4%
    1 repeated report ignored
    """
}

test "a report and its correction can both be repeated" with scenarios {
  reports = """
    time,station,Ana,Bo
    2026-11-08 20:05,Mill,85,10
    2026-11-08 20:05,Mill,85,10
    2026-11-08 20:30,Mill,58,10
    2026-11-08 20:45,Mill,58,10
    2026-11-08 20:50,Mill,58,10
    """
  expect run_on(reports).summary() == """
    20:05 Ana is certain to win
    20:30 Call withdrawn by a correction
    No result is certain yet
      Ana: 85.3%, can finish 49.1% to 91.6%
      Bo: 14.7%, can finish 8.4% to 50.9%
    3 repeated reports ignored
    """
}

test "a report with another number spoiled isn't a repeat" with scenarios {
  reports = """
    time,station,Ana,Bo,spoiled
    2026-11-08 20:05,Mill,85,10,1
    2026-11-08 20:15,Mill,85,10,1
    2026-11-08 20:30,Mill,85,10,6
    """
  expect run_on(reports).summary() == """
    20:05 Ana is certain to win
    20:30 Call withdrawn by a correction
    No result is certain yet
      Ana: –, can finish 0.0% to 100.0%
      Bo: –, can finish 0.0% to 100.0%
    Mill stays outstanding: more votes than its 100 voters
    1 repeated report ignored
    """
}

test "another station's figures never make a repeat" with scenarios {
  reports = """
    time,station,Ana,Bo
    2026-11-08 20:05,Mill,40,10
    2026-11-08 20:30,Quay,40,10
    2026-11-08 20:40,Mill,40,10
    """
  expect run_on(reports).summary() == """
    20:30 Ana is certain to win
    Ana is certain to win, since 20:30
      Ana: 80.0%, all in
      Bo: 20.0%, all in
    1 repeated report ignored
    """
}

test "a report with more votes than voters is marked once, however often it comes" with scenarios {
  reports = """
    time,station,Ana,Bo
    2026-11-08 20:05,Mill,85,10
    2026-11-08 20:30,Quay,40,11
    2026-11-08 20:40,Quay,40,11
    2026-11-08 20:50,Quay,40,11
    """
  ran = run_on(reports)
  expect ran.summary() == """
    20:05 Ana is certain to win
    Ana is certain to win, since 20:05
      Ana: 89.5%, can finish 58.6% to 93.2%
      Bo: 10.5%, can finish 6.8% to 41.4%
    Quay stays outstanding: more votes than its 50 voters
    2 repeated reports ignored
    """

  picture = ran.picture()
  expect picture.labels("×").size == 1 and picture.labels("Corrections").is_empty()
}

test "the repeat is the later in time, and it's counted with --places too" with scenarios {
  reports = """
    time,station,Ana,Bo,Cy,Di
    2026-11-08 20:40,Mill,39,30,26,5
    2026-11-08 20:05,Mill,39,30,26,5
    """
  expect run_on(reports, stations_with(mill: 100, quay: 20), places: 2).summary() == """
    20:05 A runoff is certain
    20:05 Ana is through
    20:05 Di is out
    A runoff is certain, since 20:05
    In the runoff: Ana. Contending: Bo, Cy.
      Ana: 39.0%, can finish 32.5% to 49.2%, through since 20:05
      Bo: 30.0%, can finish 25.0% to 41.7%, needs 9 more votes to be through
      Cy: 26.0%, can finish 21.6% to 38.4%, needs 13 more votes to be through
      Di: 5.0%, can finish 4.1% to 20.9%, out since 20:05
    1 repeated report ignored
    """
}

test "a correction back to earlier figures still withdraws a call" with scenarios {
  reports = """
    time,station,Ana,Bo
    2026-11-08 20:05,Mill,58,10
    2026-11-08 20:30,Mill,85,10
    2026-11-08 20:45,Mill,58,10
    """
  expect run_on(reports).summary() == """
    20:30 Ana is certain to win
    20:45 Call withdrawn by a correction
    No result is certain yet
      Ana: 85.3%, can finish 49.1% to 91.6%
      Bo: 14.7%, can finish 8.4% to 50.9%
    """
}

test "the chart is the same without the rows that were ignored" (seed: u64) with scenarios {
  night = Night(seed)
  stations = night.stations_file()
  places: Int? = if seed % 2 == 0 { none } else { 2 }
  without = run_on(night.without_ignored_rows().reports_file(), stations, places, also_save: false)
  expect not without.summary().contains("ignored")
  expect run_on(night.reports_file(), stations, places, also_save: false).chart == without.chart
}
