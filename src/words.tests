import server/scenarios
import ./main { run_on }
import ./samples { Few, election_with, eventful_reports, mill_quay_and_farm, report_at }

// The gaps at which some part of a date or a time comes around again.
const units = [1ms, 10ms, 100ms, 1s, 1m, 1h, 12h, 24h, 24h * 31, 24h * 365, 24h * 366]

test "two moments of a count never read the same" (start: u32, first: Few, second: Few) {
  (unit, other_unit) = (each(units), each(units))
  opening = Moment.epoch() + 1s * Int(start)
  times = [opening, opening + unit * first, opening + unit * first + other_unit * second]
  election = election_with([1], times.map(time => report_at(time, 0, [0, 0, 0])))
  expect Set.of(times.map(time => when(election, time))).size
    == Set.of(times.map(time => time.ms())).size
}

test "a count that takes days names them" with scenarios {
  ran = run_on("{eventful_reports}\n2026-11-10 09:00,Mill,0,100,0", mill_quay_and_farm)
  expect ran.summary()
    .contains("10 Nov 09:00 Call reversed by a correction. Bo is certain to win\n")
}

test "days are named as soon as the clock could mean two moments" with scenarios {
  (written, told) =
    each(("19:59", "\n19:59 Call reversed"), ("20:00", "\n9 Nov 20:00 Call reversed"))
  ran = run_on("{eventful_reports}\n2026-11-09 {written},Mill,0,100,0", mill_quay_and_farm)
  expect ran.summary().contains(told)
}

test "every time in the summary has its day, once one does" with scenarios {
  reports = """
    time,station,Ana,Bo
    2026-11-08 20:05,Mill,85,10
    2026-11-09 20:05,Mill,10,85
    """
  expect run_on(reports).summary() == """
    8 Nov 20:05 Ana is certain to win
    9 Nov 20:05 Call reversed by a correction. Bo is certain to win
    Bo is certain to win, since 9 Nov 20:05
      Ana: 10.5%, can finish 6.8% to 41.4%
      Bo: 89.5%, can finish 58.6% to 93.2%
    """
}

test "a call and its withdrawal never read as the same time" with scenarios {
  (written, called, withdrawn) = each(
    ("2026-11-08 20:05:00.9", "20:05", "20:05:00.900"),
    ("2027-11-08 20:05", "8 Nov 2026 20:05", "8 Nov 2027 20:05"),
  )
  reports = "time,station,Ana,Bo\n2026-11-08 20:05,Mill,90,5\n{written},Mill,9,5"
  expect run_on(reports, mill_quay_and_farm).summary().lines()[..2]
    == ["{called} Ana is certain to win", "{withdrawn} Call withdrawn by a correction"]
}

test "a standing's time has its day when a call's would" with scenarios {
  reports = "time,station,Ana,Bo\n2026-11-08 20:05,Mill,85,10\n2026-11-10 09:00,Quay,1,1"
  told = run_on(reports, places: 2).summary()
  expect told.contains(each("\n8 Nov 20:05 Bo is out\n", "through since 8 Nov 20:05\n"))
}
