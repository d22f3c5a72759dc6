import server/scenarios
import ./input/reports { parse_reports }
import ./input/stations { parse_stations }
import ./main { run_on }
import ./model { Night }
import ./samples {
  at_minute, election_with, eventful_reports, mill_quay_and_farm, report, stations_with,
}
import ./timeline { replay }
import ./words

test "a correction takes a standing back, or reverses it" {
  election = election_with(
    [100, 5],
    [report(1, 0, [42, 38, 20]), report(2, 0, [20, 42, 38]), report(3, 0, [28, 42, 30])],
  )
  expect Race(replay(election), 2).runners[0] == Runner {
    turns: [
      Turn { time: at_minute(1), before: :in_doubt, after: :through },
      Turn { time: at_minute(2), before: :through, after: :out },
      Turn { time: at_minute(3), before: :out, after: :in_doubt },
    ],
    needs: 4,
  }
}

test "a report that's corrected at the same time changes no standing" {
  election = election_with([100, 50], [report(1, 0, [80, 10, 10]), report(1, 0, [8, 10, 10])])
  expect Race(replay(election), 2).runners.all(runner => runner.turns.is_empty())
}

test "standings change at just the minutes that trying every finish gives" (seed: u64) {
  night = Night(seed)
  places = each(2, 3, 4)
  election = parse_reports(night.reports_file(), parse_stations(night.stations_file()))
  expected = night.turns(places)
  for candidate, runner in Race(replay(election), places).runners {
    expect runner.turns.map(turn => "{words.clock(turn.time)} {turn.before} {turn.after}")
      == expected
        .filter(turn => turn.candidate == candidate)
        .map(turn => "{model.clock(turn.minute)} {turn.before} {turn.after}")
  }
}

// What the command says with --places

test "a candidate is through if either rival could catch them, but not both" with scenarios {
  reports = """
    time,station,Ana,Bo,Cy,Di
    2026-11-08 20:05,Mill,39,30,26,5
    """
  expect run_on(reports, stations_with(mill: 100, quay: 20), places: 2).summary() == """
    20:05 A runoff is certain
    20:05 Ana is through
    20:05 Di is out
    A runoff is certain, since 20:05
    In the runoff: Ana. Contending: Bo, Cy.
      Ana: 39.0%, can finish 32.5% to 49.2%, through since 20:05
      Bo: 30.0%, can finish 25.0% to 41.7%, needs 9 more votes to be through
      Cy: 26.0%, can finish 21.6% to 38.4%, needs 13 more votes to be through
      Di: 5.0%, can finish 4.1% to 20.9%, out since 20:05
    """
}

test "a correction can reverse a standing" with scenarios {
  reports = """
    time,station,Ana,Bo,Cy,Di
    2026-11-08 20:05,Mill,39,30,26,5
    2026-11-08 20:30,Mill,5,30,29,36
    2026-11-08 21:00,Quay,0,8,9,3
    """
  expect run_on(reports, stations_with(mill: 100, quay: 20), places: 2).summary() == """
    20:05 A runoff is certain
    20:05 Ana is through
    20:05 Di is out
    20:30 Ana is out, after a correction
    20:30 Di is in doubt again, after a correction
    21:00 Di is through
    A runoff is certain, since 20:05
    In the runoff: Di. Contending: Bo, Cy.
      Ana: 4.2%, all in, out since 20:30
      Bo: 31.7%, all in, tied for a place
      Cy: 31.7%, all in, tied for a place
      Di: 32.5%, all in, through since 21:00
    """
}

test "a certain winner is through, until a correction" with scenarios {
  reports = """
    time,station,Ana,Bo,Cy
    2026-11-08 20:05,Mill,85,10,5
    2026-11-08 20:30,Mill,85,10,6
    """
  expect run_on(reports, places: 2).summary() == """
    20:05 Ana is certain to win
    20:05 Ana is through
    20:05 Bo is out
    20:05 Cy is out
    20:30 Call withdrawn by a correction
    20:30 Ana is in doubt again, after a correction
    20:30 Bo is in doubt again, after a correction
    20:30 Cy is in doubt again, after a correction
    No result is certain yet
      Ana: –, can finish 0.0% to 100.0%, needs 75 more votes to be through
      Bo: –, can finish 0.0% to 100.0%, needs 75 more votes to be through
      Cy: –, can finish 0.0% to 100.0%, needs 75 more votes to be through
    Mill stays outstanding: more votes than its 100 voters
    """
}

test "with three places, the last can be a vote away or at best a tie" with scenarios {
  reports = """
    time,station,Ana,Bo,Cy,Di
    2026-11-08 20:05,Mill,35,30,22,12
    """
  expect run_on(reports, stations_with(mill: 100, quay: 10), places: 3).summary() == """
    20:05 A runoff is certain
    20:05 Ana is through
    20:05 Bo is through
    A runoff is certain, since 20:05
    In the runoff: Ana, Bo. Contending: Cy, Di.
      Ana: 35.4%, can finish 32.1% to 41.3%, through since 20:05
      Bo: 30.3%, can finish 27.5% to 36.7%, through since 20:05
      Cy: 22.2%, can finish 20.1% to 29.4%, needs 1 more vote to be through
      Di: 12.1%, can finish 11.0% to 20.2%, can at best tie for a place
    """
}

test "nobody is listed while a runoff isn't certain" with scenarios {
  reports = """
    time,station,Ana,Bo,Cy
    2026-11-08 20:05,Mill,4900,4700,400
    """
  expect run_on(reports, stations_with(mill: 10000, quay: 3000), places: 2).summary() == """
    20:05 Cy is out
    No result is certain yet
      Ana: 49.0%, can finish 37.6% to 60.8%, needs 1,200 more votes to be through
      Bo: 47.0%, can finish 36.1% to 59.3%, needs 1,400 more votes to be through
      Cy: 4.0%, can finish 3.0% to 26.2%, out since 20:05
    """
}

test "a tie leaves everyone contending" with scenarios {
  reports = """
    time,station,Ana,Bo,Cy
    2026-11-08 20:05,Mill,40,35,25
    2026-11-08 20:30,Quay,2,0,0
    2026-11-08 20:40,Mill,30,32,32
    """
  expect run_on(reports, stations_with(mill: 100, quay: 2), places: 2).summary() == """
    20:05 A runoff is certain
    20:05 Ana is through
    20:05 Bo is through
    20:05 Cy is out
    20:40 Ana is in doubt again, after a correction
    20:40 Bo is in doubt again, after a correction
    20:40 Cy is in doubt again, after a correction
    A runoff is certain, since 20:05
    Contending: Ana, Bo, Cy.
      Ana: 33.3%, all in, tied for a place
      Bo: 33.3%, all in, tied for a place
      Cy: 33.3%, all in, tied for a place
    """
}

test "there may be more places than candidates" with scenarios {
  ran = run_on(eventful_reports, mill_quay_and_farm, places: each(4, Int.max_value()))
  expect ran.summary().contains("since 21:00\nIn the runoff: Ana, Bo, Cy.\n")
}
