import ./input/reports { parse_reports }
import ./input/stations { parse_stations }
import ./model { Night }
import ./samples { at_minute, election_with, report }
import ./timeline { replay }
import ./words

test "a correction takes a standing back, or reverses it" {
  election = election_with(
    [100, 5],
    [report(1, 0, [42, 38, 20]), report(2, 0, [20, 42, 38]), report(3, 0, [28, 42, 30])],
  )
  expect Race(replay(election), 2).runners[0] == Runner {
    turns: [
      Turn { time: at_minute(1), before: :in_doubt, after: :through },
      Turn { time: at_minute(2), before: :through, after: :out },
      Turn { time: at_minute(3), before: :out, after: :in_doubt },
    ],
    needs: 4,
  }
}

test "a report that's corrected at the same time changes no standing" {
  election = election_with([100, 50], [report(1, 0, [80, 10, 10]), report(1, 0, [8, 10, 10])])
  expect Race(replay(election), 2).runners.all(runner => runner.turns.is_empty())
}

test "standings change at just the minutes that trying every finish gives" (seed: u64) {
  night = Night(seed)
  places = each(2, 3, 4)
  election = parse_reports(night.reports_file(), parse_stations(night.stations_file()))
  shifts = night.shifts(places)
  for candidate, runner in Race(replay(election), places).runners {
    expect runner.turns.map(turn => "{words.clock(turn.time)} {turn.before} {turn.after}")
      == shifts
        .filter(shift => shift.candidate == candidate)
        .map(shift => "{model.clock(shift.minute)} {shift.before} {shift.after}")
  }
}
