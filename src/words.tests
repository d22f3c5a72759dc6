import ./election { Report }
import ./samples { Few, election_with, report }

// The gaps at which some part of a date or a time comes around again.
const units = [1ms, 10ms, 100ms, 1s, 1m, 1h, 12h, 24h, 24h * 31, 24h * 365, 24h * 366]

test "two moments of a count never read the same" (start: u32, first: Few, second: Few) {
  (unit, other_unit) = (each(units), each(units))
  opening = Moment.epoch() + 1s * Int(start)
  times = [opening, opening + unit * first, opening + unit * first + other_unit * second]
  election = election_with([1], times.map(time => Report { ..report(0, 0, [0, 0, 0]), time }))
  expect Set.of(times.map(time => when(election, time))).size
    == Set.of(times.map(time => time.ms())).size
}
