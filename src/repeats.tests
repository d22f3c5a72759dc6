import ./samples { Phoned, at_minute, election_with, report, tiny_election }

// "A1 B2" is one station's reports: the figures A at minute 1, and then B at minute 2.
fn one_station(calls: Str) -> Election {
  election_with([100], calls.words().map(call => report(call[1] - '0', 0, [call[0] - 'A', 5, 5])))
}

test "a repeat is ignored, unless it takes its station back" {
  (phoned, heeded) = each(
    ("", ""),
    ("A1 A1 A2", "A1"),
    ("A1 A1 B2 B3", "A1 B2"),
    ("A1 B2 A3", "A1 B2 A3"),
    ("A1 B1 A1", "A1 B1 A1"),
    ("A1 B2 A3 A3 A4 B5", "A1 B2 A3 B5"),
  )
  expect without_repeats(one_station(phoned)) == one_station(heeded)
}

test "a repeat that's replaced at the same time takes nothing back" {
  (phoned, heeded) = each(
    ("A1 B1 A1 B1", "A1 B1"),
    ("A1 B2 A3 B3", "A1 B2"),
    ("A1 B2 A3 C3", "A1 B2 C3"),
    ("A1 B2 C3 A4 B4", "A1 B2 C3 B4"),
  )
  expect without_repeats(one_station(phoned)) == one_station(heeded)
}

test "a repeat has the same station, the same votes and the same number spoiled" {
  first = report(1, 0, [3, 2, 1])
  second = each(report(2, 1, [3, 2, 1]), report(2, 0, [3, 2, 0]), report(2, 0, [1, 2, 3]), Report {
    time: at_minute(2),
    station: 0,
    ballots: Ballots { votes: [3, 2, 1], spoiled: 1 },
  })

  election = election_with([10, 10], [first, second])
  expect without_repeats(election) == election
}

test "a log that's entered twice is as good as once" (phoned: List<Phoned>) {
  expect without_repeats(tiny_election(phoned + phoned)) == without_repeats(tiny_election(phoned))
}
