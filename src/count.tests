import ./election { Station }

// Records these reports from a station with 100 voters. Another region has one with 50.
fn count_after(reports: [List<Size>]) -> Count {
  var count = Count(Election {
    candidates: ["Ana", "Bo"],
    regions: ["North", "South"],
    stations: [
      Station { name: "Mill", region: 0, registered: 50 },
      Station { name: "Quay", region: 1, registered: 100 },
    ],
    reports: [],
  })

  for votes in reports { count.record(1, Ballots { votes }) }
  count
}

test "a report adds its votes, and those who stayed at home are no longer outstanding" {
  count = count_after([[40, 30]])
  expect count.tally() == Tally { votes: [40, 30], outstanding: 50 }
  expect count.voters_in == [0, 100]
}

test "a correction replaces the earlier report" {
  count = count_after([[each(40, 400), 30], [4, 30]])
  expect count.tally() == Tally { votes: [4, 30], outstanding: 50 }
  expect count.voters_in == [0, 100]
}

test "a station with more votes than voters is outstanding, whatever it said before" {
  count = if each(true, false) {
    count_after([[71, 30]])
  } else {
    count_after([[40, 30], [71, 30]])
  }

  expect count.tally() == Tally { votes: [0, 0], outstanding: 150 }
  expect count.voters_in == [0, 0]
}
