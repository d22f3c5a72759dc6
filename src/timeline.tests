import ./samples { Phoned, at_minute, election_with, report, tiny_election }

test "a correction withdraws a call, and another reverses one" {
  election = election_with(
    [100, 50],
    [
      report(1, 0, [80, 10, 10]),
      report(2, 0, [60, 30, 10]),
      report(3, 1, [10, 20, 20]),
      report(4, 0, [30, 60, 10]),
    ],
  )
  expect replay(election).changes() == [
    Change { time: at_minute(1), withdrawn: none, called: :win(0) },
    Change { time: at_minute(2), withdrawn: :win(0), called: none },
    Change { time: at_minute(3), withdrawn: none, called: :runoff },
    Change { time: at_minute(4), withdrawn: :runoff, called: :win(1) },
  ]
}

test "a report that's corrected at the same time is never called" {
  election = election_with([100, 50], [report(1, 0, [80, 10, 10]), report(1, 0, [8, 10, 10])])
  expect replay(election).changes().is_empty()
}

// A model from the spec's words: count from nothing, and try every way the missing voters can go.
fn call_by_trying_everything(election: Election, time: Moment) -> Outcome? {
  var votes = [0, 0, 0], missing = 0
  for at, station in election.stations {
    latest = election.reports.last_where(each => each.station == at and each.time <= time)
    if latest is some(found) and found.ballots.votes.sum() <= station.registered {
      for candidate in 0..3 { votes[candidate] += found.ballots.votes[candidate] }
    } else {
      missing += station.registered
    }
  }

  var outcomes = List<Outcome>()
  for ana in 0..=missing {
    for bo in 0..=missing - ana {
      for cy in 0..=missing - ana - bo {
        finish = [votes[0] + ana, votes[1] + bo, votes[2] + cy]
        winner = finish.find_where(each => each > finish.sum() - each)
        outcomes.push_unique(if winner is some(found) { :win(found) } else { :runoff })
      }
    }
  }

  if outcomes is [only] { only } else { none }
}

test "at every minute, the call that stands is the only outcome possible" (phoned: List<Phoned>) {
  election = tiny_election(phoned)
  changes = replay(election).changes()
  for minute in 0..=2 {
    time = at_minute(minute)
    called = changes.last_where(change => change.time <= time)?.called
    expect called == call_by_trying_everything(election, time)
  }
}
