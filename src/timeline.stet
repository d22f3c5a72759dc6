// Replays the reports, to find how the count stood at each time and when the call changed.
import ./count { Count, Entry, adds_up }
import ./election { Ballots, Election, Report, is_correction }
import ./tally { Outcome, Tally }

// The count once every report up to `time` is in. `reports_in` is how many reports that is.
pub data Step { time: Moment, reports_in: Size, tally: Tally, voters_in: List<Size> }

// `count` is how things stand after the last report.
pub data Timeline { steps: List<Step>, count: Count }

// A call that's made or withdrawn. A correction can do both at once.
pub data Change { time: Moment, withdrawn: Outcome?, called: Outcome? }

// Reports with the same time make one step, so that no call rests on just some of them.
pub fn replay(election: Election) -> Timeline {
  claim every step in result.steps { is_recount(election, step) }
  claim every report in election.reports {
    any step in result.steps { step.time == report.time }
  }

  claim every at in 1..result.steps.size { result.steps[at - 1].time < result.steps[at].time }
  claim result.count.entries == entries_after(election, election.reports)

  // The headline comes from the steps and the figures beneath it from the count, so they must
  // agree.
  claim if result.steps.last() is some(last) {
    last.tally.votes == result.count.votes and last.tally.outstanding == result.count.outstanding
  }

  claim every at in 1..result.steps.size {
    is_explained(
      election.reports,
      result.steps[at - 1].tally,
      result.steps[at].tally,
      result.steps[at].time,
    )
  }

  reports = election.reports
  var count = Count(election), steps = List<Step>()
  for at, report in reports {
    invariant count.entries == entries_after(election, reports[..at])
    invariant every step in steps { is_recount(election, step) }
    invariant every step in steps { at == reports.size or step.time < reports[at].time }
    invariant every done in reports[..at] {
      (at < reports.size and done.time == reports[at].time)
        or any step in steps { step.time == done.time }
    }

    invariant every done in 1..steps.size {
      is_explained(reports, steps[done - 1].tally, steps[done].tally, steps[done].time)
    }

    invariant if at < reports.size and steps.last() is some(last) {
      is_explained(reports, last.tally, count.tally(), reports[at].time)
    }

    invariant if at == reports.size and steps.last() is some(last) {
      last.tally.votes == count.votes and last.tally.outstanding == count.outstanding
    }

    prove if count.entries[report.station].is_in() { is_correction(reports, at) }
    count.record(report.station, report.ballots)
    if reports.get(at + 1) is some(next) and next.time == report.time { continue }
    steps.push(Step {
      time: report.time,
      reports_in: at + 1,
      tally: count.tally(),
      voters_in: count.voters_in,
    })

    // Without these steps, the proof needs the long search.
    prove every earlier in 0..=at { reports[earlier].time <= report.time }
    prove every later in at + 1..reports.size { reports[later].time > report.time }
    prove is_recount(election, steps[steps.size - 1])
  }

  Timeline { steps, count }
}

pub spec fn latest_ballots(reports: [Report], station: Int) -> Ballots? {
  claim if result is not none {
    any at in 0..reports.size { reports[at].station == station }
  }

  last = reports.last() else return none
  if last.station == station {
    last.ballots
  } else {
    latest_ballots(reports[..reports.size - 1], station)
  }
}

pub spec fn entries_after(election: Election, reports: [Report]) -> [Entry] {
  range_list(0, election.stations.size).map(at => Entry {
    region: election.stations[at].region,
    registered: election.stations[at].registered,
    ballots: latest_ballots(reports, at),
  })
}

pub spec fn is_recount(election: Election, step: Step) -> Bool {
  step.reports_in <= election.reports.size
    and (every at, report in election.reports {
      (at < step.reports_in) == (report.time <= step.time)
    })
    and step.tally.votes.size == election.candidates.size
    and step.voters_in.size == election.regions.size
    and adds_up(
      entries_after(election, election.reports[..step.reports_in]),
      step.tally.votes,
      step.tally.outstanding,
      step.voters_in,
    )
}

// The step that the chart shows at any moment.
pub spec fn step_at(steps: [Step], time: Moment) -> Step? {
  claim match result {
    some(step) => steps.has(step) and step.time <= time
    none => every step in steps { step.time > time }
  }

  claim if result is some(step)
      and every at in 1..steps.size { steps[at - 1].time < steps[at].time } {
    every other in steps {
      if other.time <= time { other.time <= step.time }
    }
  }

  last = steps.last() else return none
  if last.time <= time { last } else { step_at(steps[..steps.size - 1], time) }
}

pub spec fn entries_at(election: Election, time: Moment) -> [Entry] {
  entries_after(election, election.reports.filter(report => report.time <= time))
}

pub proof fn every_moment_is_a_recount(election: Election, time: Moment) {
  require replay(election) returns _

  spec steps = replay(election).steps
  spec entries = entries_at(election, time)
  claim match step_at(steps, time) {
    some(step) => adds_up(entries, step.tally.votes, step.tally.outstanding, step.voters_in)
    none => every entry in entries { not entry.is_in() }
  }

  spec reports_in = step_at(steps, time)?.reports_in else 0
  filter_is_prefix(election.reports, reports_in, time)
}

proof fn filter_is_prefix(reports: [Report], size: Int, time: Moment) {
  require 0 <= size <= reports.size
  require every at, report in reports { (at < size) == (report.time <= time) }
  claim reports.filter(report => report.time <= time) == reports[..size]

  if reports.size > 0 {
    filter_is_prefix(reports[..reports.size - 1], min(size, reports.size - 1), time)
  }
}

// Whether the count only went forward, or else a correction came in at `time`.
pub spec fn is_explained(reports: [Report], before: Tally, after: Tally, time: Moment) -> Bool {
  after.is_progress_from(before)
    or any at in 0..reports.size { is_correction(reports, at) and reports[at].time == time }
}

pub fn Timeline.changes(self) -> List<Change> {
  claim result == range_list(0, @steps.size).filter_map(at => change_at(@steps, at))

  var changes = List<Change>(), previous: Outcome? = none
  for done, step in @steps {
    invariant previous == call_before(@steps, done)

    called = step.tally.call()
    if called != previous {
      changes.push(Change { time: step.time, withdrawn: previous, called })
    }

    previous = called
  }

  changes
}

spec fn call_before(steps: [Step], at: Int) -> Outcome? {
  (try steps.get(at - 1)).tally.certain_outcome()
}

spec fn change_at(steps: [Step], at: Int) -> Change? {
  step = try steps.get(at)
  withdrawn = call_before(steps, at)
  called = step.tally.certain_outcome()
  if called == withdrawn { none } else { Change { time: step.time, withdrawn, called } }
}

// Whether the chart's row of corrections has one at `time`.
pub spec fn has_one_at(corrections: [Report], time: Moment) -> Bool {
  any correction in corrections { correction.time == time }
}

// A band starts as wide as it can be, so the first step can't widen it.
pub proof fn only_a_correction_widens_a_band(election: Election, at: Size, candidate: Size) {
  spec steps = replay(election).steps

  require 1 <= at < steps.size, candidate < election.candidates.size
  require not has_one_at(election.corrections(), steps[at].time)

  claim if steps[at - 1].tally.band(candidate) returns before
      and steps[at].tally.band(candidate) returns after {
    before.worst * after.total <= after.worst * before.total
      and after.best * before.total <= before.best * after.total
  }

  tally.progress_only_narrows(steps[at - 1].tally, steps[at].tally, candidate)
}

// This covers a call that's reversed as well.
pub proof fn only_a_correction_withdraws_a_call(election: Election, change: Change) {
  spec timeline = replay(election)

  require timeline.changes().has(change), change.withdrawn is not none

  claim has_one_at(election.corrections(), change.time)

  spec steps = timeline.steps
  prove every at in 1..steps.size {
    if change_at(steps, at) == change { not steps[at].tally.is_progress_from(steps[at - 1].tally) }
  } by {
    if steps[at].tally.is_progress_from(steps[at - 1].tally) {
      tally.progress_keeps_a_call(steps[at - 1].tally, steps[at].tally)
    }
  }
}
