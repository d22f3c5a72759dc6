// Leaves out the reports that we've already had, such as the same figures phoned in a second time.
import ./election { Ballots, Election, Report }
import ./timeline { entries_at, latest_ballots }

// A repeat is kept only if it takes its station back to figures that were corrected in between.
// Ignoring that one would leave the station counted with a report that isn't its latest.
pub fn without_repeats(election: Election) -> Election {
  claim result.candidates == election.candidates
    and result.regions == election.regions
    and result.stations == election.stations
  claim result.reports == heeded_among(election.reports, election.reports.size)

  Election { ..election, reports: heeded_reports(election.reports) }
}

spec fn is_repeat(reports: [Report], at: Int) -> Bool {
  0 <= at < reports.size and any earlier in 0..at {
    reports[earlier].station == reports[at].station
      and reports[earlier].ballots == reports[at].ballots
  }
}

spec fn is_last_at_its_time(reports: [Report], at: Int) -> Bool {
  0 <= at < reports.size and every later in at + 1..reports.size {
    reports[later].station != reports[at].station or reports[later].time != reports[at].time
  }
}

// Whether the station's last report at this one's time has the same figures.
spec fn stands(reports: [Report], report: Report) -> Bool {
  any at in 0..reports.size { is_last_at_its_time(reports, at) and reports[at] == report }
}

// The reports that aren't ignored, among the first `size`.
spec fn heeded_among(reports: [Report], size: Int) -> [Report] {
  claim every report in result {
    any at in 0..min(size, reports.size) { reports[at] == report }
  }

  if size <= 0 or size > reports.size { return [] }
  before = heeded_among(reports, size - 1)
  report = reports[size - 1]
  goes_back = stands(reports, report) and latest_ballots(before, report.station) != report.ballots
  if goes_back or not is_repeat(reports, size - 1) { before + [report] } else { before }
}

fn heeded_reports(reports: [Report]) -> List<Report> {
  claim result == heeded_among(reports, reports.size)

  // Of a station's reports at one time, the last is the one that counts.
  var last_at = Map<(Size, Moment), Size>()
  for at, report in reports {
    invariant every key, last in last_at {
      last < at and key == (reports[last].station, reports[last].time)
    }

    invariant every done in 0..at {
      last_at.get((reports[done].station, reports[done].time)) is some(last) and done <= last
    }

    last_at[(report.station, report.time)] = at
  }

  var heard = Set<(Size, Ballots)>(), latest = Map<Size, Size>(), heeded = List<Report>()
  for at, report in reports {
    invariant heeded == heeded_among(reports, at)
    invariant every key: (Size, Ballots) {
      heard.has(key) == any done in 0..at { key == (reports[done].station, reports[done].ballots) }
    }

    invariant every station, last in latest {
      last < at and latest_ballots(heeded, station) == reports[last].ballots
    }

    is_new = heard.add((report.station, report.ballots))
    if not is_new {
      counts = report.ballots == reports[last_at[(report.station, report.time)]].ballots
      is_change = report.ballots != reports[latest[report.station]].ballots
      if not (counts and is_change) { continue }
    }

    latest[report.station] = at
    heeded.push(report)
  }

  heeded
}

// No station is ever counted with figures that it has since replaced. So every call, band, strip
// and standing rests on the same count as if no report had been ignored.
pub proof fn ignoring_changes_no_count(election: Election, time: Moment) {
  require without_repeats(election) returns _
  claim entries_at(without_repeats(election), time) == entries_at(election, time)

  spec reports = election.reports
  prove every station in 0..election.stations.size {
    ballots_at(heeded_among(reports, reports.size), station, time)
      == ballots_at(reports[..reports.size], station, time)
  } by {
    latest_is_heeded(reports, reports.size, station, time)
  }
}

spec fn ballots_at(reports: [Report], station: Int, time: Moment) -> Ballots? {
  latest_ballots(reports.filter(report => report.time <= time), station)
}

// This goes back from the end to the station's latest report at `time`, whose figures stand.
proof fn latest_is_heeded(reports: [Report], size: Int, station: Int, time: Moment) {
  require 0 <= size <= reports.size
  require every at in 1..reports.size { reports[at - 1].time <= reports[at].time }
  require every later in size..reports.size {
    reports[later].station != station or reports[later].time > time
  }

  claim ballots_at(heeded_among(reports, size), station, time)
    == ballots_at(reports[..size], station, time)

  if size == 0 { return }
  spec last = reports[size - 1]
  if last.station != station or last.time > time {
    latest_is_heeded(reports, size - 1, station, time)
  } else {
    spec heeded = heeded_among(reports, size)
    prove is_last_at_its_time(reports, size - 1)
    prove stands(reports, last)
    prove latest_ballots(heeded, station) == last.ballots
    prove every earlier in 0..size { reports[earlier].time <= last.time }
    prove every report in heeded { report.time <= time }
    prove heeded.filter(report => report.time <= time) == heeded
  }
}

pub proof fn no_repeats_means_no_change(election: Election) {
  require every at in 0..election.reports.size { not is_repeat(election.reports, at) }
  require without_repeats(election) returns _
  claim without_repeats(election) == election

  all_are_heeded(election.reports, election.reports.size)
}

proof fn all_are_heeded(reports: [Report], size: Int) {
  require 0 <= size <= reports.size, every at in 0..size { not is_repeat(reports, at) }
  claim heeded_among(reports, size) == reports[..size]

  if size > 0 { all_are_heeded(reports, size - 1) }
}
