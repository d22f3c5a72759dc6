// Leaves out the reports that we've already had, such as a second phone call with the same figures.
import ./election { Ballots, Election, Report }

// A repeat is kept only if it takes its station back to figures that were corrected in between.
// Ignoring that one would leave the station counted with a report that isn't its latest.
pub fn without_repeats(election: Election) -> Election {
  Election { ..election, reports: heeded_reports(election.reports) }
}

fn heeded_reports(reports: [Report]) -> List<Report> {
  // Of a station's reports at one time, the last is the one that counts.
  var last_at = Map<(Size, Moment), Size>()
  for at, report in reports { last_at[(report.station, report.time)] = at }

  var heard = Set<(Size, Ballots)>(), latest = Map<Size, Size>(), heeded = List<Report>()
  for at, report in reports {
    is_new = heard.add((report.station, report.ballots))
    if not is_new {
      counts = report.ballots == reports[last_at[(report.station, report.time)]].ballots
      is_change = report.ballots != reports[latest[report.station]].ballots
      if not (counts and is_change) { continue }
    }

    latest[report.station] = at
    heeded.push(report)
  }

  heeded
}
