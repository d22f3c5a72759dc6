// The polling stations, and what the volunteers reported from them.

// `region` is a position in `Election.regions`.
pub data Station { name: Text, region: Size, registered: Size }

// The valid votes for each candidate, and the ballots that were blank or spoiled.
pub data Ballots { votes: List<Size>, spoiled: Size = 0 }

// `station` is a position in `Election.stations`. `time` is the local clock's reading, held as UTC.
pub data Report { time: Moment, station: Size, ballots: Ballots }

pub data Election {
  candidates: List<Text>,
  regions: List<Text>,
  stations: List<Station>,
  reports: List<Report>,
}
  where candidates.size >= 2,
    every station in stations { station.region < regions.size },
    every report in reports { report.station < stations.size },
    every report in reports { report.ballots.votes.size == candidates.size },
    every at in 1..reports.size { reports[at - 1].time <= reports[at].time }

// Whether the report at this position is from a station that had already reported.
pub spec fn is_correction(reports: [Report], at: Int) -> Bool {
  0 <= at < reports.size
    and any earlier in 0..at { reports[earlier].station == reports[at].station }
}

spec fn correction_at(reports: [Report], at: Int) -> Report? {
  if is_correction(reports, at) { reports[at] } else { none }
}

pub fn Election.corrections(self) -> List<Report> {
  claim result == range_list(0, @reports.size).filter_map(at => correction_at(@reports, at))

  // This follows from the claim above, but the prover doesn't find that step by itself, and
  // `timeline.only_a_correction_withdraws_a_call` needs it.
  claim every at in 0..@reports.size {
    if is_correction(@reports, at) { result.has(@reports[at]) }
  }

  var heard_from = Set<Size>(), corrections = List<Report>()
  for at, report in @reports {
    invariant every station: Size {
      heard_from.has(station) == any earlier in 0..at { @reports[earlier].station == station }
    }

    invariant corrections == range_list(0, at).filter_map(done => correction_at(@reports, done))

    if not heard_from.add(report.station) { corrections.push(report) }
  }

  corrections
}

pub fn Election.impossible_reports(self) -> List<Report> {
  claim result == @reports.filter(
    report => report.ballots.votes.sum() + report.ballots.spoiled
      > @stations[report.station].registered
  )

  @reports.filter(report => report.ballots.exceed(@stations[report.station].registered))
}

pub fn Ballots.exceed(self, registered: Size) -> Bool {
  claim result == (@votes.sum() + @spoiled > registered)

  // This stops as soon as it knows, so that a wild report can't overflow the total.
  var cast: Int = @spoiled
  for votes in @votes {
    if cast > registered { return true }
    cast += votes
  }

  cast > registered
}

test "ballots may use up every voter, but no more" {
  expect not Ballots { votes: [60, 40] }.exceed(100)
  expect Ballots { votes: [60, 41] }.exceed(100)
  expect Ballots { votes: [60, 40], spoiled: 1 }.exceed(100)
  expect Ballots { votes: List.filled(500, Size(1 << 56)) }.exceed(100)
}
