// Small elections for the tests to share.
import ./election { Ballots, Election, Report, Station }

// A stations file, given the voters at Mill and at Quay.
pub fn stations_with(mill: Int, quay: Int) -> Text {
  "station,region,registered\nMill,North,{mill}\nQuay,South,{quay}\n"
}

pub const mill_and_quay = stations_with(mill: 100, quay: 50)
pub const mill_quay_and_farm = "{mill_and_quay}Farm,South,10\n"

// A win is called and withdrawn, and then a runoff is called. Farm has more votes than voters.
pub const eventful_reports = """
  time,station,Ana,Bo,Cy
  2026-11-08 20:00,Mill,85,10,5
  2026-11-08 20:10,Farm,9,9,9
  2026-11-08 20:30,Mill,50,10,5
  2026-11-08 21:00,Quay,1,25,24
  """

pub fn at_minute(minute: Int) -> Moment { Moment.epoch() + 1m * minute }

pub fn report_at(time: Moment, station: Size, take votes: List<Size>) -> Report {
  Report { time, station, ballots: Ballots { votes } }
}

pub fn report(minute: Int, station: Size, take votes: List<Size>) -> Report {
  report_at(at_minute(minute), station, votes)
}

// The stations alternate between the two regions.
pub fn election_with(registered: [Size], reports: [Report]) -> Election {
  Election {
    candidates: ["Ana", "Bo", "Cy"],
    regions: ["North", "South"],
    stations: List.filled_by(registered.size, at => Station {
      name: "Station {at}",
      region: at % 2,
      registered: registered[at],
    }),
    reports: reports.sorted_by(each => each.time),
  }
}

// These are tiny, so that ties, corrections and too many votes are all common.
pub type Few = Int where 0 <= it <= 2
pub data Phoned { minute: Few, station: Few, ana: Few, bo: Few, cy: Few }

pub fn tiny_election(phoned: [Phoned]) -> Election {
  election_with([4, 3, 1], phoned.map(each => report(each.minute, each.station, [
    each.ana,
    each.bo,
    each.cy,
  ])))
}

// A night of at least ten hours, so a minute is about a pixel. After each gap, another station
// corrects itself to more votes than voters, while the first one makes or withdraws a call.
pub fn crowded_night(gaps: [Duration]) -> Election {
  var reports: List<Report> = [report(0, 0, [9, 5, 5]), report(600, 1, [1, 0, 0])]
  var time = at_minute(100)
  for at, gap in gaps {
    time += gap
    reports.push(report(0, at + 2, [1, 0, 0]))
    reports.push(report_at(time, at + 2, [2, 0, 0]))
    reports.push(report_at(time, 0, [if at % 2 == 0 { 9000 } else { 9 }, 5, 5]))
  }

  election_with([Size(10_000)] + List.filled(gaps.size + 1, Size(1)), reports)
}
