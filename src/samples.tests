// Small elections for the tests to share.
import ./election { Ballots, Election, Report, Station }

pub fn at_minute(minute: Int) -> Moment { Moment.epoch() + 1m * minute }

pub fn report(minute: Int, station: Size, take votes: List<Size>) -> Report {
  Report { time: at_minute(minute), station, ballots: Ballots { votes } }
}

// The stations alternate between the two regions.
pub fn election_with(registered: [Size], reports: [Report]) -> Election {
  Election {
    candidates: ["Ana", "Bo", "Cy"],
    regions: ["North", "South"],
    stations: List.filled_by(registered.size, at => Station {
      name: "Station {at}",
      region: at % 2,
      registered: registered[at],
    }),
    reports: reports.sorted_by(each => each.time),
  }
}

// These are tiny, so that ties, corrections and too many votes are all common.
pub type Few = Int where 0 <= it <= 2
pub data Phoned { minute: Few, station: Few, ana: Few, bo: Few, cy: Few }

pub fn tiny_election(phoned: [Phoned]) -> Election {
  election_with([4, 3, 1], phoned.map(each => report(each.minute, each.station, [
    each.ana,
    each.bo,
    each.cy,
  ])))
}
