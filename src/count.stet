// The running totals, as reports and corrections come in.
import ./election { Ballots, Election }
import ./tally { Tally }

// A station, and the ballots in its latest report.
pub data Entry { region: Size, registered: Size, ballots: Ballots? }

pub spec fn Entry.is_in(self) -> Bool {
  @ballots is some(ballots) and ballots.votes.sum() + ballots.spoiled <= @registered
}

pub spec fn Entry.votes_in(self, candidate: Int) -> Int {
  if @is_in() and @ballots is some(ballots) { ballots.votes.get(candidate) else 0 } else { 0 }
}

pub spec fn Entry.voters_out(self) -> Int {
  if @is_in() { 0 } else { @registered }
}

pub spec fn Entry.voters_in(self, region: Int) -> Int {
  if @is_in() and @region == region { @registered } else { 0 }
}

// Whether these are the totals that you'd get by adding up the stations afresh.
pub spec fn adds_up(entries: [Entry], votes: [Size], outstanding: Int, voters_in: [Size]) -> Bool {
  outstanding == entries.sum(entry => entry.voters_out())
    and (every candidate, total in votes {
      total == entries.sum(entry => entry.votes_in(candidate))
    })
    and (every region, total in voters_in {
      total == entries.sum(entry => entry.voters_in(region))
    })
}

pub type Count {
  pub readonly entries: List<Entry>,
  pub readonly votes: List<Size>,
  pub readonly outstanding: Size,
  pub readonly voters_in: List<Size>,  // The registered voters at each region's counted stations.
}
  claim @votes.size >= 2
  claim every entry in @entries { entry.region < @voters_in.size }
  claim every entry in @entries {
    if entry.ballots is some(ballots) { ballots.votes.size == @votes.size }
  }
  claim adds_up(@entries, @votes, @outstanding, @voters_in)

// Returns the count before any report has come in.
pub fn Count.new(election: Election) -> Count {
  entries = election.stations.map(station => Entry {
    region: station.region,
    registered: station.registered,
    ballots: none,
  })

  outstanding = Size(entries.sum(entry => entry.registered))
  Count {
    entries,
    votes: List.filled(election.candidates.size, Size(0)),
    outstanding,
    voters_in: List.filled(election.regions.size, Size(0)),
  }
}

// `Timeline.changes` starts with no call, which rests on this. An election with no voters is
// refused.
pub proof fn nothing_is_certain_before_a_report(election: Election) {
  require any station in election.stations { station.registered > 0 }
  require Count(election) returns _

  claim Count(election).tally().certain_outcome() is none
}

pub fn Count.tally(self) -> Tally { Tally { votes: @votes, outstanding: @outstanding } }

pub fn Count.stations_in(self) -> Int {
  claim result == @entries.count(entry => entry.is_in())

  @entries.count(entry => entry.ballots is some(ballots) and not ballots.exceed(entry.registered))
}

// Replaces whatever the station reported before, even if the new ballots exceed its voters.
pub fn Count.record(edit self, station: Size, ballots: Ballots) {
  require station < @entries.size, ballots.votes.size == @votes.size
  claim @entries.size == (old @entries).size
  claim @votes.size == (old @votes).size and @voters_in.size == (old @voters_in).size
  claim every at, entry in old @entries {
    @entries[at] == if at == station { Entry { ..entry, ballots } } else { entry }
  }

  // With `tally.progress_only_narrows`, this shows that it takes a correction to widen a band.
  claim if not (old @entries)[station].is_in() { @tally().is_progress_from((old self).tally()) }

  earlier = @entries[station]
  if earlier.ballots is some(replaced) and not replaced.exceed(earlier.registered) {
    for candidate, votes in replaced.votes { @votes[candidate] -= votes }
    @outstanding += earlier.registered
    @voters_in[earlier.region] -= earlier.registered
  }

  if not ballots.exceed(earlier.registered) {
    for candidate, votes in ballots.votes { @votes[candidate] += votes }
    @outstanding -= earlier.registered
    @voters_in[earlier.region] += earlier.registered
  }

  @entries[station].ballots = ballots
}
