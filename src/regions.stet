// Which regions are underrepresented so far. This goes by registered voters, since the turnout at
// a missing station isn't known.
import ./count { Entry }
import ./election { Election, Station }
import ./timeline { Step, entries_at, replay, step_at }

// The registered voters in an area, and how many of them are at its counted stations.
pub data Coverage { voters_in: Size, registered: Size }

// How far a region's part of the count falls short of its part of the electorate.
pub type Shortfall = even | slight | clear | severe

spec fn voters_of(election: Election, region: Int) -> Int {
  election.stations.sum(each => if each.region == region { each.registered } else { 0 })
}

spec fn all_voters(election: Election) -> Int { election.stations.sum(each => each.registered) }

pub fn registered_by_region(election: Election) -> List<Size> {
  claim result.size == election.regions.size
  claim every region, total in result { total == voters_of(election, region) }
  claim result.sum() == all_voters(election)

  var totals = List.filled(election.regions.size, Size(0))
  for station in election.stations { totals[station.region] += station.registered }
  totals
}

// The shades, as the legend words them. A region's part of the count is `here_in / all_in`, and its
// share is `here / all`.
spec fn shade(here_in: Int, here: Int, all_in: Int, all: Int) -> Shortfall {
  if 100 * (here_in * all) < 50 * (here * all_in) { return :severe }
  if 100 * (here_in * all) < 80 * (here * all_in) { return :clear }
  if here_in * all < here * all_in { :slight } else { :even }
}

pub fn shortfall(region: Coverage, whole: Coverage) -> Shortfall {
  claim result == shade(region.voters_in, region.registered, whole.voters_in, whole.registered)

  // This is region.voters_in / whole.voters_in < region.registered / whole.registered, unrounded.
  claim (result != :even)
    == (region.voters_in * whole.registered < region.registered * whole.voters_in)

  // Nobody is sent to chase a region that has finished, and a silent one is never missed.
  claim if region.voters_in == region.registered and whole.voters_in <= whole.registered {
    result == :even
  }

  claim if region.voters_in == 0 and region.registered > 0 and whole.voters_in > 0 {
    result == :severe
  }

  actual = i128(region.voters_in) * whole.registered
  due = i128(region.registered) * whole.voters_in
  if actual >= due { return :even }
  if 5 * actual >= 4 * due { return :slight }
  if 2 * actual >= due { :clear } else { :severe }
}

// A shortfall that lasts until the next stretch begins.
pub data Stretch { since: Moment, shortfall: Shortfall }

// Every region is even until its first stretch.
spec fn shown_at(stretches: [Stretch], time: Moment) -> Shortfall {
  last = stretches.last() else return :even
  if last.since <= time { last.shortfall } else { shown_at(stretches[..stretches.size - 1], time) }
}

spec fn due_at(election: Election, steps: [Step], region: Int, time: Moment) -> Shortfall {
  step = step_at(steps, time) else return :even
  here_in = step.voters_in.get(region) else 0
  shade(here_in, voters_of(election, region), step.voters_in.sum(), all_voters(election))
}

// `shown_at` has an answer for stretches in any order, but a strip draws each one up to the next.
spec fn in_time_order(stretches: [Stretch]) -> Bool {
  every at in 1..stretches.size { stretches[at - 1].since < stretches[at].since }
}

spec fn follows(stretches: [Stretch], election: Election, steps: [Step], region: Int) -> Bool {
  (if stretches.last() is some(last) { steps.last() is some(step) and last.since <= step.time })
    and in_time_order(stretches)
    and every time: Moment {
      shown_at(stretches, time) == due_at(election, steps, region, time)
    }
}

pub fn stretches_by_region(election: Election, steps: [Step]) -> List<List<Stretch>> {
  require every at in 1..steps.size { steps[at - 1].time < steps[at].time }
  claim result.size == election.regions.size
  claim every stretches in result { in_time_order(stretches) }
  claim every region, stretches in result {
    every time: Moment {
      shown_at(stretches, time) == due_at(election, steps, region, time)
    }
  }

  registered = registered_by_region(election)
  electorate = registered.sum()
  var by_region = List.filled(registered.size, List<Stretch>())
  for done, step in steps {
    invariant every region, stretches in by_region {
      follows(stretches, election, steps[..done], region)
    }

    whole = Coverage { voters_in: step.voters_in.sum(), registered: electorate }
    for region, edit stretches in by_region {
      invariant every other in 0..region {
        follows(by_region[other], election, steps[..done + 1], other)
      }

      coverage = Coverage { voters_in: step.voters_in[region], registered: registered[region] }
      found = shortfall(coverage, whole)
      if found != (stretches.last()?.shortfall else :even) {
        stretches.push(Stretch { since: step.time, shortfall: found })
      }
    }
  }

  by_region
}

// A region is shaded exactly while it has a smaller part of the counted stations' voters than of
// all the voters. This goes from the reports to the stretches, and adds up every figure from the
// stations.
pub proof fn shaded_exactly_while_underrepresented(election: Election, region: Size, time: Moment) {
  require region < election.regions.size, replay(election) returns _
  require stretches_by_region(election, replay(election).steps) returns _

  spec entries = entries_at(election, time)
  spec here_in = entries.sum(entry => entry.voters_in(region))
  spec all_in = entries.sum(entry => entry.voters_in(entry.region))
  spec here = voters_of(election, region)
  spec all = all_voters(election)
  spec steps = replay(election).steps
  spec shown = shown_at(stretches_by_region(election, steps)[region], time)
  claim shown == shade(here_in, here, all_in, all)
  claim (shown != :even) == (here_in * all < here * all_in)

  timeline.every_moment_is_a_recount(election, time)
  if step_at(steps, time) is some(step) {
    regions_hold_every_counted_voter(entries, step.voters_in)
    prove step.voters_in.sum() == all_in
    prove step.voters_in[region] == here_in
  } else {
    prove all_in == 0
  }
}

proof fn regions_hold_every_counted_voter(entries: [Entry], totals: [Size]) {
  require every region, total in totals { total == entries.sum(entry => entry.voters_in(region)) }
  claim totals.sum() == entries.sum(entry => if entry.region < totals.size {
    entry.voters_in(entry.region)
  } else {
    0
  })

  if totals.size > 0 {
    regions_hold_every_counted_voter(entries, totals[..totals.size - 1])
  }
}

test "one voter moves a region from one shade to the next" {
  whole = Coverage { voters_in: 500, registered: 1000 }
  shades = [100, 99, 80, 79, 50, 49].map(
    voters_in => shortfall(Coverage { voters_in, registered: 200 }, whole)
  )
  expect shades == [:even, :slight, :slight, :clear, :clear, :severe]
}
