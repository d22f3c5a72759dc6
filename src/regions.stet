// Which regions are underrepresented so far. This goes by registered voters, since the turnout at
// a missing station isn't known.
import ./election { Election }

// The registered voters in an area, and how many of them are at its counted stations.
pub data Coverage { voters_in: Size, registered: Size }

// How far a region's part of the count falls short of its part of the electorate.
pub type Shortfall = even | slight | clear | severe

pub fn registered_by_region(election: Election) -> List<Size> {
  claim result.size == election.regions.size
  claim every region, total in result {
    total == election.stations.sum(each => if each.region == region { each.registered } else { 0 })
  }

  var totals = List.filled(election.regions.size, Size(0))
  for station in election.stations { totals[station.region] += station.registered }
  totals
}

pub fn shortfall(region: Coverage, whole: Coverage) -> Shortfall {
  // This is region.voters_in / whole.voters_in < region.registered / whole.registered, unrounded.
  claim (result != :even)
    == (region.voters_in * whole.registered < region.registered * whole.voters_in)

  // Nobody is sent to chase a region that has finished, and a silent one is never missed.
  claim if region.voters_in == region.registered and whole.voters_in <= whole.registered {
    result == :even
  }

  claim if region.voters_in == 0 and region.registered > 0 and whole.voters_in > 0 {
    result == :severe
  }

  actual = i128(region.voters_in) * whole.registered
  due = i128(region.registered) * whole.voters_in
  if actual >= due { return :even }
  if 5 * actual >= 4 * due { return :slight }
  if 2 * actual >= due { :clear } else { :severe }
}

test "one voter moves a region from one shade to the next" {
  whole = Coverage { voters_in: 500, registered: 1000 }
  shades = [100, 99, 80, 79, 50, 49].map(
    voters_in => shortfall(Coverage { voters_in, registered: 200 }, whole)
  )
  expect shades == [:even, :slight, :slight, :clear, :clear, :severe]
}
