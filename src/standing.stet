// Who is certain to win or reach the runoff, and who is certain not to. It's all decided in whole
// votes, and a tie is never broken.
import ./tally { Tally }

// The number of places in the runoff.
pub type Places = Int where it >= 2, "has to be 2 or more"

pub type Standing = in_doubt | through | out

// Returns each candidate's standing, in the order of `tally.votes`.
pub fn standings(tally: Tally, places: Places) -> List<Standing> {
  field = Field(tally, places)
  tally.votes.map(votes => field.standing(votes))
}

// Returns the fewest missing voters whose votes would put a candidate through, whatever the rest
// do, or none if all of them wouldn't be enough.
pub fn votes_needed(tally: Tally, places: Places, candidate: Size) -> Size? {
  require candidate < tally.votes.size

  if not is_through_with(tally, places, candidate, tally.outstanding) { return none }
  var low: Size = 0, enough = tally.outstanding
  while low < enough {
    middle = (low + enough) / 2
    if is_through_with(tally, places, candidate, middle) {
      enough = middle
    } else {
      low = middle + 1
    }
  }

  enough
}

// Whether a candidate would be through if `more` of the missing voters had voted for them.
fn is_through_with(tally: Tally, places: Places, candidate: Size, more: Size) -> Bool {
  var after = copy tally
  after.votes[candidate] += more
  after.outstanding -= more
  Field(after, places).standing(after.votes[candidate]) == :through
}

// A tally that's sorted once for all the candidates. `ranked` has the votes from fewest to most,
// and `total` is the number of votes if every missing voter turns out.
type Field { ranked: List<Size>, outstanding: Size, total: Int, places: Places }

fn Field.new(tally: Tally, places: Places) -> Field {
  Field {
    ranked: tally.votes.sorted(),
    outstanding: tally.outstanding,
    total: tally.counted() + tally.outstanding,
    places,
  }
}

// The standing of a candidate who has `own` votes.
fn Field.standing(self, own: Size) -> Standing {
  most = @ranked[@ranked.size - 1]
  best_rival = if own == most { @ranked[@ranked.size - 2] } else { most }
  if 2 * best_rival > @total or @is_outrun(own) { return :out }
  if 2 * (best_rival + @outstanding) > @total or @can_be_caught(own) { :in_doubt } else { :through }
}

// Whether enough rivals to fill the places stay ahead, even if no missing voter picks them.
fn Field.is_outrun(self, own: Size) -> Bool {
  @places < @ranked.size and @ranked[@ranked.size - @places] > own + @outstanding
}

// Whether enough rivals to fill the places can all draw level, sharing the missing voters.
fn Field.can_be_caught(self, own: Size) -> Bool {
  if @places >= @ranked.size { return false }

  // The leading rivals need the fewest. If the candidate is among the leaders, their own gap is
  // zero, and if they aren't, every gap is. So one more than `places` covers both cases.
  var spare: Int = @outstanding
  for votes in @ranked.last_items(@places + 1) {
    spare -= max(own - votes, 0)
    if spare < 0 { return false }
  }

  true
}
