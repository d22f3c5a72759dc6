// Who is certain to win or reach the runoff, and who is certain not to. It's all decided in whole
// votes, and a tie is never broken.
import ./finishes { can_catch, gap, is_enough, is_out, is_ranking, is_through }
import ./tally { Tally }

// The number of places in the runoff.
pub type Places = Int where it >= 2, "has to be 2 or more"

pub type Standing = in_doubt | through | out

pub spec fn is_right(standing: Standing, tally: Tally, places: Int, candidate: Int) -> Bool {
  (standing == :through) == is_through(tally, places, candidate)
    and (standing == :out) == is_out(tally, places, candidate)
}

// Returns each candidate's standing, in the order of `tally.votes`.
pub fn standings(tally: Tally, places: Places) -> List<Standing> {
  claim result.size == tally.votes.size
  claim every candidate, standing in result { is_right(standing, tally, places, candidate) }

  field = Field(tally, places)
  List.filled_by(tally.votes.size, candidate => field.standing(candidate))
}

// Returns the fewest missing voters whose votes would put a candidate through, whatever the rest
// do, or none if all of them wouldn't be enough.
pub fn votes_needed(tally: Tally, places: Places, candidate: Size) -> Size? {
  require candidate < tally.votes.size
  claim if result is some(fewest) { fewest <= tally.outstanding }
  claim every more in 0..=tally.outstanding {
    is_enough(tally, places, candidate, more) == (result is some(fewest) and fewest <= more)
  }

  if not is_through_with(tally, places, candidate, tally.outstanding) { return none }
  var low: Size = 0, enough = tally.outstanding
  while low < enough {
    // More votes never hurt, so the fewest that will do is at most `enough`.
    invariant low <= enough <= tally.outstanding and is_enough(tally, places, candidate, enough)

    // And it's at least `low`.
    invariant low == 0 or not is_enough(tally, places, candidate, low - 1)

    middle = (low + enough) / 2
    if is_through_with(tally, places, candidate, middle) {
      enough = middle
    } else {
      low = middle + 1
    }
  }

  enough
}

// Whether a candidate would be through if `more` of the missing voters had voted for them.
fn is_through_with(tally: Tally, places: Places, candidate: Size, more: Size) -> Bool {
  require candidate < tally.votes.size
  claim result == is_enough(tally, places, candidate, more)

  var after = copy tally
  after.votes[candidate] += more
  after.outstanding -= more
  Field(after, places).standing(candidate) == :through
}

// A tally that's sorted once for all the candidates. `ranked` has the votes from fewest to most,
// and `total` is the number of votes if every missing voter turns out.
type Field { tally: read Tally, ranked: List<Size>, total: Int, places: Places }
  claim is_ranking(@ranked, @tally.votes)
  claim @total == @tally.votes.sum() + @tally.outstanding

fn Field.new(tally: Tally, places: Places) -> Field {
  Field { tally, ranked: tally.votes.sorted(), total: tally.counted() + tally.outstanding, places }
}

fn Field.standing(self, candidate: Size) -> Standing {
  require candidate < @tally.votes.size
  claim is_right(result, @tally, @places, candidate)

  own = @tally.votes[candidate]
  most = @ranked[@ranked.size - 1]
  best_rival = if own == most { @ranked[@ranked.size - 2] } else { most }
  proof finishes.best_rival_by_rank(@ranked, @tally.votes, candidate)
  proof finishes.when_out(@tally, @places, candidate)
  proof finishes.when_through(@tally, @ranked, @places, candidate)
  proof finishes.nobody_is_through_and_out(@tally, @places, candidate)

  if 2 * best_rival > @total or @is_outrun(own) { return :out }
  if 2 * (best_rival + @tally.outstanding) > @total or @can_be_caught(own) {
    :in_doubt
  } else {
    :through
  }
}

// Whether enough rivals to fill the places stay ahead, even if no missing voter picks them.
fn Field.is_outrun(self, own: Size) -> Bool {
  claim result == (@tally.votes.count(votes => votes > own + @tally.outstanding) >= @places)

  proof if @places <= @ranked.size {
    finishes.count_by_rank(@ranked, @tally.votes, @places, own + @tally.outstanding)
  }

  @places <= @ranked.size and @ranked[@ranked.size - @places] > own + @tally.outstanding
}

// Whether enough rivals to fill the places can all draw level, sharing the missing voters.
fn Field.can_be_caught(self, own: Size) -> Bool {
  claim result == can_catch(@ranked, @tally.outstanding, @places, own)

  if @places >= @ranked.size { return false }

  // The leading rivals need the fewest. If the candidate is among the leaders, their own gap is
  // zero, and if they aren't, every gap is. So one more than `places` covers both cases.
  var spare: Int = @tally.outstanding
  leaders = @ranked.last_items(@places + 1)
  for done, votes in leaders {
    invariant 0 <= spare
      and spare == @tally.outstanding - leaders[..done].sum(each => gap(own, each))

    spare -= max(own - votes, 0)
    if spare < 0 { return false }
  }

  true
}
