// A finish is one way that the count can end. This module judges calls, bands and standings against
// every finish. None of it is built into the program.
import ./tally { Outcome, Tally, nobody_loses_votes }

// A finish has each candidate's final votes. Each missing voter casts one vote or none.
pub spec fn is_finish(tally: Tally, finish: [Int]) -> Bool {
  finish.size == tally.votes.size
    and (every each, votes in tally.votes { finish[each] >= votes })
    and finish.sum() <= tally.votes.sum() + tally.outstanding
}

pub spec fn wins(finish: [Int], candidate: Int) -> Bool {
  0 <= candidate < finish.size and 2 * finish[candidate] > finish.sum()
}

// The finish in which every missing voter picks `favorite`.
spec fn sweep(tally: Tally, favorite: Int) -> [Int] {
  require 0 <= favorite < tally.votes.size
  claim is_finish(tally, result) and result.sum() == tally.votes.sum() + tally.outstanding
  claim every each, votes in tally.votes {
    result[each] == if each == favorite { votes + tally.outstanding } else { votes }
  }

  tally.votes
    .map(votes => Int(votes))
    .with_item_at(favorite, tally.votes[favorite] + tally.outstanding)
}

// Calls and bands

pub spec fn ends_in(finish: [Int], outcome: Outcome) -> Bool {
  match outcome {
    :win(winner) => wins(finish, winner)
    :runoff => every each in 0..finish.size { not wins(finish, each) }
  }
}

pub proof fn no_finish_overturns_a_call(tally: Tally, finish: [Int]) {
  require is_finish(tally, finish)
  claim if tally.call() is some(outcome) { ends_in(finish, outcome) }
}

pub proof fn what_is_not_called_can_be_overturned(tally: Tally, outcome: Outcome) {
  claim if tally.call() != outcome {
    any favorite in 0..tally.votes.size { not ends_in(sweep(tally, favorite), outcome) }
  }

  match outcome {
    :win(winner) => {
      spec rival = if winner == 0 { 1 } else { 0 }
      prove if tally.call() != outcome { not ends_in(sweep(tally, rival), outcome) }
    }
    :runoff => if tally.votes.find_where(votes => 2 * votes + tally.outstanding > tally.votes.sum())
        is some(hopeful) {
      prove wins(sweep(tally, hopeful), hopeful)
      prove not ends_in(sweep(tally, hopeful), outcome)
    }
  }
}

// Shares are compared by cross-multiplying, so that nothing is rounded.
pub proof fn every_finish_is_in_the_band(tally: Tally, finish: [Int], candidate: Size) {
  require is_finish(tally, finish), candidate < tally.votes.size

  spec band = tally.band(candidate)
  spec votes = finish[candidate]
  spec total = finish.sum()
  claim band.worst * total <= votes * band.total <= band.best * total
}

pub proof fn both_ends_can_be_reached(tally: Tally, candidate: Size, rival: Size) {
  require candidate < tally.votes.size, rival < tally.votes.size, rival != candidate

  spec band = tally.band(candidate)
  claim band.worst == sweep(tally, rival)[candidate]
  claim band.best == sweep(tally, candidate)[candidate]
  claim band.total == sweep(tally, rival).sum()
}

// What through and out mean

pub spec fn gets_through(finish: [Int], places: Int, candidate: Int) -> Bool {
  own = finish.get(candidate) else return false
  wins(finish, candidate)
    or ((every each in 0..finish.size { not wins(finish, each) })
      and finish.without(candidate).count(rival => rival >= own) < places)
}

pub spec fn is_knocked_out(finish: [Int], places: Int, candidate: Int) -> Bool {
  own = finish.get(candidate) else return false
  (any rival in 0..finish.size { rival != candidate and wins(finish, rival) })
    or finish.without(candidate).count(rival => rival > own) >= places
}

pub spec fn is_through(tally: Tally, places: Int, candidate: Int) -> Bool {
  every finish: List<Int> {
    if is_finish(tally, finish) { gets_through(finish, places, candidate) }
  }
}

pub spec fn is_out(tally: Tally, places: Int, candidate: Int) -> Bool {
  every finish: List<Int> {
    if is_finish(tally, finish) { is_knocked_out(finish, places, candidate) }
  }
}

// Whether `more` votes would put a candidate through, whatever the other missing voters do.
pub spec fn is_enough(tally: Tally, places: Int, candidate: Size, more: Int) -> Bool {
  require candidate < tally.votes.size

  every finish: List<Int> {
    if is_finish(tally, finish) and finish[candidate] >= tally.votes[candidate] + more {
      gets_through(finish, places, candidate)
    }
  }
}

// The lemmas that bring through and out down to a few sums

// No finish gives a candidate more, or a rival less, than their own sweep.
pub proof fn when_out(tally: Tally, places: Int, candidate: Size) {
  require candidate < tally.votes.size

  spec best = tally.votes[candidate] + tally.outstanding
  spec total = tally.votes.sum() + tally.outstanding
  spec is_beaten = any rival in 0..tally.votes.size {
    rival != candidate and 2 * tally.votes[rival] > total
  }

  spec is_outrun = tally.votes.count(votes => votes > best) >= places
  claim is_out(tally, places, candidate) == (is_beaten or is_outrun)

  spec swept = sweep(tally, candidate)
  prove is_knocked_out(swept, places, candidate) == (is_beaten or is_outrun)
  prove every finish: List<Int> {
    if is_finish(tally, finish) and (is_beaten or is_outrun) {
      is_knocked_out(finish, places, candidate)
    }
  }
}

pub spec fn gap(own: Int, rival: Int) -> Int { max(own - rival, 0) }

// How many fewer votes it takes to reach `own` from `votes` than from `cutoff`.
spec fn head_start(votes: Int, cutoff: Int, own: Int) -> Int {
  gap(own, cutoff) - gap(own, max(votes, cutoff))
}

// The votes that it takes for `size` candidates to reach `own`, if the last of them has `cutoff`.
// Unlike a sum over the leaders, this doesn't depend on the order of `votes`.
spec fn cost(votes: [Size], own: Int, cutoff: Int, size: Int) -> Int {
  size * gap(own, cutoff) - votes.sum(each => head_start(each, cutoff, own))
}

proof fn no_finish_is_cheaper(votes: [Size], finish: [Int], own: Int, cutoff: Int) {
  require finish.size == votes.size, every each, so_far in votes { finish[each] >= so_far }
  claim finish.sum() - votes.sum() >= cost(votes, own, cutoff, finish.count(each => each >= own))

  if votes.size > 0 {
    no_finish_is_cheaper(votes[..votes.size - 1], finish[..votes.size - 1], own, cutoff)
  }
}

// The finish in which those above `cutoff`, and `ties` of those who have just that, reach `own`.
spec fn catch_up(votes: [Size], own: Size, cutoff: Int, ties: Int) -> [Int] {
  claim result.size == votes.size
  claim every each, so_far in votes { so_far <= result[each] <= max(so_far, own) }

  last = votes.last() else return []
  is_tie = last == cutoff and ties > 0
  catch_up(votes[..votes.size - 1], own, cutoff, if is_tie { ties - 1 } else { ties })
    + [if is_tie or last > cutoff { max(last, own) } else { last }]
}

proof fn catching_up_costs_no_more(votes: [Size], own: Size, cutoff: Int, ties: Int) {
  require 0 <= ties <= votes.count(each => each == cutoff)

  spec finish = catch_up(votes, own, cutoff, ties)
  spec size = votes.count(each => each > cutoff) + ties
  claim finish.count(each => each >= own) >= size
  claim finish.sum() - votes.sum() == cost(votes, own, cutoff, size)

  if votes.last() is some(last) {
    catching_up_costs_no_more(
      votes[..votes.size - 1],
      own,
      cutoff,
      if last == cutoff and ties > 0 { ties - 1 } else { ties },
    )
  }
}

pub spec fn is_ranking(ranked: [Size], votes: [Size]) -> Bool {
  ranked.size == votes.size and is_permutation(ranked, votes) and every high in 0..ranked.size {
    every low in 0..high { ranked[low] <= ranked[high] }
  }
}

pub proof fn count_by_rank(ranked: [Size], votes: [Size], size: Int, level: Int) {
  require is_ranking(ranked, votes), 1 <= size <= ranked.size
  claim (votes.count(each => each > level) >= size) == (ranked[ranked.size - size] > level)

  prove votes.count(each => each > level) == ranked.count(each => each > level)

  spec at = ranked.size - size
  if ranked[at] > level {
    prove ranked[at..].count(each => each > level) == size
  } else {
    prove ranked == ranked[..at + 1] + ranked[at + 1..]
  }
}

proof fn cost_by_rank(ranked: [Size], votes: [Size], own: Int, size: Int) {
  require is_ranking(ranked, votes), 1 <= size <= ranked.size

  spec at = ranked.size - size
  spec cutoff = ranked[at]
  claim cost(votes, own, cutoff, size) == ranked[at..].sum(each => gap(own, each))

  cost_of_all(ranked[at..], own, cutoff)
}

proof fn cost_of_all(leaders: [Size], own: Int, cutoff: Int) {
  require every each in leaders { each >= cutoff }
  claim cost(leaders, own, cutoff, leaders.size) == leaders.sum(each => gap(own, each))

  if leaders.size > 0 { cost_of_all(leaders[..leaders.size - 1], own, cutoff) }
}

pub spec fn rival_can_win(tally: Tally, candidate: Int) -> Bool {
  any rival in 0..tally.votes.size {
    rival != candidate and 2 * tally.votes[rival] + tally.outstanding > tally.votes.sum()
  }
}

// Whether the missing voters can close the gaps of the leading rivals, as in `Field.can_be_caught`.
pub spec fn can_catch(ranked: [Size], outstanding: Int, places: Int, own: Int) -> Bool {
  0 <= places < ranked.size
    and ranked[ranked.size - places - 1..].sum(each => gap(own, each)) <= outstanding
}

proof fn no_finish_upsets(
  tally: Tally,
  ranked: [Size],
  places: Int,
  candidate: Size,
  finish: [Int],
) {
  require candidate < tally.votes.size,
    places >= 1,
    is_ranking(ranked, tally.votes),
    is_finish(tally, finish)
  require not rival_can_win(tally, candidate)
  require not can_catch(ranked, tally.outstanding, places, tally.votes[candidate])
  claim gets_through(finish, places, candidate)

  spec own = tally.votes[candidate]
  nobody_loses_votes(tally.votes, finish)
  if places < ranked.size {
    spec cutoff = ranked[ranked.size - places - 1]
    cost_by_rank(ranked, tally.votes, own, places + 1)
    no_finish_is_cheaper(tally.votes, finish, own, cutoff)
  }
}

proof fn a_rival_denies_a_win(rivals: [Int], own: Int) {
  require every each in rivals { each >= 0 }
  claim rivals.sum() >= 0
  claim if rivals.count(each => each >= own) > 0 { rivals.sum() >= own }

  if rivals.size > 0 { a_rival_denies_a_win(rivals[..rivals.size - 1], own) }
}

proof fn catching_up_upsets(tally: Tally, ranked: [Size], places: Int, candidate: Size) {
  require candidate < tally.votes.size, places >= 1, is_ranking(ranked, tally.votes)
  require can_catch(ranked, tally.outstanding, places, tally.votes[candidate])
  claim not is_through(tally, places, candidate)

  spec own = tally.votes[candidate]
  spec cutoff = ranked[ranked.size - places - 1]
  spec ties = places + 1 - tally.votes.count(each => each > cutoff)
  spec finish = catch_up(tally.votes, own, cutoff, ties)
  count_by_rank(ranked, tally.votes, places + 1, cutoff)
  count_by_rank(ranked, tally.votes, places + 1, cutoff - 1)
  cost_by_rank(ranked, tally.votes, own, places + 1)
  catching_up_costs_no_more(tally.votes, own, cutoff, ties)
  prove finish.without(candidate).count(each => each >= own) >= places
  a_rival_denies_a_win(finish.without(candidate), own)
  prove not gets_through(finish, places, candidate)
}

// A rival's sweep and `catch_up` are the two finishes that can stop a candidate, if any can.
pub proof fn when_through(tally: Tally, ranked: [Size], places: Int, candidate: Size) {
  require candidate < tally.votes.size, places >= 1, is_ranking(ranked, tally.votes)

  spec can_be_caught = can_catch(ranked, tally.outstanding, places, tally.votes[candidate])
  claim is_through(tally, places, candidate)
    == not (rival_can_win(tally, candidate) or can_be_caught)

  if can_be_caught {
    catching_up_upsets(tally, ranked, places, candidate)
  } else if rival_can_win(tally, candidate) {
    prove any rival in 0..tally.votes.size {
      not gets_through(sweep(tally, rival), places, candidate)
    }
  } else {
    prove every finish: List<Int> {
      if is_finish(tally, finish) { gets_through(finish, places, candidate) }
    } by {
      if is_finish(tally, finish) { no_finish_upsets(tally, ranked, places, candidate, finish) }
    }
  }
}

pub proof fn nobody_is_through_and_out(tally: Tally, places: Int, candidate: Size) {
  require candidate < tally.votes.size, places >= 1
  claim not (is_through(tally, places, candidate) and is_out(tally, places, candidate))

  // There's always a finish, and none can go both ways.
  spec finish = sweep(tally, candidate)
  prove not (gets_through(finish, places, candidate) and is_knocked_out(finish, places, candidate))
}

pub proof fn best_rival_by_rank(ranked: [Size], votes: [Size], candidate: Size) {
  require is_ranking(ranked, votes), votes.size >= 2, candidate < votes.size

  spec most = ranked[ranked.size - 1]
  spec best = if votes[candidate] == most { ranked[ranked.size - 2] } else { most }
  claim every rival, each in votes { rival == candidate or each <= best }
  claim any rival in 0..votes.size { rival != candidate and votes[rival] >= best }
}

pub proof fn no_votes_settle_nothing(tally: Tally, places: Int, candidate: Size) {
  require candidate < tally.votes.size, places >= 1
  require tally.outstanding > 0, every votes in tally.votes { votes == 0 }
  claim not is_through(tally, places, candidate) and not is_out(tally, places, candidate)

  spec rival = if candidate == 0 { 1 } else { 0 }
  prove wins(sweep(tally, rival), rival)
}
