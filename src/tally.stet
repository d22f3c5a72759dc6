// What the votes counted so far make certain, and what they leave possible. It's all decided in
// whole votes.

// The valid votes for each candidate, and the registered voters at the stations still missing.
pub data Tally { votes: List<Size>, outstanding: Size } where votes.size >= 2

// How the election ends. A candidate is a position in `Tally.votes`.
pub type Outcome = win(Size) | runoff

// A candidate's worst and best finish, each as a number of votes out of `total`.
pub data Band { worst: Int, best: Int, total: Int }

pub fn Tally.counted(self) -> Int { @votes.sum() }

pub fn Tally.leader(self) -> Size {
  @votes.find_max_by(votes => votes) else panic("there are at least two candidates")
}

// Both ends need every missing voter to turn out: all for rivals, or all for this candidate.
pub fn Tally.band(self, candidate: Size) -> Band {
  require candidate < @votes.size

  votes = @votes[candidate]
  Band { worst: votes, best: votes + @outstanding, total: @counted() + @outstanding }
}

// Returns the outcome that's certain, or none while the missing voters can still change it.
pub fn Tally.call(self) -> Outcome? {
  claim result == @certain_outcome()

  // All the bands are equally wide, so the leader's decides.
  leader = @leader()
  band = @band(leader)
  if 2 * band.worst > band.total { return :win(leader) }
  if 2 * band.best <= band.total { return :runoff }
  none
}

pub spec fn Tally.certain_outcome(self) -> Outcome? {
  total = @votes.sum() + @outstanding
  if @votes.find_where(votes => 2 * votes > total) is some(winner) { return :win(winner) }
  if @votes.all(votes => 2 * (votes + @outstanding) <= total) { :runoff } else { none }
}

// The claims below judge calls and bands against every way that the count can finish. `late` has
// the votes that each candidate gets from the missing stations, where anyone may also stay at home.
pub spec fn Tally.can_finish_with(self, late: [Size]) -> Bool {
  late.size == @votes.size and late.sum() <= @outstanding
}

pub spec fn Tally.has_majority(self, late: [Size], candidate: Size) -> Bool {
  candidate < @votes.size
    and candidate < late.size
    and 2 * (@votes[candidate] + late[candidate]) > @votes.sum() + late.sum()
}

pub spec fn Tally.ends_in(self, late: [Size], outcome: Outcome) -> Bool {
  match outcome {
    :win(winner) => @has_majority(late, winner)
    :runoff => every each in 0..@votes.size { not @has_majority(late, each) }
  }
}

// The finish in which every missing voter picks `favorite`.
pub spec fn Tally.sweep(self, favorite: Size) -> [Size] {
  require favorite < @votes.size
  claim result.size == @votes.size and result.sum() == @outstanding
  claim every each, votes in result {
    votes == if each == favorite { @outstanding } else { 0 }
  }

  List.filled(favorite, Size(0)) + [@outstanding] + List.filled(@votes.size - favorite - 1, Size(0))
}

pub proof fn no_finish_overturns_a_call(tally: Tally, late: [Size]) {
  require tally.can_finish_with(late)
  claim if tally.call() is some(outcome) { tally.ends_in(late, outcome) }
}

pub proof fn what_is_not_called_can_be_overturned(tally: Tally, outcome: Outcome) {
  claim if tally.call() != outcome {
    any favorite in 0..tally.votes.size { not tally.ends_in(tally.sweep(favorite), outcome) }
  }

  match outcome {
    :win(winner) => {
      spec rival = if winner == 0 { 1 } else { 0 }
      prove if tally.call() != outcome { not tally.ends_in(tally.sweep(rival), outcome) }
    }
    :runoff => if tally.votes.find_where(votes => 2 * votes + tally.outstanding > tally.votes.sum())
        is some(hopeful) {
      prove tally.has_majority(tally.sweep(hopeful), hopeful)
      prove not tally.ends_in(tally.sweep(hopeful), outcome)
    }
  }
}

// Shares are compared by cross-multiplying, so that nothing is rounded.
pub proof fn every_finish_is_in_the_band(tally: Tally, late: [Size], candidate: Size) {
  require tally.can_finish_with(late), candidate < tally.votes.size

  spec band = tally.band(candidate)
  spec votes = tally.votes[candidate] + late[candidate]
  spec total = tally.votes.sum() + late.sum()
  claim band.worst * total <= votes * band.total <= band.best * total
}

pub proof fn both_ends_can_be_reached(tally: Tally, candidate: Size, rival: Size) {
  require candidate < tally.votes.size, rival < tally.votes.size, rival != candidate

  spec band = tally.band(candidate)
  claim band.worst == tally.votes[candidate] + tally.sweep(rival)[candidate]
  claim band.best == tally.votes[candidate] + tally.sweep(candidate)[candidate]
  claim band.total == tally.votes.sum() + tally.sweep(rival).sum()
}

// Whether no vote has been taken back, and each new one came from a voter who was outstanding.
pub spec fn Tally.is_progress_from(self, before: Tally) -> Bool {
  @votes.size == before.votes.size
    and (every each, votes in @votes { votes >= before.votes[each] })
    and @votes.sum() + @outstanding <= before.votes.sum() + before.outstanding
}

pub proof fn progress_only_narrows(before: Tally, after: Tally, candidate: Size) {
  require after.is_progress_from(before), candidate < before.votes.size

  spec wide = before.band(candidate)
  spec narrow = after.band(candidate)
  claim wide.worst * narrow.total <= narrow.worst * wide.total
  claim narrow.best * wide.total <= wide.best * narrow.total

  // The best share falls because the rivals' worst share rises.
  more_of_less(wide.total - wide.best, wide.total, narrow.total - narrow.best, narrow.total)
}

proof fn more_of_less(part: Int, whole: Int, larger_part: Int, smaller_whole: Int) {
  require 0 <= part <= larger_part, 0 <= smaller_whole <= whole
  claim part * smaller_whole <= larger_part * whole
}

pub proof fn progress_keeps_a_call(before: Tally, after: Tally) {
  require after.is_progress_from(before)
  claim if before.call() is not none { after.call() == before.call() }
  claim if before.certain_outcome() is not none {
    after.certain_outcome() == before.certain_outcome()
  }

  rivals_keep_their_votes(before.votes, after.votes)
}

proof fn rivals_keep_their_votes(before: [Size], after: [Size]) {
  require before.size == after.size, every each, votes in after { votes >= before[each] }
  claim after.sum() >= before.sum()
  claim every each, votes in after { after.sum() - votes >= before.sum() - before[each] }

  if before.size > 0 {
    rivals_keep_their_votes(before[..before.size - 1], after[..after.size - 1])
  }
}
