// What the votes counted so far make certain, and what they leave possible. It's all decided in
// whole votes. finishes.stet proves the calls and the bands against every way that the count can
// end.

// The valid votes for each candidate, and the registered voters at the stations still missing.
pub data Tally { votes: List<Size>, outstanding: Size } where votes.size >= 2

// How the election ends. A candidate is a position in `Tally.votes`.
pub type Outcome = win(Size) | runoff

// A candidate's worst and best finish, each as a number of votes out of `total`.
pub data Band { worst: Int, best: Int, total: Int }

pub fn Tally.counted(self) -> Int { @votes.sum() }

pub fn Tally.leader(self) -> Size {
  @votes.find_max_by(votes => votes) else panic("there are at least two candidates")
}

// Both ends need every missing voter to turn out: all for rivals, or all for this candidate.
pub fn Tally.band(self, candidate: Size) -> Band {
  require candidate < @votes.size

  votes = @votes[candidate]
  Band { worst: votes, best: votes + @outstanding, total: @counted() + @outstanding }
}

// Returns the outcome that's certain, or none while the missing voters can still change it.
pub fn Tally.call(self) -> Outcome? {
  claim result == @certain_outcome()

  // All the bands are equally wide, so the leader's decides.
  leader = @leader()
  band = @band(leader)
  if 2 * band.worst > band.total { return :win(leader) }
  if 2 * band.best <= band.total { return :runoff }
  none
}

pub spec fn Tally.certain_outcome(self) -> Outcome? {
  total = @votes.sum() + @outstanding
  if @votes.find_where(votes => 2 * votes > total) is some(winner) { return :win(winner) }
  if @votes.all(votes => 2 * (votes + @outstanding) <= total) { :runoff } else { none }
}

// Whether no vote has been taken back, and each new one came from a voter who was outstanding.
pub spec fn Tally.is_progress_from(self, before: Tally) -> Bool {
  @votes.size == before.votes.size
    and (every each, votes in @votes { votes >= before.votes[each] })
    and @votes.sum() + @outstanding <= before.votes.sum() + before.outstanding
}

pub proof fn progress_only_narrows(before: Tally, after: Tally, candidate: Size) {
  require after.is_progress_from(before), candidate < before.votes.size

  spec wide = before.band(candidate)
  spec narrow = after.band(candidate)
  claim wide.worst * narrow.total <= narrow.worst * wide.total
  claim narrow.best * wide.total <= wide.best * narrow.total

  // The best share falls because the rivals' worst share rises.
  more_of_less(wide.total - wide.best, wide.total, narrow.total - narrow.best, narrow.total)
}

proof fn more_of_less(part: Int, whole: Int, larger_part: Int, smaller_whole: Int) {
  require 0 <= part <= larger_part, 0 <= smaller_whole <= whole
  claim part * smaller_whole <= larger_part * whole
}

pub proof fn progress_keeps_a_call(before: Tally, after: Tally) {
  require after.is_progress_from(before)
  claim if before.call() is not none { after.call() == before.call() }

  // The claim above only holds where `call` returns, and its sums could overflow. This one always
  // holds, and `timeline.only_a_correction_withdraws_a_call` needs it.
  claim if before.certain_outcome() is not none {
    after.certain_outcome() == before.certain_outcome()
  }

  nobody_loses_votes(before.votes, after.votes)
}

// So no candidate gains more than all of them do together.
pub proof fn nobody_loses_votes(before: [Size], after: [Int]) {
  require after.size == before.size, every each, votes in before { after[each] >= votes }
  claim after.sum() >= before.sum()
  claim every each, votes in before { after[each] - votes <= after.sum() - before.sum() }

  if before.size > 0 {
    nobody_loses_votes(before[..before.size - 1], after[..before.size - 1])
  }
}
