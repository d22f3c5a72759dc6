// The race for the runoff's places: when each candidate's standing changed, and what they need now.
import ./count { Count }
import ./finishes
import ./election { Election }
import ./standing { Places, Standing, is_right, standings, votes_needed }
import ./timeline { Step, Timeline, has_one_at, replay, step_at }

// A change in one candidate's standing.
pub data Turn { time: Moment, before: Standing, after: Standing }

// A candidate is in doubt until their first turn. `needs` is none if no number of votes is enough.
pub data Runner { turns: List<Turn>, needs: Size? }

// The runners are in the order of `Election.candidates`.
pub data Race { places: Places, runners: List<Runner> }

pub fn Race.new(timeline: Timeline, places: Places) -> Race {
  require every at in 1..timeline.steps.size {
    timeline.steps[at - 1].time < timeline.steps[at].time
  }

  require every step in timeline.steps { step.tally.votes.size == timeline.count.votes.size }
  claim result.places == places and result.runners.size == timeline.count.votes.size
  claim every candidate, runner in result.runners {
    follows(runner.turns, timeline.steps, places, candidate)
  }

  claim every candidate, runner in result.runners {
    runner.needs == votes_needed(timeline.count.tally(), places, candidate)
  }

  tally = timeline.count.tally()
  turns = turns_by_candidate(timeline.steps, tally.votes.size, places)
  runners = List.filled_by(turns.size, candidate => Runner {
    turns: turns[candidate],
    needs: votes_needed(tally, places, candidate),
  })

  Race { places, runners }
}

pub fn Runner.standing(self) -> Standing { @turns.last()?.after else :in_doubt }

// The standing that the turns give for any moment.
spec fn shown_at(turns: [Turn], time: Moment) -> Standing {
  last = turns.last() else return :in_doubt
  if last.time <= time { last.after } else { shown_at(turns[..turns.size - 1], time) }
}

// Whether the turns are in time order, and each is a change from the one before.
spec fn is_chain(turns: [Turn]) -> Bool {
  every at, turn in turns {
    turn.before != turn.after
      and if at == 0 {
        turn.before == :in_doubt
      } else {
        turn.before == turns[at - 1].after and turns[at - 1].time < turn.time
      }
  }
}

// A turn away from through or out has to match the standings at two neighboring steps.
spec fn is_at_a_step(turn: Turn, steps: [Step], places: Int, candidate: Int) -> Bool {
  turn.before == :in_doubt or any at in 1..steps.size {
    steps[at].time == turn.time
      and is_right(turn.before, steps[at - 1].tally, places, candidate)
      and is_right(turn.after, steps[at].tally, places, candidate)
  }
}

// Whether the turns give a candidate's right standing at every moment of these steps.
spec fn follows(turns: [Turn], steps: [Step], places: Int, candidate: Int) -> Bool {
  is_chain(turns)
    and (if turns.last() is some(last) { steps.last() is some(step) and last.time <= step.time })
    and (if steps.last() is some(step) {
      is_right(turns.last()?.after else :in_doubt, step.tally, places, candidate)
    })
    and (every turn in turns { is_at_a_step(turn, steps, places, candidate) })
    and every time: Moment {
      match step_at(steps, time) {
        some(step) => is_right(shown_at(turns, time), step.tally, places, candidate)
        none => shown_at(turns, time) == :in_doubt
      }
    }
}

fn turns_by_candidate(steps: [Step], candidates: Size, places: Places) -> List<List<Turn>> {
  require every at in 1..steps.size { steps[at - 1].time < steps[at].time }
  require every step in steps { step.tally.votes.size == candidates }
  claim result.size == candidates
  claim every candidate, turns in result { follows(turns, steps, places, candidate) }

  var by_candidate = List.filled(candidates, List<Turn>())
  for done, step in steps {
    invariant every candidate, turns in by_candidate {
      follows(turns, steps[..done], places, candidate)
    }

    found = standings(step.tally, places)
    for candidate, edit turns in by_candidate {
      invariant every other in 0..candidate {
        follows(by_candidate[other], steps[..done + 1], places, other)
      }

      before = turns.last()?.after else :in_doubt
      after = found[candidate]
      if after != before { turns.push(Turn { time: step.time, before, after }) }
    }
  }

  by_candidate
}

// Before the first report, any rival could still win.
pub proof fn everyone_starts_in_doubt(election: Election, places: Places, candidate: Size) {
  require any station in election.stations { station.registered > 0 }
  require Count(election) returns _, candidate < election.candidates.size

  spec start = Count(election).tally()
  claim is_right(:in_doubt, start, places, candidate)

  finishes.no_votes_settle_nothing(start, places, candidate)
}

// Progress only rules finishes out, so what held in all of them still does.
pub proof fn only_a_correction_takes_a_standing_back(
  election: Election,
  places: Places,
  candidate: Size,
  turn: Turn,
) {
  spec timeline = replay(election)
  spec runners = Race(timeline, places).runners

  require candidate < runners.size, runners[candidate].turns.has(turn), turn.before != :in_doubt

  claim has_one_at(election.corrections(), turn.time)

  spec steps = timeline.steps
  prove turn.before != turn.after and is_at_a_step(turn, steps, places, candidate)
  prove any at in 1..steps.size {
    steps[at].time == turn.time and not steps[at].tally.is_progress_from(steps[at - 1].tally)
  }
}
