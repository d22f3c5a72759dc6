// The race for the runoff's places: when each candidate's standing changed, and what they need now.
import ./standing { Places, Standing, standings, votes_needed }
import ./timeline { Step, Timeline }

// A change in one candidate's standing.
pub data Turn { time: Moment, before: Standing, after: Standing }

// A candidate is in doubt until their first turn. `needs` is none if no number of votes is enough.
pub data Runner { turns: List<Turn>, needs: Size? }

// The runners are in the order of `Election.candidates`.
pub data Race { places: Places, runners: List<Runner> }

pub fn Race.new(timeline: Timeline, places: Places) -> Race {
  tally = timeline.count.tally()
  turns = turns_by_candidate(timeline.steps, tally.votes.size, places)
  runners = List.filled_by(turns.size, candidate => Runner {
    turns: turns[candidate],
    needs: votes_needed(tally, places, candidate),
  })

  Race { places, runners }
}

pub fn Runner.standing(self) -> Standing { @turns.last()?.after else :in_doubt }

fn turns_by_candidate(steps: [Step], candidates: Size, places: Places) -> List<List<Turn>> {
  var by_candidate = List.filled(candidates, List<Turn>())
  for step in steps {
    found = standings(step.tally, places)
    for candidate, edit turns in by_candidate {
      before = turns.last()?.after else :in_doubt
      after = found[candidate]
      if after != before { turns.push(Turn { time: step.time, before, after }) }
    }
  }

  by_candidate
}
