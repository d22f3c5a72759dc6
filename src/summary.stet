// A few lines for the terminal: the calls, where each candidate stands, and whom to phone back.
import printf
import ./election { Election }
import ./race { Race }
import ./timeline { Change, Timeline }
import ./words

// `ignored` is how many repeats were left out of `election`.
pub fn summary(election: Election, timeline: Timeline, race: Race?, ignored: Size) -> Text {
  changes = timeline.changes()
  tally = timeline.count.tally()
  var lines = story(election, changes, race)
  lines.push(words.headline(election, changes))
  if race is some(known) and words.lineup(election, tally, known) is some(line) { lines.push(line) }

  for candidate, name in election.candidates {
    var prospects = words.closing(timeline.count) else words.range(tally.band(candidate))
    if race is some(known) {
      prospects += ", {words.standing(election, tally, known.runners[candidate])}"
    }

    lines.push("  {name}: {words.share(tally, candidate)}, {prospects}")
  }

  for station, entry in timeline.count.entries {
    if entry.ballots is some(ballots) and ballots.exceed(entry.registered) {
      voters = entry.registered.with_noun("voter")
      lines.push(
        "{election.stations[station].name} stays outstanding: more votes than its {voters}"
      )
    }
  }

  if ignored > 0 { lines.push("{ignored.with_noun("repeated report")} ignored") }

  lines.map(line => printf.replace_control_chars(line)).join("\n")
}

// A line for each change of call or of standing.
fn story(election: Election, changes: [Change], race: Race?) -> List<Text> {
  var events = changes.map(change => (change.time, words.change(election, change)))
  if race is some(known) {
    for candidate, runner in known.runners {
      for turn in runner.turns {
        events.push((turn.time, words.turn(election, candidate, turn)))
      }
    }
  }

  // The sort is stable, so at any one time the call comes first, and then each candidate in order.
  events.sort_by(event => event.0)
  events.map(((time, news)) => "{words.when(election, time)} {news}")
}
