// A few lines for the terminal: the calls, where each candidate stands, and whom to phone back.
import printf
import ./election { Election }
import ./timeline { Timeline }
import ./words

pub fn summary(election: Election, timeline: Timeline) -> Text {
  changes = timeline.changes()
  var lines =
    changes.map(change => "{words.when(election, change.time)} {words.change(election, change)}")
  lines.push(words.headline(election, changes))

  tally = timeline.count.tally()
  for candidate, name in election.candidates {
    prospects = words.closing(timeline.count) else words.range(tally.band(candidate))
    lines.push("  {name}: {words.share(tally, candidate)}, {prospects}")
  }

  for station, entry in timeline.count.entries {
    if entry.ballots is some(ballots) and ballots.exceed(entry.registered) {
      voters = entry.registered.with_noun("voter")
      lines.push(
        "{election.stations[station].name} stays outstanding: more votes than its {voters}"
      )
    }
  }

  lines.map(line => printf.replace_control_chars(line)).join("\n")
}
