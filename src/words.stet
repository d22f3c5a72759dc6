// How results, shares and times are put into words, in the chart and in the summary alike.
import time
import ./count { Count }
import ./election { Election }
import ./race { Race, Runner, Turn }
import ./standing { Standing }
import ./tally { Band, Outcome, Tally }
import ./timeline { Change }

pub fn percent(part: Int, whole: Int, rounding: Round = :half_up) -> Text {
  if whole == 0 { return "–" }
  tenths = part.mul_div(1000, whole, rounding) else panic("a part is at most the whole")
  "{tenths / 10}.{tenths % 10}%"
}

pub fn share(tally: Tally, candidate: Size) -> Text {
  percent(tally.votes[candidate], tally.counted())
}

// The ends are rounded outward, so that the words never rule out a finish that's possible.
pub fn worst(band: Band) -> Text { percent(band.worst, band.total, :floor) }
pub fn best(band: Band) -> Text { percent(band.best, band.total, :ceiling) }

pub fn range(band: Band) -> Text { "can finish {worst(band)} to {best(band)}" }

// What's said in place of a band's ends once it has closed. That needn't take every station, since
// one may have no voters.
pub fn closing(count: Count) -> Text? {
  if count.outstanding > 0 { return none }
  if count.stations_in() == count.entries.size { "all in" } else { "no voters left" }
}

fn day(moment: Moment) -> Text {
  date = time.date(moment)
  "{date.day} {time.month_names[date.month - 1].first_bytes(3)}"
}

pub fn day_and_year(moment: Moment) -> Text { "{day(moment)} {time.date(moment).year}" }

pub fn clock(moment: Moment) -> Text {
  reading = time.time_of_day(moment)
  minute = "{reading.hour.zero_pad(2)}:{reading.minute.zero_pad(2)}"
  second = "{minute}:{reading.second.zero_pad(2)}"
  if reading.ms != 0 { return "{second}.{reading.ms.zero_pad(3)}" }
  if reading.second != 0 { second } else { minute }
}

// Names the day, and then the year, only if the count is so long that less could mean two moments.
pub fn when(election: Election, moment: Moment) -> Text {
  span = match election.reports {
    [first, .., last] => last.time - first.time
    else => 0s
  }

  if span >= 24h * 365 { return "{day_and_year(moment)} {clock(moment)}" }
  if span >= 24h { "{day(moment)} {clock(moment)}" } else { clock(moment) }
}

pub fn outcome(election: Election, certain: Outcome) -> Text {
  match certain {
    :win(winner) => "{election.candidates[winner]} is certain to win"
    :runoff => "A runoff is certain"
  }
}

pub fn change(election: Election, event: Change) -> Text {
  called = event.called else return "Call withdrawn by a correction"
  news = outcome(election, called)
  if event.withdrawn is none { news } else { "Call reversed by a correction. {news}" }
}

pub fn headline(election: Election, changes: [Change]) -> Text {
  if changes.last() is some(last) and last.called is some(called) {
    return "{outcome(election, called)}, since {when(election, last.time)}"
  }

  if election.reports.is_empty() { "No reports yet" } else { "No result is certain yet" }
}

// The whole votes behind the headline. Percentages can't show a margin of one vote.
pub fn reason(election: Election, tally: Tally) -> Text {
  leader = election.candidates[tally.leader()]
  band = tally.band(tally.leader())
  majority = band.total / 2 + 1
  target = "of {band.total.with_noun("vote")}, and it takes {majority.with_commas()} to win."
  match tally.call() {
    some(:win(_)) => "At worst, {leader} ends with {band.worst.with_commas()} {target}"
    some(:runoff) => "Nobody can do better than {band.best.with_commas()} {target}"
    none => {
      is_tied = tally.votes.count(votes => votes == band.worst) > 1
      who = if is_tied { "Each of the tied leaders" } else { leader[..] }
      "{who} needs {(majority - band.worst).with_noun("more vote")} to be sure of a win at any turnout."
    }
  }
}

pub fn turn(election: Election, candidate: Size, event: Turn) -> Text {
  state = match event.after {
    :through => "through"
    :out => "out"
    :in_doubt => "in doubt again"
  }

  news = "{election.candidates[candidate]} is {state}"
  if event.before == :in_doubt { news } else { "{news}, after a correction" }
}

// Who is in the runoff and who may yet be. It's none unless a runoff is certain.
pub fn lineup(election: Election, tally: Tally, race: Race) -> Text? {
  if tally.call() != :runoff { return none }

  var halves = List<Text>()
  for (heading, wanted) in [
    ("In the runoff", Standing.through),
    ("Contending", Standing.in_doubt),
  ] {
    var names = List<Str>()
    for candidate, runner in race.runners {
      if runner.standing() == wanted { names.push(election.candidates[candidate]) }
    }

    if not names.is_empty() { halves.push("{heading}: {names.join(", ")}.") }
  }

  halves.join(" ")
}

// Since when a candidate has been through or out, or else what it would take to be through.
pub fn standing(election: Election, tally: Tally, runner: Runner) -> Text {
  if runner.turns.last() is some(last) and last.after != :in_doubt {
    return "{last.after.name} since {when(election, last.time)}"
  }

  if runner.needs is some(votes) { return "needs {votes.with_noun("more vote")} to be through" }
  if tally.outstanding == 0 { "tied for a place" } else { "can at best tie for a place" }
}

expect percent(2, 3) == "66.7%"
expect percent(0, 0) == "–"
expect range(Band { worst: 6, best: 7, total: 9 }) == "can finish 66.6% to 77.8%"
expect range(Band { worst: 0, best: 500_001, total: 1_000_000 }) == "can finish 0.0% to 50.1%"
expect clock(Moment.epoch() + 61s) == "00:01:01"
expect clock(Moment.epoch() + 5ms) == "00:00:00.005"
