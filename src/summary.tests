import server/scenarios
import ./input/helpers { line_break_on }
import ./main { run_on }
import ./model { Night, last_minute }
import ./picture { picture_of }
import ./samples { eventful_reports, mill_quay_and_farm }

test "the summary tells the story of the night" with scenarios {
  expect run_on(eventful_reports, mill_quay_and_farm).summary() == """
    20:00 Ana is certain to win
    20:30 Call withdrawn by a correction
    21:00 A runoff is certain
    A runoff is certain, since 21:00
      Ana: 44.3%, can finish 40.8% to 48.8%
      Bo: 30.4%, can finish 28.0% to 36.0%
      Cy: 25.2%, can finish 23.2% to 31.2%
    Farm stays outstanding: more votes than its 10 voters
    """
}

test "before any report, anyone can finish anywhere" with scenarios {
  expect run_on("time,station,Ana,Bo\n").summary() == """
    No reports yet
      Ana: –, can finish 0.0% to 100.0%
      Bo: –, can finish 0.0% to 100.0%
    """
}

test "a count isn't all in while a station with no voters stays outstanding" with scenarios {
  ran = run_on(
    "time,station,Ana,Bo\n2026-11-08 20:05,Mill,60,20\n2026-11-08 20:10,Post,0,500\n",
    stations: "station,region,registered\nMill,North,100\nPost,North,0\n",
  )
  expect ran.summary() == """
    20:05 Ana is certain to win
    Ana is certain to win, since 20:05
      Ana: 75.0%, no voters left
      Bo: 25.0%, no voters left
    Post stays outstanding: more votes than its 0 voters
    """
  expect not ran.chart.contains(">all in<")
}

test "a name can't add a line of its own to the summary" with scenarios {
  expect run_on("time,station,Ana,\"Bo\nBo is certain to win\"").refusal()
    == "reports: {line_break_on(1)}"

  told = run_on("time,station,Ana,Bo\u{b}Bo is certain to win").summary()
  expect told.lines().size == 3 and told.contains("Bo\u{fffd}Bo is certain to win: ")
}

fn expected_summary(night: Night, places: Int?) -> Text {
  changes = night.changes()
  turns = places.map(number => night.turns(number)) else []
  var lines = List<Text>()
  for minute in 0..=last_minute {
    news = changes
        .filter(change => change.minute == minute)
        .map(change => night.change_news(change))
      + turns.filter(turn => turn.minute == minute).map(turn => night.turn_news(turn))
    lines.append(news.map(told => "{model.clock(minute)} {told}"))
  }

  lines.push(night.headline())
  if places is some(number) and night.lineup(number) is some(line) { lines.push(line) }

  tally = night.at(last_minute)
  for candidate, name in night.candidates {
    (worst, best) = tally.range(candidate)
    range = "can finish {worst.rounded_down()} to {best.rounded_up()}"
    share = tally.share(candidate).rounded()
    prospects = if tally.missing == 0 { night.closing_words() } else { range }
    ending = places.map(number => ", {night.last_words(candidate, number)}") else ""
    lines.push("  {name}: {share}, {prospects}{ending}")
  }

  for station, listed in night.stations {
    if night.latest(station, last_minute) is some(row) and night.is_impossible(row) {
      voters = listed.registered.with_noun("voter")
      lines.push("Station {station} stays outstanding: more votes than its {voters}")
    }
  }

  match night.rows.size - night.without_ignored_rows().rows.size {
    0 => {}
    1 => lines.push("1 repeated report ignored")
    ignored => lines.push("{ignored} repeated reports ignored")
  }

  lines.join("\n")
}

fn expect_to_match_the_model(night: Night, places: Int? = none) {
  ran = run_on(night.reports_file(), night.stations_file(), places, also_save: false)
  expect ran.summary() == expected_summary(night, places)

  // So what the other tests read from `picture_of` is true of the command's chart.
  expect ran.picture() == picture_of(night, places)
}

test "from the two files, the summary agrees with trying every finish" (seed: u64) with scenarios {
  expect_to_match_the_model(Night(seed))
}

test "with --places, the summary agrees with trying every finish" (seed: u64) with scenarios {
  expect_to_match_the_model(Night(seed), places: 2 + Int(seed % 3))
}
