import server/scenarios
import ./chart { chart }
import ./main { run_on }
import ./model { Night, Row }
import ./picture { Picture, picture_of }
import ./samples { crowded_night, mill_and_quay }
import ./timeline { replay }

// A lane is left out if it would be empty.
fn expect_lane(picture: Picture, name: Str, symbol: Str, rows: [Row]) {
  marks = picture.labels(symbol)
  in_order = rows.sorted_by(row => row.minute)
  expect marks.map(mark => picture.hover(mark)) == in_order.map(row => {
    together = in_order.filter(other => other.minute == row.minute)
    together.map(other => "{model.clock(other.minute)} · Station {other.station}").join("\n")
  })

  for at, mark in marks { expect picture.x_of(in_order[at].minute) == mark.x() }

  if rows.is_empty() {
    expect picture.labels(name).is_empty()
  } else {
    expect picture.beside(picture.label(name), "text").map(shape => shape.text).join("")
      == symbol.repeat(rows.size) + rows.size.with_noun("report")
  }
}

test "each correction and each impossible report is marked at its minute" (seed: u64) {
  picture = picture_of(Night(seed), each(none, 2))
  night = Night(seed).without_ignored_rows()
  var corrections = List<Row>()
  for at, row in night.rows {
    is_second =
      night.rows[..at].any(above => above.station == row.station and above.minute == row.minute)
    if is_second or night.latest(row.station, row.minute - 1) is not none { corrections.push(row) }
  }

  expect_lane(picture, "Corrections", "◆", corrections)
  impossible = night.rows.filter(row => night.is_impossible(row))
  expect_lane(picture, "More votes than voters", "×", impossible)
}

test "of two corrections in one minute, hovering names both" with scenarios {
  reports = """
    time,station,Ana,Bo,note
    2026-11-08 20:05,Mill,85,10,
    2026-11-08 20:10,Quay,5,5,
    2026-11-08 20:30,Mill,58,10,"heard ""85"", twice"
    2026-11-08 20:30,Quay,5,6,
    """
  ran = run_on(reports, "{mill_and_quay}Farm,South,60\n")
  expect ran.summary() == """
    20:10 Ana is certain to win
    20:30 Call withdrawn by a correction
    No result is certain yet
      Ana: 79.7%, can finish 45.3% to 88.5%
      Bo: 20.3%, can finish 11.5% to 54.7%
    """

  picture = ran.picture()
  mark = picture.labels("◆")[0]
  expect picture.hover(mark, each(-3.0, 0.0, 3.0)) == "20:30 · Mill\n20:30 · Quay"
  expect picture.beside(mark, "text").last()?.text == "2 reports"
}

// Returns the tooltips. Each has to name its own mark, among others that overlap it, in time order.
fn expect_to_reach_every_mark(election: Election) -> List<Text> {
  picture = Picture(chart(election, replay(election)))
  var tooltips = List<Text>()
  for (symbol, reports) in [("◆", election.corrections()), ("×", election.impossible_reports())] {
    marks = picture.labels(symbol)
    lines = reports.map(each => "{words.when(election, each.time)} · Station {each.station}")
    expect marks.size == lines.size
    for at, mark in marks {
      tooltip = picture.hover(mark)
      shown = tooltip.lines().map(line => copy line)
      starts = List.filled_by(shown.size, back => at - back).filter(start => start >= 0)
      start = starts.first_where(first => lines[first..].first_items(shown.size) == shown)
      expect start is some(first)
        and marks[first..first + shown.size].all(other => (other.x() - mark.x()).abs() < 7.0)
      tooltips.push(tooltip)
    }
  }

  tooltips
}

table Pause | length: Duration {
  no_time   | 0s
  instant   | 1ms
  seconds   | 20s
  minute    | 1m
  minutes   | 3m
  long      | 11m
}

test "hovering on a mark names its report, however close the others are" (pauses: List<Pause>) {
  _ = expect_to_reach_every_mark(crowded_night(pauses.map(pause => pause.length)))
}

test "in a count of over a day, each line of a shared tooltip has its day" {
  expect expect_to_reach_every_mark(crowded_night([24h]))[0]
    == "2 Jan 01:40 · Station 2\n2 Jan 01:40 · Station 0"
}

test "in a rush of corrections, no tooltip is so long that a browser would cut it" {
  tooltips = expect_to_reach_every_mark(crowded_night(List.filled(80, each(6s, 15s))))
  expect tooltips.all(tooltip => tooltip.char_count() <= 1024)
}
